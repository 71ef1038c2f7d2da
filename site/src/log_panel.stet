// The latest handover note, and the log of all that has been done.
import icons { Icon }
import ../../src/logbook { Entry }
import ./clock
import ./event_words { describe, icon_for, remark_in }
import ./times

const entries_at_first = 8

pub view Handover(recovery_id: Str, entries: [Entry], may_write: Bool) {
  <section class="handover stack" aria-label="Handover">
    <h2>"Handover"</h2>
    if entries.first_where(entry => entry.event is :handover(_)) is some(latest) {
      <blockquote>
        <p class="typed">{remark_in(latest.event)}</p>
        <small>"{latest.author}, {times.ago(latest.at, clock.now)}"</small>
      </blockquote>
    } else {
      <p class="muted">"Nobody has left a note for the next shift."</p>
    }
    if may_write {
      <form
        on.submit={
          await Server.logbook.hand_over(recovery_id, form)
          form.reset()
        }
      >
        <textarea
          name="note"
          aria-label="Handover note"
          placeholder="What should the next shift know?"
          required
        ></textarea>
        <footer><button class="small">"Leave note"</button></footer>
      </form>
    }
  </section>
}

pub view Log(entries: [Entry]) {
  var shows_all = false

  <section class="stack" aria-label="Log">
    <h2>"Log"</h2>
    <ol class="log">
      for i, entry in entries if @shows_all or i < entries_at_first { <LogEntry entry={entry}/> }
    </ol>
    if entries.size > entries_at_first and not @shows_all {
      <button class="link" on.click={@shows_all = true}>"Show all {entries.size} entries"</button>
    }
  </section>
}

view LogEntry(entry: Entry) {
  live remark = remark_in(entry.event)

  <li>
    <Icon name={icon_for(entry.event)}/>
    <div>
      <p class="what"><b>{entry.author}</b> " {describe(entry.event)}"</p>
      if not @remark.is_blank() { <p class="typed remark">{@remark}</p> }
      <small>{times.day_and_time(entry.at)}</small>
    </div>
  </li>
}
