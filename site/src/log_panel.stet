// The latest handover note, and the log of all that has been done.
import icons { Icon }
import ../../share/events { Event }
import ../../share/skipper { Profile, Report }
import ../../src/logbook { Entry }
import ./clock
import ./times

const entries_at_first = 8

pub view Handover(recovery_id: Str, entries: [Entry], may_write: Bool) {
  <section class="handover stack" aria-label="Handover">
    <h2>"Handover"</h2>
    if entries.first_where(entry => entry.event is :handover(_)) is some(latest) {
      <blockquote>
        <p class="typed">{remark_in(latest.event)}</p>
        <small>"{latest.author}, {times.ago(latest.at, clock.now)}"</small>
      </blockquote>
    } else {
      <p class="muted">"Nobody has left a note for the next shift."</p>
    }
    if may_write {
      <form
        on.submit={
          await Server.logbook.hand_over(recovery_id, form)
          form.reset()
        }
      >
        <textarea
          name="note"
          aria-label="Handover note"
          placeholder="What should the next shift know?"
          required
        ></textarea>
        <footer><button class="small">"Leave note"</button></footer>
      </form>
    }
  </section>
}

pub view Log(entries: [Entry]) {
  var shows_all = false

  <section class="stack" aria-label="Log">
    <h2>"Log"</h2>
    <ol class="log">
      for i, entry in entries if @shows_all or i < entries_at_first { <LogEntry entry={entry}/> }
    </ol>
    if entries.size > entries_at_first and not @shows_all {
      <button class="link" on.click={@shows_all = true}>"Show all {entries.size} entries"</button>
    }
  </section>
}

view LogEntry(entry: Entry) {
  live remark = remark_in(entry.event)

  <li>
    <Icon name={icon_for(entry.event)}/>
    <div>
      <p class="what"><b>{entry.author}</b> " {describe(entry.event)}"</p>
      if not @remark.is_blank() { <p class="typed remark">{@remark}</p> }
      <small>{times.day_and_time(entry.at)}</small>
    </div>
  </li>
}

fn describe(event: Event) -> Text {
  match event {
    :opened(deadline) => "opened the recovery, with a deadline of {times.day_and_time(deadline)}."
    :handover(_) => "left a handover note."
    :listed(skipper) =>
      "listed {skipper.name} of {skipper.boat}, who needs {times.needs(skipper.needs)}."
    :corrected(was, now) => describe_correction(was, now)
    :removed(skipper) => "took {skipper.name} of {skipper.boat} off the sheet."
    :called(skipper, report) => describe_call(skipper.name, report)
    :confirmed(skipper) => "confirmed {skipper.name} of {skipper.boat}."
    :released(skipper, _) => "released {skipper.name} of {skipper.boat}."
  }
}

fn describe_call(name: Str, report: Report) -> Text {
  what: Text = match report.outcome {
    :no_answer => "called {name}, and got no answer."
    :left_message => "called {name}, and left a message."
    :maybe => "called {name}, who said maybe."
    :yes => "called {name}, who said yes."
    :refused => "called {name}, who refused."
  }

  if report.call_back is some(at) { "{what} Call back {times.day_and_time(at)}." } else { what }
}

// Shorter hours make a cutoff later, so the log spells out any change to them.
fn describe_correction(was: Profile, now: Profile) -> Text {
  var text = "edited {was.name} of {was.boat}"
  if (was.name, was.boat) != (now.name, now.boat) { text.add(", now {now.name} of {now.boat}") }
  if was.needs != now.needs {
    text.add(", from {times.needs(was.needs)} to {times.needs(now.needs)}")
  }

  "{text}."
}

fn remark_in(event: Event) -> Text {
  match event {
    :handover(remark) | :released(_, remark) => remark
    :called(_, report) => report.note
    else => ""
  }
}

fn icon_for(event: Event) -> icons.Drawing {
  match event {
    :opened(_) => icons.life_buoy
    :handover(_) => icons.notebook_pen
    :listed(_) => icons.user_plus
    :corrected(_, _) => icons.pencil
    :removed(_) => icons.user_minus
    :called(_, _) => icons.phone
    :confirmed(_) => icons.ship
    :released(_, _) => icons.undo_2
  }
}
