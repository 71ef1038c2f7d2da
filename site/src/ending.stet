// Closing a recovery, and what takes the outlook's place afterward.
import calls
import ../../share/recovery { Ending, Fate }
import ../../share/sheet { Sheet }
import ../../src/closing
import ./form_dialog { Buttons, FormDialog }
import ./times

pub view CloseForm(sheet: Sheet, on.close) {
  live decision = calls.deciding_on(sheet.open_since)

  <FormDialog title="Close this recovery" on.close={on.close()}>
    <form
      key={sheet.id}
      on.submit={
        await Server.closing.close(sheet.id, @decision.seen, form)
        on.close()
      }
    >
      <fieldset name="fate" class="choices">
        <legend>"How did it end?"</legend>
        for fate in Fate.all key fate {
          <label><input type="radio" name="fate" value={fate} required/> {fate.label}</label>
        }
      </fieldset>
      <div><label>"For the record" <textarea name="note"></textarea></label></div>
      <Buttons submit="Close recovery" on.cancel={on.close()}/>
    </form>
  </FormDialog>
}

pub view EndingPanel(recovery_id: Str, ending: Ending, may_reopen: Bool) {
  live decision = calls.deciding_on(ending)

  <div class="card row ending">
    <div>
      <h2>{ending.fate.label}</h2>
      <p class="muted">"Closed {times.day_and_time(ending.at)}. The sheet is as it stood then."</p>
      if not ending.note.is_blank() { <p class="typed">{ending.note}</p> }
    </div>
    if may_reopen {
      <button class="end" on.click={await Server.closing.reopen(recovery_id, @decision.seen)}>
        "Reopen"
      </button>
    }
  </div>
}
