// The forms in which a lead opens a recovery and changes it.
import editing { Draft }
import router
import ../../share/cutoffs { Deadline }
import ../../share/recovery { Details }
import ../../share/sheet { Sheet }
import ../../src/recoveries
import ./clock
import ./form_dialog { Buttons, FormDialog }
import ./layout { Field }
import ./times

pub view OpenForm(on.close) {
  var draft = Draft<recoveries.Opening>.blank()

  <FormDialog title="Open a recovery" on.close={on.close()}>
    <form
      edits={edit @draft}
      key={1}
      on.submit={
        id = await Server.recoveries.open(form)
        router.push("/recoveries/{id}")
      }
    >
      <DetailsFields details={edit @draft.details}/>
      <DeadlineField label="Deadline" deadline={edit @draft.deadline}/>
      <Buttons submit="Open recovery" on.cancel={on.close()}/>
    </form>
  </FormDialog>
}

pub view DetailsForm(sheet: Sheet, on.close) {
  var draft = Draft.of(sheet.details)

  <FormDialog title="Edit details" on.close={on.close()}>
    <form
      edits={edit @draft}
      key={sheet.id}
      on.submit={
        await Server.recoveries.describe(sheet.id, form)
        on.close()
      }
    >
      <DetailsFields details={edit @draft}/>
      <Buttons submit="Save" on.cancel={on.close()}/>
    </form>
  </FormDialog>
}

view DetailsFields(edit details: Draft<Details>) {
  <Field label="Glider" value={edit @details.glider} required autofocus/>
  <Field label="Last known position" value={edit @details.position}/>
  <div><label>"What's wrong" <textarea value={edit @details.situation}></textarea></label></div>
}

// This reads the time back, so that a slip in the date or the time zone is seen before it's saved.
pub view DeadlineField(label: Str, edit deadline: Draft<Deadline>) {
  <div>
    <label>{label} <input type="datetime-local" value={edit @deadline} required/></label>
    <small class="hint">
      "When a boat has to be alongside. Times are in {times.zone()}."
      if @deadline.value() is some(at) {
        " That's {times.from_now(at, clock.now)}"
        if times.in_utc(at) is some(utc) { ", at {utc}." } else { "." }
      }
    </small>
  </div>
}
