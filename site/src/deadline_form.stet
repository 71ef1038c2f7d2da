// Moving the deadline, with a look at what that would do before it's saved.
import editing { Draft }
import ../../share/cutoffs { Deadline }
import ../../share/sheet { Sheet }
import ../../src/recoveries
import ./clock
import ./form_dialog { Buttons, FormDialog }
import ./recovery_forms { DeadlineField }
import ./times

pub view DeadlineForm(sheet: Sheet, on.close) {
  var draft = Draft.of(sheet.deadline)

  <FormDialog title="Move the deadline" on.close={on.close()}>
    <form
      edits={edit @draft}
      key={sheet.id}
      on.submit={
        await Server.recoveries.move_deadline(sheet.id, form)
        on.close()
      }
    >
      <DeadlineField label="New deadline" deadline={edit @draft}/>
      if @draft.value() is some(deadline) and deadline != sheet.deadline {
        <ul class="effects">
          for i, effect in effects(sheet, deadline, clock.now) key i { <li>{effect}</li> }
        </ul>
      }
      <div>
        <label>
          "Why" <textarea name="reason" placeholder="Such as a new battery estimate"></textarea>
        </label>
      </div>
      <Buttons submit="Move it" on.cancel={on.close()}/>
    </form>
  </FormDialog>
}

fn effects(sheet: Sheet, deadline: Deadline, now: Moment) -> List<Text> {
  var lines: List<Text> = ["Every cutoff moves {times.shift(sheet.deadline, deadline)}."]
  for skipper in sheet.skippers {
    profile = skipper.profile
    if sheet.boat_state(skipper) is :going(booking) {
      if not profile.needs.is_in_time(booking.start(skipper), deadline) {
        lines.push("{profile.boat}, the confirmed boat, would arrive too late.")
      }
    } else if skipper.is_in_play(deadline, now) != skipper.is_in_play(sheet.deadline, now) {
      change = if deadline < sheet.deadline { "out of time" } else { "back in play" }
      lines.push("{profile.name} would be {change}.")
    }
  }

  if sheet.booking is none { lines.push(final_effect(Sheet { ..sheet, deadline }, now)) }
  lines
}

fn final_effect(moved: Sheet, now: Moment) -> Text {
  last = moved.final_option(now) else return "There would be no options left."
  "The final option would disappear {times.day_and_time(last.cutoff(moved.deadline))}."
}
