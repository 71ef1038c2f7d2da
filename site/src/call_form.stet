// The form that a pilot fills in during a call, or up to a day after it.
import calls
import ../../share/answers { Outcome }
import ../../share/sheet { Sheet }
import ../../share/skipper { Skipper }
import ../../src/calling { Callee }
import ./clock
import ./form_dialog { Buttons, FormDialog }
import ./layout { Field }
import ./phone_link { PhoneLink }
import ./times

pub view CallForm(sheet: Sheet, skipper: Skipper, on.close) {
  live is_too_late =
    sheet.boat_state(skipper) is not :going(_) and clock.now > skipper.cutoff(sheet.deadline)
  live callee = Callee { name: skipper.profile.name, boat: skipper.profile.boat }
  live decision = calls.deciding_on(@callee)

  <FormDialog title="Call to {@callee.name} of {@callee.boat}" on.close={on.close()}>
    <form
      key={skipper.id}
      on.submit={
        await Server.calling.log(sheet.id, skipper.id, @decision.seen, form)
        on.close()
      }
    >
      <p class="alert brief" class.danger={@is_too_late}>
        <span>
          if skipper.phone is some(phone) and not phone.is_blank() {
            <PhoneLink phone={phone}/> ". "
          }
          {advice(sheet, skipper, clock.now)}
        </span>
      </p>
      <fieldset name="outcome" class="choices">
        <legend>"How did it go?"</legend>
        for outcome in Outcome.all key outcome {
          <label>
            <input type="radio" name="outcome" value={outcome} required/> {outcome.label}
          </label>
        }
      </fieldset>
      <div><label>"What they said" <textarea name="note"></textarea></label></div>
      <div>
        <label>"Call made at (optional)" <input name="made_at" type="datetime-local"/></label>
        <small class="hint">
          "Left empty, it means now. It can be up to 24 hours ago. Times are in {times.zone()}."
          if skipper.answer is :maybe | :yes | :refused {
            " If their answer is from a later call, this one is logged, but doesn't change it."
          }
        </small>
      </div>
      <Field label="Call back at (optional)" name="call_back" type="datetime-local"/>
      <Buttons submit="Log the call" on.cancel={on.close()}/>
    </form>
  </FormDialog>
}

// What a yes would mean now, for the pilot to know before they ring.
fn advice(sheet: Sheet, skipper: Skipper, now: Moment) -> Text {
  cutoff = skipper.cutoff(sheet.deadline)
  (day_and_time, from_now) = (times.day_and_time(cutoff), times.from_now(cutoff, now))
  afresh: Str = if sheet.must_ask_again(skipper) {
    "This recovery has been reopened, so ask them again. Their notice runs from their next yes."
  } else {
    "Their notice runs from their next yes."
  }

  match sheet.boat_state(skipper) {
    :going(_) =>
      "Their boat is confirmed. If you log a maybe or a refusal, the sheet warns everyone."
    :gone_back | :ask_again if now > cutoff => "{afresh} Their cutoff passed {from_now}."
    :gone_back | :ask_again => "{afresh} Their cutoff is {day_and_time}, {from_now}."
    :unconfirmed if now > cutoff => "Their cutoff passed {from_now}, so a yes can't be confirmed unless the deadline or their hours change."
    :unconfirmed => "A lead has to confirm their yes by {day_and_time}, {from_now}."
  }
}
