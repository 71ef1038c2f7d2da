// The form that a pilot fills in during a call, or up to a day after it.
import calls
import ../../share/answers { Outcome }
import ../../share/sheet { Sheet }
import ../../share/skipper { Skipper }
import ../../src/calling { Callee }
import ./clock
import ./form_dialog { Buttons, FormDialog }
import ./layout { Field }
import ./phone_link { PhoneLink }
import ./times

pub view CallForm(sheet: Sheet, skipper: Skipper, on.close) {
  live cutoff = skipper.cutoff(sheet.deadline)
  live is_going = sheet.is_booked(skipper) and not sheet.needs_yes_again(skipper)
  live callee = Callee { name: skipper.profile.name, boat: skipper.profile.boat }
  live decision = calls.deciding_on(@callee)

  <FormDialog title="Call to {@callee.name} of {@callee.boat}" on.close={on.close()}>
    <form
      key={skipper.id}
      on.submit={
        await Server.calling.log(sheet.id, skipper.id, @decision.seen, form)
        on.close()
      }
    >
      <p class="alert brief" class.danger={clock.now > @cutoff and not @is_going}>
        <span>
          if skipper.phone is some(phone) and not phone.is_blank() {
            <PhoneLink phone={phone}/> ". "
          }
          if @is_going {
            "Their boat is confirmed. If you log a maybe or a refusal, the sheet warns everyone."
          } else if sheet.is_booked(skipper) {
            if sheet.booking?.history.must_ask_again == true {
              "This recovery has been reopened, so ask them again. "
            }
            "Their notice runs from their next yes. "
            if clock.now > @cutoff {
              "Their cutoff passed {times.from_now(@cutoff, clock.now)}."
            } else {
              "Their cutoff is {times.day_and_time(@cutoff)}, {times.from_now(@cutoff, clock.now)}."
            }
          } else if clock.now > @cutoff {
            "Their cutoff passed {times.from_now(@cutoff, clock.now)}, so a yes can't be confirmed unless the deadline or their hours change."
          } else {
            "A lead has to confirm their yes by {times.day_and_time(@cutoff)}, {times.from_now(@cutoff, clock.now)}."
          }
        </span>
      </p>
      <fieldset name="outcome" class="choices">
        <legend>"How did it go?"</legend>
        for outcome in Outcome.all key outcome {
          <label>
            <input type="radio" name="outcome" value={outcome} required/> {outcome.label}
          </label>
        }
      </fieldset>
      <div><label>"What they said" <textarea name="note"></textarea></label></div>
      <div>
        <label>"Call made at (optional)" <input name="made_at" type="datetime-local"/></label>
        <small class="hint">
          "Left empty, it means now. It can be up to 24 hours ago. Times are in {times.zone()}."
          if skipper.answer is :maybe | :yes | :refused {
            " If their answer is from a later call, this one is logged, but doesn't change it."
          }
        </small>
      </div>
      <Field label="Call back at (optional)" name="call_back" type="datetime-local"/>
      <Buttons submit="Log the call" on.cancel={on.close()}/>
    </form>
  </FormDialog>
}
