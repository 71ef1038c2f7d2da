// The buttons with which a lead confirms a boat and releases it.
import calls { Seen }
import widgets/dialog
import widgets/toasts
import ../../share/answers { Answer }
import ../../share/sheet { Booking, Sheet, new_answer_code }
import ../../share/skipper { Skipper }
import ../../src/boats { Offer }
import ./clock
import ./form_dialog { Buttons, FormDialog }
import ./times

// This view outlasts its button, so a lead who answers the question too late is told so.
pub view ConfirmButton(sheet: Sheet, skipper: Skipper) {
  live profile = skipper.profile
  live decision = calls.deciding_on(Offer { deadline: sheet.deadline, profile: @profile })
  live answer_decision = calls.deciding_on(skipper.answer)

  // An action keeps the parameters it began with, so it needs a var to learn of a yes that comes
  // while it is asking.
  var last_answer = skipper.answer
  var has_turned_to_yes = false

  task follow_answer {
    restart on skipper.answer

    @has_turned_to_yes = skipper.answer is :yes and @last_answer is not :yes
    @last_answer = skipper.answer
  }

  action confirm() {
    skip if running

    arrival = times.day_and_time(@profile.needs.arrival(clock.now))
    detail: Text = "{caution(skipper.answer, skipper.must_ask_again)} If they're told now, they reach {sheet.details.glider} by {arrival}."
    if await dialog.confirm(
      "Confirm {@profile.name} of {@profile.boat}?",
      detail: detail,
      accept: "Confirm this boat",
    ) {
      // allow(unchecked-edit): a yes is what the lead is waiting for, so it needn't be noticed.
      seen_answer = if @has_turned_to_yes { Seen.of(Answer.yes) } else { @answer_decision.seen }
      await Server.boats.confirm(sheet.id, skipper.id, @decision.seen, seen_answer)
      toasts.show("{@profile.boat} is confirmed. Tell {@profile.name} to go.", kind: :success)
    }
  }

  if sheet.booking is none and skipper.is_in_play(sheet.deadline, clock.now) {
    <button
      class="small"
      class.primary={skipper.is_willing()}
      aria-label="Confirm {@profile.name}"
      on.click={confirm()}
    >
      "Confirm"
    </button>
  }
}

table caution(answer: Answer, must_ask_again: Bool) -> Str {
  :yes   | true  => "Their yes is from before the reopening, so ask again before you confirm."
  :yes   | false => "They've said yes."
  :maybe | _     => "They've only said maybe, so confirm only if you have their yes."
  else           => "No yes has been logged, so confirm only if you have it."
}

pub view ReleaseButton(sheet: Sheet, skipper: Skipper, booking: Booking) {
  live name = skipper.profile.name
  live decision = calls.deciding_on(booking.at)
  var is_asking = false
  var answer_revision = 0  // This is of the last answer that the lead has seen, or been told of.

  fn ask() {
    @answer_revision = booking.history.answer_revision
    @is_asking = true
  }

  <button class="small" aria-label="Release {@name}" on.click={ask()}>"Release"</button>
  if @is_asking {
    <FormDialog title="Release {skipper.profile.boat}?" on.close={@is_asking = false}>
      <form
        key={skipper.id}
        on.submit={
          await Server.boats.release(
            sheet.id, skipper.id, @decision.seen, @answer_revision, form,
          ) catch refusal {
            if revision_in(refusal) is some(told) { @answer_revision = told }
            fail refusal
          }
        }
      >
        <p>"{sheet.details.glider} will have no boat until another is confirmed."</p>
        <div><label>"Why" <textarea name="reason" required autofocus></textarea></label></div>
        <label>
          <input type="checkbox" name="is_ruled_out" checked={true}/>
          "{@name} can't go, so count this as a refusal"
        </label>
        <Buttons submit="Release the boat" on.cancel={@is_asking = false}/>
      </form>
    </FormDialog>
  }
}

fn revision_in(refusal: calls.CallError) -> Int? {
  (try (try refusal.code).strip_prefix(new_answer_code)).to_int()
}
