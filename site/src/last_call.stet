// The latest call to a skipper, and any promise to ring them back.
import ../../share/sheet { Sheet }
import ../../share/skipper { Call, Skipper }
import ./clock
import ./times

pub view LastCall(sheet: Sheet, skipper: Skipper, call: Call) {
  <div class="calls">
    <p class="last-call typed">
      <span class="muted">"{call.caller}, {times.ago(call.at, clock.now)}: "</span>
      "{call.report.outcome.label}. {call.report.note}"
    </p>
    if call.report.call_back is some(at)
        and is_worth_calling_back(sheet, skipper, call, clock.now) {
      if at > skipper.cutoff(sheet.deadline) and not sheet.is_booked(skipper) {
        <p class="call-back badge danger">
          "Call back {times.day_and_time(at)} is after their cutoff"
        </p>
      } else if at <= clock.now {
        <p class="call-back badge warning">"Call back now: due {times.ago(at, clock.now)}"</p>
      } else {
        <p class="call-back badge">"Call back {times.day_and_time(at)}"</p>
      }
    }
  </div>
}

// Confirming a boat settles whatever was promised to its skipper before.
fn is_worth_calling_back(sheet: Sheet, skipper: Skipper, call: Call, now: Moment) -> Bool {
  if sheet.ending is not none { return false }
  if sheet.is_booked(skipper) and sheet.booking is some(booking) { return call.at > booking.at }
  skipper.is_in_play(sheet.deadline, now)
}
