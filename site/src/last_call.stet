// The latest call to a skipper, and any promise to ring them back.
import ../../share/sheet { Sheet }
import ../../share/skipper { Call, Skipper }
import ./clock
import ./times

pub view LastCall(sheet: Sheet, skipper: Skipper, call: Call) {
  live made_at = call.report.when_made(call.at)

  <div class="calls">
    <p class="last-call typed">
      <span class="muted">"{call.caller}, {times.ago(@made_at, clock.now)}: "</span>
      "{call.report.outcome.label}. {call.report.note}"
    </p>
    if sheet.call_back(skipper, clock.now) is some(promise) {
      <p
        class="call-back badge"
        class.danger={promise.is_after_cutoff}
        class.warning={promise.is_due and not promise.is_after_cutoff}
      >
        if promise.is_due {
          "Call back now: due {times.ago(promise.at, clock.now)}"
          if promise.is_after_cutoff { ", after their cutoff" }
        } else {
          "Call back {times.day_and_time(promise.at)}"
          if promise.is_after_cutoff { " is after their cutoff" }
        }
      </p>
    }
  </div>
}
