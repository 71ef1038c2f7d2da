// The latest call to a skipper, and any promise to ring them back.
import ../../share/sheet { Sheet }
import ../../share/skipper { Call, Skipper }
import ./clock
import ./times

pub view LastCall(sheet: Sheet, skipper: Skipper, call: Call) {
  live made_at = call.report.made_at else call.at

  <div class="calls">
    <p class="last-call typed">
      <span class="muted">"{call.caller}, {times.ago(@made_at, clock.now)}: "</span>
      "{call.report.outcome.label}. {call.report.note}"
    </p>
    match sheet.call_back(skipper, clock.now) {
      some(:after_cutoff(at)) => <p class="call-back badge danger">
        "Call back {times.day_and_time(at)} is after their cutoff"
      </p>
      some(:due(at)) => <p class="call-back badge warning">
        "Call back now: due {times.ago(at, clock.now)}"
      </p>
      some(:later(at)) => <p class="call-back badge">"Call back {times.day_and_time(at)}"</p>
      none => {}
    }
  </div>
}
