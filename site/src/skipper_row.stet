// One skipper on the call sheet.
import ../../share/sheet { Sheet }
import ../../share/skipper { Call, Skipper }
import ../../src/account { Me }
import ./clock
import ./phone_link { PhoneLink }
import ./skipper_actions { Actions }
import ./times
import ./tones

pub view SkipperRow(sheet: Sheet, skipper: Skipper, me: Me) {
  live cutoff = skipper.cutoff(sheet.deadline)
  live booking = if sheet.is_booked(skipper) { sheet.booking } else { none }
  live is_in_play = @booking is none and skipper.is_in_play(sheet.deadline, clock.now)

  <li
    class="skipper"
    class.booked={@booking is not none}
    class.out={@booking is none and not @is_in_play}
    tabindex="-1"
  >
    <Who skipper={skipper} is_booked={@booking is not none}/>
    if @booking is some(booking) {
      <Arrival at={skipper.profile.needs.arrival(booking.at)} deadline={sheet.deadline}/>
    } else {
      <Cutoff at={@cutoff} matters={@is_in_play}/>
    }
    if skipper.last_call is some(call) {
      <LastCall call={call} cutoff={@cutoff} is_in_play={@is_in_play}/>
    }
    <footer class="row">
      <p class="needs muted">{times.needs(skipper.profile.needs)}</p>
      if me.may_work_sheet {
        <Actions sheet={sheet} skipper={skipper} may_decide={me.may_decide}/>
      }
    </footer>
  </li>
}

view Who(skipper: Skipper, is_booked: Bool) {
  <div class="who">
    <div class="row">
      <h3>{skipper.profile.name}</h3>
      if is_booked { <span class="badge answer success">"Confirmed"</span> }
      if not (is_booked and skipper.answer is :yes) {
        <span class="badge answer {tones.of_answer(skipper.answer)}">{skipper.answer.label}</span>
      }
    </div>
    <p class="muted">
      {skipper.profile.boat}
      if not skipper.profile.port.is_blank() { ", {skipper.profile.port}" }
      if skipper.phone is some(phone) and not phone.is_blank() { " · " <PhoneLink phone={phone}/> }
    </p>
  </div>
}

view Arrival(at: Moment, deadline: Moment) {
  <div class="cutoff">
    <small>"Alongside by"</small>
    <b>{times.day_and_time(at)}</b>
    if at <= deadline {
      <span class="success">"{times.span(deadline - at)} to spare"</span>
    } else {
      <span class="danger">"{times.span(at - deadline)} too late"</span>
    }
  </div>
}

view LastCall(call: Call, cutoff: Moment, is_in_play: Bool) {
  <div class="calls">
    <p class="last-call typed">
      <span class="muted">"{call.caller}, {times.ago(call.at, clock.now)}: "</span>
      "{call.report.outcome.label}. {call.report.note}"
    </p>
    if is_in_play and call.report.call_back is some(at) {
      if at > cutoff {
        <p class="call-back badge danger">
          "Call back {times.day_and_time(at)} is after their cutoff"
        </p>
      } else if at <= clock.now {
        <p class="call-back badge warning">"Call back now: due {times.ago(at, clock.now)}"</p>
      } else {
        <p class="call-back badge">"Call back {times.day_and_time(at)}"</p>
      }
    }
  </div>
}

view Cutoff(at: Moment, matters: Bool) {
  <div class="cutoff">
    <small>
      if clock.now <= at { "Cutoff" } else { "Cutoff passed" }
    </small>
    <b>{times.day_and_time(at)}</b>
    <span class={if matters { tones.of_time_left(at - clock.now) } else { "muted" }}>
      {times.from_now(at, clock.now)}
    </span>
  </div>
}
