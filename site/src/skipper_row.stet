// One skipper on the call sheet.
import ../../share/sheet { Sheet }
import ../../share/skipper { Skipper }
import ./clock
import ./last_call { LastCall }
import ./phone_link { PhoneLink }
import ./skipper_actions { Actions }
import ./timeline { Bar }
import ./times
import ./tones

pub view SkipperRow(sheet: Sheet, skipper: Skipper, may_work: Bool, may_decide: Bool) {
  live cutoff = skipper.cutoff(sheet.deadline)
  live state = sheet.boat_state(skipper)
  live is_booked = @state is not :unconfirmed
  live is_in_play = skipper.is_in_play(sheet.deadline, sheet.as_of(clock.now))
  live is_open = sheet.ending is none
  live shows_bars = @is_open and clock.now < sheet.deadline

  <li
    class="skipper"
    class.booked={@is_booked}
    class.out={not @is_booked and not @is_in_play}
    tabindex="-1"
  >
    <Who
      skipper={skipper}
      is_booked={@is_booked}
      must_ask_again={@is_open and sheet.must_ask_again(skipper)}
    />
    if @state is :going(booking) {
      <Arrival
        at={booking.arrival(skipper)}
        deadline={sheet.deadline}
        is_overdue={@is_open and clock.now > booking.arrival(skipper)}
      />
      if @shows_bars {
        <Bar
          needs={skipper.profile.needs}
          starts={booking.start(skipper)}
          deadline={sheet.deadline}
        />
      }
    } else {
      <Cutoff at={@cutoff} matters={@is_in_play} is_counting={@is_open}/>
      if @shows_bars and @is_in_play {
        <Bar needs={skipper.profile.needs} starts={@cutoff} deadline={sheet.deadline}/>
      }
    }
    if skipper.last_call is some(call) {
      <LastCall sheet={sheet} skipper={skipper} call={call}/>
    }
    <footer class="row">
      <p class="needs muted">{times.needs(skipper.profile.needs)}</p>
      if may_work {
        <Actions sheet={sheet} skipper={skipper} may_decide={may_decide}/>
      }
    </footer>
  </li>
}

view Who(skipper: Skipper, is_booked: Bool, must_ask_again: Bool) {
  <div class="who">
    <div class="row">
      <h3>{skipper.profile.name}</h3>
      if is_booked { <span class="badge answer success">"Confirmed"</span> }
      if skipper.answer is not :yes or not (is_booked or must_ask_again) {
        <span class="badge answer {tones.of_answer(skipper.answer)}">{skipper.answer.label}</span>
      }
      if must_ask_again { <span class="badge answer danger">"Ask again"</span> }
    </div>
    <p class="muted">
      {skipper.profile.boat}
      if not skipper.profile.port.is_blank() { ", {skipper.profile.port}" }
      if skipper.phone is some(phone) and not phone.is_blank() { " · " <PhoneLink phone={phone}/> }
    </p>
  </div>
}

view Arrival(at: Moment, deadline: Moment, is_overdue: Bool) {
  <div class="cutoff">
    <small>"Alongside by"</small>
    <b>{times.day_and_time(at)}</b>
    if is_overdue {
      <span class="danger">"overdue"</span>
    } else {
      <span class={if at <= deadline { "success" } else { "danger" }}>
        {times.margin(at, deadline)}
      </span>
    }
  </div>
}

view Cutoff(at: Moment, matters: Bool, is_counting: Bool) {
  <div class="cutoff">
    <small>
      if is_counting and clock.now > at { "Cutoff passed" } else { "Cutoff" }
    </small>
    <b>{times.day_and_time(at)}</b>
    if is_counting {
      <span class={if matters { tones.of_time_left(at - clock.now) } else { "muted" }}>
        {times.from_now(at, clock.now)}
      </span>
    }
  </div>
}
