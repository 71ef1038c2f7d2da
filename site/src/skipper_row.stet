// One skipper on the call sheet.
import calls
import icons { Icon }
import widgets/dialog
import widgets/menus
import ../../share/sheet { Sheet }
import ../../share/skipper { Call, Skipper }
import ../../src/account { Me }
import ../../src/skippers { Listed }
import ./call_form { CallForm }
import ./clock
import ./phone_link { PhoneLink }
import ./skipper_forms { EditSkipperForm }
import ./times
import ./tones

pub view SkipperRow(sheet: Sheet, skipper: Skipper, me: Me) {
  live profile = skipper.profile
  live is_in_play = skipper.is_in_play(sheet.deadline, clock.now)
  var is_calling = false

  <li class="skipper" class.out={not @is_in_play} tabindex="-1">
    <div class="who">
      <div class="row">
        <h3>{@profile.name}</h3>
        <span class="badge answer {tones.of_answer(skipper.answer)}">{skipper.answer.label}</span>
      </div>
      <p class="muted">
        {@profile.boat}
        if not @profile.port.is_blank() { ", {@profile.port}" }
        if skipper.phone is some(phone) and not phone.is_blank() {
          " · " <PhoneLink phone={phone}/>
        }
      </p>
    </div>
    <Cutoff at={skipper.cutoff(sheet.deadline)} matters={@is_in_play}/>
    if skipper.last_call is some(call) {
      <LastCall call={call} cutoff={skipper.cutoff(sheet.deadline)} is_in_play={@is_in_play}/>
    }
    <footer class="row">
      <p class="needs muted">{times.needs(@profile.needs)}</p>
      if me.may_work_sheet {
        <div class="row end">
          <button
            class="small"
            aria-label="Log call to {@profile.name}"
            on.click={@is_calling = true}
          >
            <Icon name={icons.phone}/>
            "Log call"
          </button>
          <RowMenu sheet={sheet} skipper={skipper}/>
        </div>
      }
    </footer>
    if @is_calling {
      <CallForm sheet={sheet} skipper={skipper} on.close={@is_calling = false}/>
    }
  </li>
}

view LastCall(call: Call, cutoff: Moment, is_in_play: Bool) {
  <div class="calls">
    <p class="last-call typed">
      <span class="muted">"{call.caller}, {times.ago(call.at, clock.now)}: "</span>
      "{call.report.outcome.label}. {call.report.note}"
    </p>
    if is_in_play and call.report.call_back is some(at) {
      if at > cutoff {
        <p class="call-back badge danger">
          "Call back {times.day_and_time(at)} is after their cutoff"
        </p>
      } else if at <= clock.now {
        <p class="call-back badge warning">"Call back now: due {times.ago(at, clock.now)}"</p>
      } else {
        <p class="call-back badge">"Call back {times.day_and_time(at)}"</p>
      }
    }
  </div>
}

view Cutoff(at: Moment, matters: Bool) {
  <div class="cutoff">
    <small>
      if clock.now <= at { "Cutoff" } else { "Cutoff passed" }
    </small>
    <b>{times.day_and_time(at)}</b>
    <span class={if matters { tones.of_time_left(at - clock.now) } else { "muted" }}>
      {times.from_now(at, clock.now)}
    </span>
  </div>
}

view RowMenu(sheet: Sheet, skipper: Skipper) {
  live name = skipper.profile.name
  live decision = calls.deciding_on(Listed { profile: skipper.profile, answer: skipper.answer })
  var is_editing = false

  action remove() {
    skip if running

    detail = "What they've said stays in the log."
    if await dialog.confirm(
      "Take {@name} off the sheet?",
      detail: detail,
      accept: "Remove",
      is_destructive: true,
    ) {
      await Server.skippers.remove(sheet.id, skipper.id, @decision.seen)
    }
  }

  <menus.Menu class="ghost icon small" aria-label="More for {@name}">
    view label() { <Icon name={icons.ellipsis}/> }
    <menus.MenuItem on.click={@is_editing = true}>"Edit details or hours"</menus.MenuItem>
    <menus.MenuItem on.click={remove()}>"Take off the sheet"</menus.MenuItem>
  </menus.Menu>
  if @is_editing {
    <EditSkipperForm sheet={sheet} skipper={skipper} on.close={@is_editing = false}/>
  }
}
