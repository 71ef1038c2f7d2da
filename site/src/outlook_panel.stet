// A recovery at a glance: where it stands, and the three times that matter.
import icons { Icon }
import ../../share/outlook
import ../../share/sheet { Sheet }
import ../../share/skipper { Skipper }
import ./clock
import ./times

table Tone | icon: icons.Drawing {
  calm     | icons.ship
  ready    | icons.bell_ring
  busy     | icons.phone_call
  alarm    | icons.triangle_alert
}

data Verdict { tone: Tone, headline: Text, advice: Text }

pub view OutlookPanel(sheet: Sheet) {
  live verdict = verdict_on(sheet, clock.now)
  live to_call = sheet.to_call(clock.now)
  live last = sheet.final_option(clock.now)

  <div class="outlook is-{@verdict.tone.name}">
    <div class="verdict">
      <Icon name={@verdict.tone.icon}/>
      <p><b role="status">{@verdict.headline}</b> <span>" {@verdict.advice}"</span></p>
    </div>
    <dl>
      if sheet.booking is some(booking) and sheet.booked() is some(boat) {
        <BoatFigure sheet={sheet} boat={boat} lead={booking.lead}/>
        <CutoffFigure name="final" label="Last backup disappears" sheet={sheet} skipper={@last}/>
      } else {
        <CutoffFigure
          name="next"
          label="Next cutoff"
          sheet={sheet}
          skipper={copy @to_call.first()}
        />
        <CutoffFigure name="final" label="Final option disappears" sheet={sheet} skipper={@last}/>
      }
      <Figure name="deadline" label="Deadline" at={sheet.deadline}>
        {times.in_utc(sheet.deadline) else ""}
      </Figure>
    </dl>
  </div>
}

view Figure(name: Literal, label: Str, at: Moment, children: view()) {
  <div class={name}>
    <dt>{label}</dt>
    <dd class="figure">{times.from_now(at, clock.now)}</dd>
    <dd>{times.day_and_time(at)}</dd>
    <dd class="aside">children()</dd>
  </div>
}

view BoatFigure(sheet: Sheet, boat: Skipper, lead: Str) {
  if sheet.boat_state(boat) is :going(booking) {
    <Figure name="arrival" label="{boat.profile.boat} due alongside" at={booking.arrival(boat)}>
      "Confirmed by {lead}"
    </Figure>
  } else {
    cutoff = boat.cutoff(sheet.deadline)
    what: Str = if clock.now > cutoff { "cutoff passed" } else { "cutoff" }
    <Figure name="next" label="{boat.profile.name}'s {what}" at={cutoff}>
      "Confirmed by {lead}"
    </Figure>
  }
}

view CutoffFigure(name: Literal, label: Str, sheet: Sheet, skipper: Skipper?) {
  if skipper is some(found) {
    <Figure name={name} label={label} at={found.cutoff(sheet.deadline)}>
      "{found.profile.name}, {found.profile.boat}"
    </Figure>
  } else {
    <div class={name}><dt>{label}</dt> <dd class="figure none">"None"</dd></div>
  }
}

fn verdict_on(sheet: Sheet, now: Moment) -> Verdict {
  (tone, headline, advice): (Tone, Text, Text) = match outlook.of(sheet, now) {
    :covered(boat) => (
      :calm,
      "{boat.profile.boat} is confirmed.",
      "{boat.profile.name} has time to reach the glider.",
    )
    :too_late(boat) => (
      :alarm,
      "{boat.profile.boat} would arrive too late.",
      "Things have changed since it was confirmed. Ask {boat.profile.name} to go sooner, or release the boat. To record an earlier start, edit their notice to the hours from now until they cast off.",
    )
    :gone_back(boat) => (
      :alarm,
      "{boat.profile.name} has gone back on their yes.",
      "Get it again, or have a lead release {boat.profile.boat}. {cutoff_of(boat, sheet, now)}",
    )
    :ask_again(boat) => (
      :alarm,
      "{boat.profile.name} has to be asked again.",
      "This recovery has been closed and reopened. Log their yes, or have a lead release {boat.profile.boat}. {cutoff_of(boat, sheet, now)}",
    )
    :overdue(boat) => (
      :alarm,
      "{boat.profile.boat} is overdue.",
      "Ring {boat.profile.name}. Then close the recovery, correct their hours or release the boat.",
    )
    :searching => return verdict_on_search(sheet.to_call(now), sheet)
    :nobody_listed => (:alarm, "No skippers are listed yet.", "Add anyone who might be able to go.")
    :no_options => (
      :alarm,
      "No options are left.",
      "Everyone has refused or is too late. Find a nearer boat, or more battery.",
    )
    :deadline_passed =>
      (:alarm, "The deadline has passed.", "A lead can close this recovery, or move the deadline.")
  }

  Verdict { tone, headline, advice }
}

fn cutoff_of(boat: Skipper, sheet: Sheet, now: Moment) -> Text {
  cutoff = boat.cutoff(sheet.deadline)
  if now > cutoff { return "Their cutoff has passed." }
  "Their cutoff is {times.day_and_time(cutoff)}."
}

fn verdict_on_search(to_call: [Skipper], sheet: Sheet) -> Verdict {
  if to_call.first_where(skipper => skipper.is_willing()) is some(willing) {
    return Verdict {
      tone: :ready,
      headline: "{willing.profile.name} has said yes.",
      advice: "A lead has to confirm it by {times.day_and_time(willing.cutoff(sheet.deadline))}.",
    }
  }

  not_called = to_call.count(skipper => skipper.answer is :not_called)
  in_play = to_call.size.with_noun("skipper", "skippers")
  Verdict {
    tone: :busy,
    headline: "No boat yet.",
    advice: if not_called == 0 {
      "{in_play} in play."
    } else {
      "{in_play} in play, {not_called} not called."
    },
  }
}
