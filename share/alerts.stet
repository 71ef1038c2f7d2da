// What the team has to be told about a recovery. The server mails these, and the sheet lists them.
import ./outlook { Outlook }
import ./sheet { Sheet }
import ./skipper { Skipper }

pub type Alert =
  | cutoff_near(skipper: Skipper)
  | yes_waiting(skipper: Skipper)
  | call_back(skipper: Skipper)
  | gone_back(skipper: Skipper)
  | ask_again(skipper: Skipper)
  | too_late(skipper: Skipper)
  | overdue(skipper: Skipper)
  | deadline_passed
  | no_options

pub fn is_cutoff_near(sheet: Sheet, listed: Skipper, now: Moment) -> Bool {
  claim result == (listed.cutoff(sheet.deadline).micros() - now.micros() <= 7_200_000_000)

  listed.cutoff(sheet.deadline) - now <= 2h
}

// The alerts that are true of this sheet now, with any trouble first.
pub fn standing(sheet: Sheet, now: Moment) -> List<Alert> {
  claim every alert in result { stands(alert, sheet, now) }
  claim every alert: Alert {
    if stands(alert, sheet, now) { result.has(alert) }
  }

  // The final option never disappears unannounced, whatever else is true of the sheet.
  claim if sheet.ending is none and sheet.final_option(now) is some(last_hope) {
    not is_cutoff_near(sheet, last_hope, now) or result.has(:cutoff_near(last_hope))
  }

  // Nor does the last moment to win back the confirmed skipper, unless they've refused.
  claim if sheet.ending is none
      and sheet.booking is some(booking)
      and sheet.booked() is some(boat) {
    spec is_wanted =
      boat.answer == :maybe or (boat.answer == :yes and booking.history.must_ask_again)
    spec time_left = boat.cutoff(sheet.deadline).micros() - now.micros()
    if is_wanted and 0 <= time_left <= 7_200_000_000 { result.has(:cutoff_near(boat)) }
  }

  // Silence means that there's a good boat, someone left to ask, or nobody listed yet.
  claim if sheet.ending is none and result.is_empty() {
    outlook.of(sheet, now) is :covered(_) | :searching | :nobody_listed
  }

  if sheet.ending is not none { return [] }
  verdict = outlook.of(sheet, now)
  due = sheet.skippers.filter(listed => sheet.call_back(listed, now)?.is_due == true)
  all = trouble(verdict)
    + waiting_yeses(sheet, now).map(listed => Alert.yes_waiting(listed))
    + near_cutoffs(sheet, verdict is :covered(_), now).map(listed => Alert.cutoff_near(listed))
    + due.map(listed => Alert.call_back(listed))
  prove every listed: Skipper {
    if has_yes_waiting(sheet, listed, now) { all.has(:yes_waiting(listed)) }
  }

  prove every listed: Skipper {
    if has_cutoff_near(sheet, listed, verdict is :covered(_), now) { all.has(:cutoff_near(listed)) }
  }

  prove every listed in due { all.has(:call_back(listed)) }
  prove every alert in trouble(verdict) { all.has(alert) }
  all
}

fn waiting_yeses(sheet: Sheet, now: Moment) -> List<Skipper> {
  claim every listed: Skipper { result.has(listed) == has_yes_waiting(sheet, listed, now) }

  sheet.to_call(now).filter(listed => sheet.booking is none and listed.is_willing())
}

fn near_cutoffs(sheet: Sheet, is_all_well: Bool, now: Moment) -> List<Skipper> {
  claim every listed: Skipper {
    result.has(listed) == has_cutoff_near(sheet, listed, is_all_well, now)
  }

  last = sheet.final_option(now)
  wavering = sheet.skippers.filter(listed => {
    sheet.boat_state(listed) is :gone_back | :ask_again and listed.is_in_play(sheet.deadline, now)
  })

  (wavering + sheet.to_call(now)).filter(listed => {
    is_cutoff_near(sheet, listed, now) and (not is_all_well or last == listed)
  })
}

fn trouble(verdict: Outlook) -> List<Alert> {
  match verdict {
    :deadline_passed => [:deadline_passed]
    :gone_back(boat) => [:gone_back(boat)]
    :ask_again(boat) => [:ask_again(boat)]
    :too_late(boat) => [:too_late(boat)]
    :overdue(boat) => [:overdue(boat)]
    :no_options => [:no_options]
    :covered(_) | :searching | :nobody_listed => []
  }
}

pub fn Alert.about(self) -> Skipper? {
  match self {
    :cutoff_near(listed) | :yes_waiting(listed) | :call_back(listed) => copy listed
    :gone_back(boat) | :ask_again(boat) | :too_late(boat) | :overdue(boat) => copy boat
    :deadline_passed | :no_options => none
  }
}

// This tells an alert from the others on its sheet. It's saved, so a change to it repeats mail.
pub fn Alert.topic(self) -> Text {
  match self {
    :cutoff_near(listed) => "cutoff_near {listed.id}"
    :yes_waiting(listed) => "yes_waiting {listed.id}"
    :call_back(listed) => "call_back {listed.id}"
    :gone_back(_) => "gone_back"
    :ask_again(_) => "ask_again"
    :too_late(_) => "too_late"
    :overdue(_) => "overdue"
    :deadline_passed => "deadline_passed"
    :no_options => "no_options"
  }
}

// What's happening, in the words of a mail's subject.
pub fn Alert.headline(self) -> Text {
  match self {
    :cutoff_near(listed) => "{listed.profile.name}'s cutoff is near"
    :yes_waiting(listed) => "{listed.profile.name}'s yes is waiting for a lead"
    :call_back(listed) => "Call {listed.profile.name} back now"
    :gone_back(boat) => "{boat.profile.name} has gone back on their yes"
    :ask_again(boat) => "{boat.profile.name} has to be asked again"
    :too_late(boat) => "{boat.profile.boat} would arrive too late"
    :overdue(boat) => "{boat.profile.boat} is overdue"
    :deadline_passed => "The deadline has passed"
    :no_options => "No options are left"
  }
}

// ## When each alert stands

spec fn stands(alert: Alert, sheet: Sheet, now: Moment) -> Bool {
  shown = outlook.of(sheet, now)
  sheet.ending is none and match alert {
    :cutoff_near(listed) => has_cutoff_near(sheet, listed, shown is :covered(_), now)
    :yes_waiting(listed) => has_yes_waiting(sheet, listed, now)
    :call_back(listed) =>
      sheet.skippers.has(listed) and sheet.call_back(listed, now)?.is_due == true
    :gone_back(boat) => shown == :gone_back(boat)
    :ask_again(boat) => shown == :ask_again(boat)
    :too_late(boat) => shown == :too_late(boat)
    :overdue(boat) => shown == :overdue(boat)
    :deadline_passed => shown is :deadline_passed
    :no_options => shown is :no_options
  }
}

spec fn has_cutoff_near(sheet: Sheet, listed: Skipper, is_all_well: Bool, now: Moment) -> Bool {
  sheet.skippers.has(listed)
    and not sheet.is_going(listed)
    and listed.answer != :refused
    and now <= listed.cutoff(sheet.deadline)
    and is_cutoff_near(sheet, listed, now)
    and (not is_all_well or sheet.final_option(now) == listed)
}

spec fn has_yes_waiting(sheet: Sheet, listed: Skipper, now: Moment) -> Bool {
  sheet.skippers.has(listed)
    and sheet.booking is none
    and now <= listed.cutoff(sheet.deadline)
    and listed.answer == :yes
    and not listed.must_ask_again
}
