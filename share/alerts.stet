// What the team has to be told about a recovery. The server mails these, and the sheet lists them.
import ./outlook { Outlook }
import ./sheet { Sheet }
import ./skipper { Skipper }

pub type Alert =
  | cutoff_near(skipper: Skipper)
  | yes_waiting(skipper: Skipper)
  | call_back(skipper: Skipper)
  | gone_back(skipper: Skipper)
  | ask_again(skipper: Skipper)
  | too_late(skipper: Skipper)
  | overdue(skipper: Skipper)
  | deadline_passed
  | no_options

pub fn is_cutoff_near(sheet: Sheet, listed: Skipper, now: Moment) -> Bool {
  listed.cutoff(sheet.deadline) - now <= 2h
}

// The alerts that are true of this sheet now, with any trouble first.
pub fn standing(sheet: Sheet, now: Moment) -> List<Alert> {
  if sheet.ending is not none { return [] }
  verdict = outlook.of(sheet, now)
  last = sheet.final_option(now)
  to_call = sheet.to_call(now)
  willing = to_call.filter(listed => sheet.booking is none and listed.is_willing())
  near = to_call.filter(listed => {
    is_cutoff_near(sheet, listed, now) and (verdict is not :covered(_) or last == listed)
  })

  due = sheet.skippers.filter(listed => sheet.call_back(listed, now) is some(:due(_)))
  trouble(verdict)
    + willing.map(listed => Alert.yes_waiting(listed))
    + near.map(listed => Alert.cutoff_near(listed))
    + due.map(listed => Alert.call_back(listed))
}

fn trouble(verdict: Outlook) -> List<Alert> {
  match verdict {
    :deadline_passed => [:deadline_passed]
    :boat_in_doubt(boat) => [:gone_back(boat)]
    :boat_stood_down(boat) => [:ask_again(boat)]
    :boat_late(boat) => [:too_late(boat)]
    :boat_overdue(boat) => [:overdue(boat)]
    :nobody_left => [:no_options]
    :covered(_) | :searching | :nobody_listed => []
  }
}

pub fn Alert.about(self) -> Skipper? {
  match self {
    :cutoff_near(listed) | :yes_waiting(listed) | :call_back(listed) => copy listed
    :gone_back(boat) | :ask_again(boat) | :too_late(boat) | :overdue(boat) => copy boat
    :deadline_passed | :no_options => none
  }
}

// This tells an alert from the others on its sheet. It's saved, so a change to it repeats mail.
pub fn Alert.topic(self) -> Text {
  match self {
    :cutoff_near(listed) => "cutoff_near {listed.id}"
    :yes_waiting(listed) => "yes_waiting {listed.id}"
    :call_back(listed) => "call_back {listed.id}"
    :gone_back(_) => "gone_back"
    :ask_again(_) => "ask_again"
    :too_late(_) => "too_late"
    :overdue(_) => "overdue"
    :deadline_passed => "deadline_passed"
    :no_options => "no_options"
  }
}

// What's happening, in the words of a mail's subject.
pub fn Alert.headline(self) -> Text {
  match self {
    :cutoff_near(listed) => "{listed.profile.name}'s cutoff is near"
    :yes_waiting(listed) => "{listed.profile.name}'s yes is waiting for a lead"
    :call_back(listed) => "Call {listed.profile.name} back now"
    :gone_back(boat) => "{boat.profile.name} has gone back on their yes"
    :ask_again(boat) => "{boat.profile.name} has to be asked again"
    :too_late(boat) => "{boat.profile.boat} would arrive too late"
    :overdue(boat) => "{boat.profile.boat} is overdue"
    :deadline_passed => "The deadline has passed"
    :no_options => "No options are left"
  }
}
