import ./answers { Answer }
import ./cutoffs { Deadline, Hours, Needs }
import ./recovery { Details, Ending }
import ./sheet { Booking, History }
import ./skipper { Call, Name, Profile, Report }

const deadline: Deadline = Moment.from_seconds(1_800_000_000)

fn needing(name: Name, hours: Hours, answer: Answer = :not_called) -> Skipper {
  profile = Profile { name, boat: "Petrel", needs: Needs { notice: 0, travel: hours } }
  Skipper { id: name, profile, answer }
}

fn sheet_with(skippers: List<Skipper>, booking: Booking? = none) -> Sheet {
  details = Details { glider: "Selkie" }
  Sheet { id: "1", details, deadline, skippers, booking, open_since: deadline - 50h }
}

const morag_booked = Booking { skipper_id: "Morag", at: deadline - 30h, lead: "Lena" }

fn headlines(sheet: Sheet, before_deadline: Duration) -> List<Text> {
  standing(sheet, deadline - before_deadline).map(alert => alert.headline())
}

fn to_call_back(listed: Skipper, called_at: Moment, at: Moment) -> Skipper {
  report = Report { outcome: :no_answer, call_back: at }
  Skipper { ..listed, last_call: Call { at: called_at, caller: "Piet", report } }
}

test "a cutoff is near from two hours before it, up to its very moment" {
  sheet = sheet_with([needing("Sam", 10), needing("Ivar", 10, :refused)])
  expect headlines(sheet, 12h + 1ms).is_empty()
  expect headlines(sheet, each(12h, 10h)) == ["Sam's cutoff is near"]
  expect headlines(sheet, each(10h - 1ms, 0s)) == ["No options are left"]
  expect headlines(sheet, -1ms) == ["The deadline has passed"]
}

test "an empty sheet has no alert before its deadline, and a closed one never has" {
  expect headlines(sheet_with([]), 1h).is_empty()
  expect headlines(sheet_with([]), -1h) == ["The deadline has passed"]
  ending = Ending { fate: :lost, at: deadline - 20h, note: "" }
  closed = Sheet { ..sheet_with([needing("Sam", 10, :yes)]), ending }
  expect headlines(closed, each(11h, 1h, -1h)).is_empty()
}

test "a yes waits while it's in time, needn't be asked for again, and no boat is confirmed" {
  (morag, sam) = (needing("Morag", 25, :yes), needing("Sam", 5, :yes))
  sams_yes = "Sam's yes is waiting for a lead"
  expect headlines(sheet_with([sam, morag]), 28h) == ["Morag's yes is waiting for a lead", sams_yes]
  expect headlines(sheet_with([sam, morag]), 6h) == [sams_yes, "Sam's cutoff is near"]
  expect headlines(sheet_with([Skipper { ..sam, must_ask_again: true }]), 6h)
    == ["Sam's cutoff is near"]
  expect headlines(sheet_with([sam, morag], booking: morag_booked), 28h).is_empty()
}

fn beside_backups(morag: Skipper, booking: Booking) -> List<Text> {
  headlines(sheet_with([morag, needing("Ivar", 21), needing("Sam", 20)], booking: booking), 22h)
}

test "only the last backup's cutoff counts while all is well, and each one's in any trouble" {
  expect beside_backups(needing("Morag", 25, :yes), morag_booked) == ["Sam's cutoff is near"]

  reopened = Booking { ..morag_booked, history: History { must_ask_again: true } }
  (morag, booking, warning): (Skipper, Booking, Text) = each(
    (needing("Morag", 25, :maybe), morag_booked, "Morag has gone back on their yes"),
    (needing("Morag", 25, :yes), reopened, "Morag has to be asked again"),
    (needing("Morag", 31, :yes), morag_booked, "Petrel would arrive too late"),
    (needing("Morag", 7, :yes), morag_booked, "Petrel is overdue"),
  )

  expect beside_backups(morag, booking)
    == [warning, "Ivar's cutoff is near", "Sam's cutoff is near"]
}

test "a call back is due from its time until the cutoff, and never if it's after that" {
  sheet = sheet_with([to_call_back(needing("Sam", 10), deadline - 40h, deadline - 20h)])
  expect headlines(sheet, 20h + 1ms).is_empty()
  expect headlines(sheet, 20h) == ["Call Sam back now"]
  expect headlines(sheet, 9h) == ["No options are left"]
  late = sheet_with([to_call_back(needing("Sam", 10), deadline - 40h, deadline - 9h)])
  expect headlines(late, 8h) == ["No options are left"]
}

test "the confirmed skipper is called back only for a call that came after the confirmation" {
  morag = Skipper { ..needing("Morag", 25, :yes), confirmed_at: morag_booked.at }
  before = to_call_back(morag, deadline - 31h, deadline - 20h)
  expect headlines(sheet_with([before], booking: morag_booked), 20h).is_empty()
  after = to_call_back(morag, deadline - 29h, deadline - 20h)
  expect headlines(sheet_with([after], booking: morag_booked), 20h) == ["Call Morag back now"]
}
