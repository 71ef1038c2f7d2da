import ./answers { Answer }
import ./cutoffs { Needs }
import ./recovery { Details }
import ./sheet { History }
import ./skipper { Profile }

const deadline: Deadline = Moment.from_seconds(1_800_000_000)

// Morag needs ten hours.
fn morag(answer: Answer, said_yes_at: Moment? = none) -> Skipper {
  profile = Profile { name: "Morag", boat: "Petrel", needs: Needs { notice: 6, travel: 4 } }
  Skipper { id: "morag", profile, answer, said_yes_at }
}

fn sheet_with(skippers: List<Skipper>, confirmed_at: Moment? = none) -> Sheet {
  booking = confirmed_at.map(at => Booking { skipper_id: "morag", at, lead: "Lena" })
  details = Details { glider: "Selkie" }
  Sheet { id: "1", details, deadline, skippers, booking, open_since: deadline - 50h }
}

test "a search goes on until the last cutoff, even with a yes that nobody has confirmed" {
  waiting = sheet_with([morag(:yes)])
  expect of(waiting, deadline - 10h) is :searching
  expect of(waiting, deadline - 10h + 1ms) is :no_options
  expect of(waiting, deadline + 1ms) is :deadline_passed
  expect of(sheet_with([]), deadline) is :nobody_listed
}

test "a boat that was confirmed in time still covers the glider after its cutoff" {
  booked = sheet_with([morag(:yes, said_yes_at: deadline - 20h)], confirmed_at: deadline - 10h)
  expect of(booked, deadline) is :covered(_)
  expect of(booked, deadline + 1ms) is :deadline_passed
}

test "a confirmed skipper who pulls out and comes back starts their notice again" {
  confirmed_at = deadline - 30h
  expect of(sheet_with([morag(:refused)], confirmed_at: confirmed_at), deadline - 9h)
    is :gone_back(_)
  in_time = sheet_with([morag(:yes, said_yes_at: deadline - 10h)], confirmed_at: confirmed_at)
  expect of(in_time, deadline - 9h) is :covered(_)
  too_late = sheet_with([morag(:yes, said_yes_at: deadline - 9h)], confirmed_at: confirmed_at)
  expect of(too_late, deadline - 9h) is :too_late(_)
}

test "a boat is overdue once its time alongside has passed, and not at that very moment" {
  booked = sheet_with([morag(:yes)], confirmed_at: deadline - 30h)
  expect of(booked, deadline - 20h) is :covered(_)
  expect of(booked, deadline - 20h + 1ms) is :overdue(_)
}

test "of several warnings, the one that's shown is the first in the owner's order" {
  history = History { must_ask_again: true }
  confirmed_at = deadline - each(9h, 30h)  // She's too late, or else overdue.
  booking = Booking { skipper_id: "morag", at: confirmed_at, lead: "Lena", history }
  wavering = Sheet { ..sheet_with([morag(:maybe)]), booking }
  expect of(wavering, deadline + 2h) is :deadline_passed
  expect of(wavering, deadline) is :gone_back(_)
  expect of(Sheet { ..sheet_with([morag(:yes)]), booking }, deadline) is :ask_again(_)
}
