// Where a recovery stands, which is the first thing that anyone coming on shift needs to know.
import ./cutoffs { Deadline }
import ./sheet { Booking, Sheet }
import ./skipper { Skipper }

// Where several warnings apply, it's the first of them. A warning's alert has the same name.
pub type Outlook =
  | deadline_passed
  | gone_back(boat: Skipper)  // Its skipper has since said maybe, or refused.
  | ask_again(boat: Skipper)  // They haven't said yes since the recovery was reopened.
  | too_late(boat: Skipper)   // Something has changed since it was confirmed.
  | overdue(boat: Skipper)    // Its time alongside has passed.
  | covered(boat: Skipper)
  | searching
  | nobody_listed
  | no_options

pub fn of(sheet: Sheet, now: Moment) -> Outlook {
  // The team is never told to give up while there's someone left to ask.
  claim if sheet.booking is none and result is not :searching {
    every listed in sheet.skippers { not listed.is_in_play(sheet.deadline, now) }
  }

  // The confirmed boat is judged by its skipper's answer and its own times, so no alarm is false.
  claim if now <= sheet.deadline
      and sheet.booking is some(booking)
      and sheet.booked() is some(boat) {
    spec is_willing = boat.answer == :yes
    spec is_going = is_willing and not booking.history.must_ask_again
    spec is_in_time = booking.start(boat) <= boat.cutoff(sheet.deadline)
    spec is_past_due = now > booking.arrival(boat)
    (result == :covered(boat)) == (is_going and is_in_time and not is_past_due)
      and (result == :overdue(boat)) == (is_going and is_in_time and is_past_due)
      and (result == :too_late(boat)) == (is_going and not is_in_time)
      and (result == :ask_again(boat)) == (is_willing and not is_going)
      and (result == :gone_back(boat)) == not is_willing
  }

  // All is never well beside an arrival that has passed, or that's after the deadline.
  claim if result is :covered(boat) and sheet.booking is some(booking) {
    now <= booking.arrival(boat) <= sheet.deadline
  }

  // The search is on just while there's no boat, and someone to ask.
  spec needs_boat = now <= sheet.deadline and sheet.booked() is none
  spec has_option = any listed in sheet.skippers { sheet.is_option(listed, now) }
  claim (result is :searching) == (needs_boat and has_option)
  claim (result is :nobody_listed) == (needs_boat and sheet.skippers.is_empty())
  claim (result is :no_options) == (needs_boat and not sheet.skippers.is_empty() and not has_option)
  claim (result is :deadline_passed) == (now > sheet.deadline)

  if now > sheet.deadline { return :deadline_passed }
  if sheet.booked() is some(boat) {
    return match sheet.boat_state(boat) {
      :gone_back => :gone_back(boat)
      :ask_again => :ask_again(boat)
      :going(booking) => of_trip(booking, boat, sheet.deadline, now)
      :unconfirmed => panic("this is the confirmed boat")
    }
  }

  if sheet.skippers.is_empty() { return :nobody_listed }
  if sheet.skippers.any(listed => listed.is_in_play(sheet.deadline, now)) {
    :searching
  } else {
    :no_options
  }
}

fn of_trip(booking: Booking, boat: Skipper, deadline: Deadline, now: Moment) -> Outlook {
  if not boat.profile.needs.is_in_time(booking.start(boat), deadline) { return :too_late(boat) }
  if now > booking.arrival(boat) { :overdue(boat) } else { :covered(boat) }
}

// Recoveries in trouble come first, then those with a cutoff coming, and last those with a boat.
pub fn by_urgency(sheets: [Sheet], now: Moment) -> List<Sheet> {
  claim is_permutation(result, sheets)
  claim every i in 1..result.size { may_come_before(result[i - 1], result[i], now) }

  sheets.sorted_by(sheet => match of(sheet, now) {
    :covered(_) => (2, sheet.deadline)
    :searching => (1, sheet.to_call(now)[0].cutoff(sheet.deadline))
    else => (0, sheet.deadline)
  })
}

spec fn may_come_before(first: Sheet, second: Sheet, now: Moment) -> Bool {
  match (of(first, now), of(second, now)) {
    (:covered(_), later) => later is :covered(_)
    (:searching, :searching) =>
      first.to_call(now)[0].cutoff(first.deadline) <= second.to_call(now)[0].cutoff(second.deadline)
    (:searching, later) => later is :covered(_)
    else => true
  }
}
