// A recovery's call sheet, as the server sends it to the page.
import ./cutoffs { Deadline }
import ./recovery { Details, Ending }
import ./skipper { Skipper }

pub data Sheet {
  key id: Text,
  details: Details,
  deadline: Deadline,
  skippers: List<Skipper>,
  booking: Booking? = none,
  open_since: Moment,
  ending: Ending? = none,
}

pub data Booking { skipper_id: Text, at: Moment, lead: Text }

// When the confirmed skipper's notice began. It begins again if they pull out and come back, or if
// it's changed.
pub fn Booking.start(self, boat: Skipper) -> Moment {
  max(@at, max(boat.said_yes_at else @at, boat.notice_changed_at else @at))
}

// A closed sheet's clock has stopped.
pub fn Sheet.as_of(self, now: Moment) -> Moment { @ending?.at else now }

pub fn Sheet.is_booked(self, listed: Skipper) -> Bool { @booking?.skipper_id == listed.id }

pub fn Sheet.booked(self) -> Skipper? { copy @skippers.first_where(listed => @is_booked(listed)) }

// Everyone but the confirmed skipper.
fn Sheet.others(self) -> List<Skipper> { @skippers.filter(listed => not @is_booked(listed)) }

pub fn Sheet.to_call(self, now: Moment) -> List<Skipper> {
  skipper.call_order(@others(), @deadline, now)
}

pub fn Sheet.final_option(self, now: Moment) -> Skipper? {
  skipper.final_option(@others(), @deadline, now)
}

// The skippers who have refused or are too late, with those who would be quickest first.
pub fn Sheet.ruled_out(self, now: Moment) -> List<Skipper> {
  @others()
    .filter(listed => not listed.is_in_play(@deadline, now))
    .sorted_by(listed => @deadline - listed.cutoff(@deadline))
}
