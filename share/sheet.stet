// A recovery's call sheet, as the server sends it to the page.
import json { Json }
import ./cutoffs { Deadline, Needs, end_of_time }
import ./recovery { Details, Ending }
import ./skipper { Skipper }

pub data Sheet {
  key id: Text,
  details: Details,
  deadline: Deadline,
  skippers: List<Skipper>,
  booking: Booking? = none,
  open_since: Moment,
  ending: Ending? = none,
}

pub data Booking { skipper_id: Text, at: Moment, lead: Text, history: History = History {} }

// What has happened to the boat since it was confirmed. src/history.stet reads this from the log.
pub data History {
  must_ask_again: Bool = false,  // The recovery has been reopened, and no yes has followed.
  fresh_yes_at: Moment? = none,  // This is when a yes last answered a reopening.
  answer_revision: Int = 0,  // This goes up whenever a call changes their answer, or is such a yes.
}

// These are sent under their first names, since an open page stops working if a name changes.
pub Booking is Json { history as "standing" }
pub History is Json { must_ask_again as "is_stood_down" }

// If a new answer stops a release, the refusal's code is this and then that answer's revision.
pub const new_answer_code = "new-answer-"

// When the confirmed skipper's notice began. It begins again at a yes that follows a maybe, a
// refusal or a reopening, and if it's changed or restarted.
pub fn Booking.start(self, boat: Skipper) -> Moment {
  spec promises = [
    @at,
    boat.said_yes_at else @at,
    @history.fresh_yes_at else @at,
    boat.notice_changed_at else @at,
  ]
  claim promises.has(result) and every promise in promises { promise <= result }

  last_yes = max(boat.said_yes_at else @at, @history.fresh_yes_at else @at)
  max(@at, max(last_yes, boat.notice_changed_at else @at))
}

// When it would begin if these hours were saved now.
pub fn Booking.start_after_edit(
  self,
  boat: Skipper,
  needs: Needs,
  restarts_notice: Bool,
  now: Moment,
) -> Moment {
  // The old start is only later than now if a clock has been set back.
  claim if restarts_notice or needs.notice != boat.profile.needs.notice {
    now <= result <= max(now, @start(boat))
  } else {
    result == @start(boat)
  }

  if needs.notice == boat.profile.needs.notice and not restarts_notice { return @start(boat) }
  @start(Skipper { ..boat, notice_changed_at: now })
}

// When the confirmed boat is due alongside the glider.
pub fn Booking.arrival(self, boat: Skipper) -> Moment {
  spec trip = (boat.profile.needs.notice.units + boat.profile.needs.travel.units) * 36_000_000
  claim result.micros() == min(@start(boat).micros() + trip, end_of_time)

  boat.profile.needs.arrival(@start(boat))
}

// A closed sheet's clock has stopped.
pub fn Sheet.as_of(self, now: Moment) -> Moment { @ending?.at else now }

pub fn Sheet.is_booked(self, listed: Skipper) -> Bool { @booking?.skipper_id == listed.id }

pub fn Sheet.booked(self) -> Skipper? {
  claim (result is none) == every listed in @skippers { @booking?.skipper_id != listed.id }
  claim if result is some(boat) { @skippers.has(boat) and @booking?.skipper_id == boat.id }

  copy @skippers.first_where(listed => @is_booked(listed))
}

// Whether a skipper's boat is going. Only one that is has a time alongside. Any other has a cutoff,
// since its notice would run from the skipper's next yes.
pub type BoatState =
  | unconfirmed
  | going(booking: Booking)
  | gone_back  // It's confirmed, but its skipper has since said maybe, or refused.
  | ask_again  // It's confirmed, but its skipper's yes is from before a reopening.

// Every screen and alert asks this, so they all agree.
pub fn Sheet.boat_state(self, listed: Skipper) -> BoatState {
  claim match result {
    :unconfirmed => @booking?.skipper_id != listed.id
    :going(trip) => @is_going(listed) and @booking == trip
    :gone_back => @booking?.skipper_id == listed.id and listed.answer != :yes
    :ask_again =>
      @booking?.skipper_id == listed.id and listed.answer == :yes and not @is_going(listed)
  }

  booking = @booking else return :unconfirmed
  if booking.skipper_id != listed.id { return :unconfirmed }
  if listed.answer is not :yes { return :gone_back }
  if booking.history.must_ask_again { :ask_again } else { :going(booking) }
}

pub spec fn Sheet.is_going(self, listed: Skipper) -> Bool {
  @booking is some(booking)
    and booking.skipper_id == listed.id
    and listed.answer == :yes
    and not booking.history.must_ask_again
}

// Whether a reopening means that this skipper has to be asked again. The confirmed one has to be
// even if they've also gone back on their yes, and any other only if their answer is a yes.
pub fn Sheet.must_ask_again(self, listed: Skipper) -> Bool {
  if @is_booked(listed) { @booking?.history.must_ask_again == true } else { listed.must_ask_again }
}

// Everyone but the confirmed skipper.
fn Sheet.others(self) -> List<Skipper> { @skippers.filter(listed => not @is_booked(listed)) }

// Whether this skipper isn't the confirmed one, hasn't refused, and is still in time.
pub spec fn Sheet.is_option(self, listed: Skipper, now: Moment) -> Bool {
  @booking?.skipper_id != listed.id
    and listed.answer != :refused
    and now <= listed.cutoff(@deadline)
}

pub fn Sheet.to_call(self, now: Moment) -> List<Skipper> {
  claim is_permutation(result, @skippers.filter(listed => @is_option(listed, now)))
  claim every i in 1..result.size {
    result[i - 1].cutoff(@deadline) <= result[i].cutoff(@deadline)
  }

  claim skipper.ties_are_as_listed(result, @skippers, @deadline)

  others = @others()
  prove every j in 0..others.size {
    every i in 0..j { appears_before(@skippers, others[i], others[j]) }
  }

  skipper.call_order(others, @deadline, now)
}

pub fn Sheet.final_option(self, now: Moment) -> Skipper? {
  claim (result is none) == every listed in @skippers { not @is_option(listed, now) }

  // It's an option, and none outlasts it, now or at any other time.
  claim if result is some(last) {
    @skippers.has(last) and @is_option(last, now) and every listed in @skippers {
      every later: Moment {
        if @is_option(listed, later) { later <= last.cutoff(@deadline) }
      }
    }
  }

  skipper.final_option(@others(), @deadline, now)
}

// The skippers who have refused or are too late, with those who would be quickest first.
pub fn Sheet.ruled_out(self, now: Moment) -> List<Skipper> {
  // With the confirmed skipper and `to_call`, that puts everyone on the page once.
  claim is_permutation(
    result,
    @skippers.filter(listed => @booking?.skipper_id != listed.id and not @is_option(listed, now)),
  )

  @others()
    .filter(listed => not listed.is_in_play(@deadline, now))
    .sorted_by(listed => @deadline - listed.cutoff(@deadline))
}

pub data CallBack { at: Moment, is_due: Bool, is_after_cutoff: Bool }

// What the sheet says of a promise to ring this skipper back, if that's still worth doing.
pub fn Sheet.call_back(self, listed: Skipper, now: Moment) -> CallBack? {
  // A confirmation settles whatever was promised before it, for good.
  claim if listed.last_call is some(last) and listed.confirmed_at is some(confirmed) {
    if (last.report.made_at else last.at) < confirmed { result is none }
  }

  // It's due from its time, and nobody is left to think that it's in time for a yes when it isn't.
  claim if result is some(promise) {
    listed.last_call?.report.call_back == promise.at
      and promise.is_due == (promise.at <= now)
      and promise.is_after_cutoff
        == (not @is_going(listed) and promise.at > listed.cutoff(@deadline))
  }

  call = try listed.last_call
  at = try call.report.call_back
  if @ending is not none or listed.is_confirmed_since(call) { return none }
  state = @boat_state(listed)
  if state is :unconfirmed and not listed.is_in_play(@deadline, now) { return none }
  has_cutoff = state is not :going(_)
  CallBack { at, is_due: at <= now, is_after_cutoff: has_cutoff and at > listed.cutoff(@deadline) }
}
