// The sum that the whole app rests on. The server and the page both use it.

// Time arithmetic stops at the ends of a Moment's range, so a deadline has to be well inside it.
pub type Deadline = Moment where it.micros() >= 0, "That time has already passed."

pub type Hundredths = Decimal(2)
pub type Hours = Hundredths where 0 <= it <= 720, "Enter from 0 to 720 hours, such as 1.5."

fn length(hours: Hours) -> Duration { 36s * hours.units }

// What a skipper needs once they've said yes: notice to cast off, and travel to reach the glider.
pub data Needs { notice: Hours, travel: Hours }

// The last moment to get this skipper's yes.
pub fn Needs.cutoff(self, deadline: Deadline) -> Moment {
  claim result.micros() == deadline.micros() - (@notice.units + @travel.units) * 36_000_000

  deadline - length(@notice) - length(@travel)
}

// Time stops here, some 18,000 years from now.
pub const end_of_time = 1 << 59

// When the boat casts off, if it's told to go at `asked_at`.
pub fn Needs.departure(self, asked_at: Moment) -> Moment {
  claim result.micros() == min(asked_at.micros() + @notice.units * 36_000_000, end_of_time)

  asked_at + length(@notice)
}

// When it then reaches the glider.
pub fn Needs.arrival(self, asked_at: Moment) -> Moment {
  claim result.micros()
    == min(asked_at.micros() + (@notice.units + @travel.units) * 36_000_000, end_of_time)

  @departure(asked_at) + length(@travel)
}

// The cutoff itself is still in time.
pub fn Needs.is_in_time(self, asked_at: Moment, deadline: Deadline) -> Bool {
  // No boat is sent that would come too late, and none is written off that could still make it.
  claim result
    == (asked_at.micros() + (@notice.units + @travel.units) * 36_000_000 <= deadline.micros())

  asked_at <= @cutoff(deadline)
}

pub proof fn cutoff_moves_with_deadline(needs: Needs, was: Deadline, now: Deadline) {
  claim needs.cutoff(now).micros() - needs.cutoff(was).micros() == now.micros() - was.micros()
}

// The time that's shown for a boat never contradicts the verdict beside it.
pub proof fn arrival_agrees_with_cutoff(needs: Needs, asked_at: Moment, deadline: Deadline) {
  require deadline.micros() < end_of_time

  claim (needs.arrival(asked_at) <= deadline) == needs.is_in_time(asked_at, deadline)
  claim needs.arrival(needs.cutoff(deadline)) == deadline
}
