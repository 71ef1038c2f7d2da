// A skipper on a call sheet, and the order in which to ring them.
import json { Json }
import ./answers { Answer, Outcome }
import ./cutoffs { Deadline, Needs }
import ./recovery { Remark }

pub type Name = Text
  where not it.is_blank() and it.char_count() <= 60, "Enter a name of up to 60 characters."

pub type Port = Text where it.char_count() <= 60, "Keep the port to 60 characters."
pub type Phone = Text where it.char_count() <= 60, "Keep the number to 60 characters."

pub data Profile { name: Name, boat: Name, port: Port = "", needs: Needs }

// What a pilot writes down about a call.
pub data Report {
  outcome: Outcome,
  note: Remark = "",
  call_back: Moment? = none,
  made_at: Moment? = none,  // This is none if the call was made when it was saved.
}

// When the call was made: the time that was typed, or else when it was saved.
pub fn Report.when_made(self, saved_at: Moment) -> Moment { @made_at else saved_at }

// `at` is when it was saved.
pub data Call { at: Moment, caller: Text, report: Report }

pub data Skipper {
  key id: Text,
  profile: Profile,
  answer: Answer = :not_called,
  said_yes_at: Moment? = none,  // This is when a call last turned their answer into a yes.
  // This is when an edit last changed or restarted their notice.
  notice_changed_at: Moment? = none,
  must_ask_again: Bool = false,  // Their answer is a yes from before the last reopening.
  confirmed_at: Moment? = none,  // This is their last confirmation, even if they were released.
  last_call: Call? = none,
  phone: Phone? = none,  // This is none for someone who may not see it.
}

// This is sent under its first name, since an open page stops working if a name changes.
pub Skipper is Json { must_ask_again as "is_yes_in_doubt" }

pub fn Skipper.cutoff(self, deadline: Deadline) -> Moment {
  claim result.micros()
    == deadline.micros() - (@profile.needs.notice.units + @profile.needs.travel.units) * 36_000_000

  @profile.needs.cutoff(deadline)
}

// Whether they've said yes, and no reopening has followed it.
pub fn Skipper.is_willing(self) -> Bool { @answer is :yes and not @must_ask_again }

// The two times break a tie differently. A call that's saved in the same instant as a confirmation
// is taken to be before it. One that's saved later, with that instant typed, is after it.
pub fn Skipper.is_confirmed_since(self, call: Call) -> Bool {
  confirmed_at = @confirmed_at else return false
  call.at <= confirmed_at or call.report.when_made(call.at) < confirmed_at
}

// Whether this skipper could still be confirmed.
pub fn Skipper.is_in_play(self, deadline: Deadline, now: Moment) -> Bool {
  claim result == (@answer != :refused and now <= @profile.needs.cutoff(deadline))

  @answer is not :refused and @profile.needs.is_in_time(now, deadline)
}

// The skippers who are in play, by cutoff. Those who tie stay in the order they were listed.
pub fn call_order(skippers: [Skipper], deadline: Deadline, now: Moment) -> List<Skipper> {
  claim is_permutation(result, skippers.filter(skipper => skipper.is_in_play(deadline, now)))
  claim every i in 1..result.size { result[i - 1].cutoff(deadline) <= result[i].cutoff(deadline) }
  claim ties_are_as_listed(result, skippers, deadline)

  var in_play = skippers.filter(skipper => skipper.is_in_play(deadline, now))
  in_play.sort_by(skipper => skipper.cutoff(deadline))
  in_play
}

pub spec fn ties_are_as_listed(order: [Skipper], listed: [Skipper], deadline: Deadline) -> Bool {
  every j in 0..order.size {
    every i in 0..j {
      if order[i].cutoff(deadline) == order[j].cutoff(deadline) {
        appears_before(listed, order[i], order[j])
      }
    }
  }
}

// The skipper who stays in play the longest, or none if nobody is left.
pub fn final_option(skippers: [Skipper], deadline: Deadline, now: Moment) -> Skipper? {
  claim (result is none) == every skipper in skippers { not skipper.is_in_play(deadline, now) }

  // The team is never told that it has more time than it does, or less.
  claim if result is some(last) {
    skippers.has(last) and last.is_in_play(deadline, now) and every other in skippers {
      other.answer == :refused or other.cutoff(deadline) <= last.cutoff(deadline)
    }
  }

  in_play = skippers.filter(skipper => skipper.is_in_play(deadline, now))
  in_play.max_by(skipper => skipper.cutoff(deadline))
}
