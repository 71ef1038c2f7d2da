// What a recovery's log says of its skippers' promises. This goes by the log's order and not by its
// times, so it holds if the server's clock is set back. The exception is a yes that says when it
// was made, which doesn't answer a reopening that came after that.
import ../share/answers { Outcome }
import ../share/cutoffs { Hours }
import ../share/events { Event }
import ../share/sheet { History }
import ../share/skipper { Profile }
import ./names
import ./rules { is_latest_confirmation, notice_in }
import ./state { Entries, Entry }

// ## The confirmed boat

// What has happened to this boat since it was confirmed.
pub fn of(log: Entries, recovery_id: Str, boat: Profile) -> History {
  claim result.must_ask_again == awaits_yes(log, recovery_id, boat)

  Since { answers, reopenings } = since_confirmation(log, recovery_id, boat)
  fresh_yeses = reopenings.filter_map(it => it.answered_at)
  History {
    must_ask_again: reopenings.any(it => it.answered_at is none),
    fresh_yes_at: fresh_yeses.first(),

    // A release is stopped by any news of the skipper. A yes that answers a reopening is news, even
    // if their answer was yes already.
    answer_revision: count_changes(answers) + fresh_yeses.size,
  }
}

// Both are newest first. The oldest answer is the confirmation itself, which counts as a yes.
data Since { answers: List<Outcome> = [], reopenings: List<Reopening> = [] }

// `answered_at` is when the first yes to follow it was saved.
data Reopening { answered_at: Moment? }

data Yes { saved_at: Moment, made_at: Moment? }

fn count_changes(answers: [Outcome]) -> Int {
  var changes = 0
  for i in 1..answers.size {
    if answers[i] != answers[i - 1] { changes += 1 }
  }

  changes
}

// Walks back through the log as far as the confirmation.
fn since_confirmation(log: Entries, recovery_id: Str, boat: Profile) -> Since {
  claim result.reopenings.any(it => it.answered_at is none) == awaits_yes(log, recovery_id, boat)

  var since = Since {}, later_yeses = List<Yes>()
  for row in log.all().under(recovery_id).reversed() {
    // `later_yeses` has every yes in the entries that have been read.
    invariant every time: Moment {
      (every yes in later_yeses { is_before(yes.made_at, time) }) == every id: Text {
        _rest.rows_left().get((recovery_id, id)) is not none
          or not is_go_ahead(log.row((recovery_id, id))?.event, boat, time)
      }
    }

    // An unanswered reopening has been found just if one of those entries is that.
    invariant since.reopenings.any(it => it.answered_at is none) == any id: Text {
      _rest.rows_left().get((recovery_id, id)) is none and is_unanswered(log, recovery_id, id, boat)
    }

    // Those entries are the newest.
    invariant every done: Text {
      every left: Text {
        if log.row((recovery_id, done)) is not none
            and _rest.rows_left().get((recovery_id, done)) is none
            and _rest.rows_left().get((recovery_id, left)) is not none {
          left < done
        }
      }
    }

    Entry { at, event, .. } = row.value()
    prove log.row((recovery_id, row.key().1))?.event == event
    match event {
      :confirmed(_) => {
        since.answers.push(:yes)
        break
      }
      :reopened => {
        first_yes = later_yeses.last_where(yes => not is_before(yes.made_at, at))
        since.reopenings.push(Reopening { answered_at: first_yes?.saved_at })
      }

      // The confirmed skipper's name and boat are fixed, so these are the calls on their row.
      :called(skipper, report) if skipper.name == boat.name and skipper.boat == boat.boat => {
        if report.outcome.is_answer() { since.answers.push(report.outcome) }
        if report.outcome is :yes {
          later_yeses.push(Yes { saved_at: at, made_at: report.made_at })
        }
      }
      else => {}
    }
  }

  since
}

fn is_before(made_at: Moment?, time: Moment) -> Bool { made_at is some(typed) and typed < time }

// The notice that the latest boat was confirmed with.
pub fn confirmed_notice(log: Entries, recovery_id: Str) -> Hours? {
  claim (result is none) == every id: Text { notice_in(log, recovery_id, id) is none }
  claim every id: Text {
    if is_latest_confirmation(log, recovery_id, id) { result == notice_in(log, recovery_id, id) }
  }

  claim result is none or any id: Text { is_latest_confirmation(log, recovery_id, id) }

  for row in log.all().under(recovery_id).reversed() {
    if row.value().event is :confirmed(skipper) {
      prove is_latest_confirmation(log, recovery_id, row.key().1)
      return skipper.needs.notice
    }
  }

  none
}

// ## Any skipper

// Whether the recovery has been reopened since this skipper last said yes or was confirmed.
//
// `of` asks that too, but neither can stand in for the other. This is asked of every row with a
// yes, so it uses the indexes, and it goes by identity, since such a row's name can be retyped.
// `of` also needs each answer and its time, so it walks the log, once for a sheet. It goes by the
// exact name, so that a yes from a double that an earlier build saved doesn't send the boat out.
pub fn is_reopened_since_yes(log: Entries, recovery_id: Str, skipper: Profile) -> Bool {
  claim result == has_unanswered_reopening(log, recovery_id, skipper)

  reopenings = log.all_with_key(it => it.reopenings, recovery_id).keys()
  prove every key: (Text, Text) {
    reopenings.has(key) == (key.0 == recovery_id and log.row(key)?.event == :reopened)
  }

  last_reopening = reopenings.max_by(key => copy key.1) else return false
  yeses = log.all_with_key(it => it.yeses, state.yes_key(recovery_id, skipper)).keys()
  prove every key: (Text, Text) {
    yeses.has(key) == (key.0 == recovery_id and is_yes_from(log.row(key)?.event, skipper))
  }

  prove log.row((recovery_id, last_reopening.1))?.event == :reopened
  prove every id: Text {
    if log.row((recovery_id, id))?.event == :reopened { id <= last_reopening.1 }
  }

  not yeses.any(yes => yes.1 > last_reopening.1 and not was_made_before(log, yes, last_reopening))
}

fn was_made_before(log: Entries, yes: (Text, Text), reopening: (Text, Text)) -> Bool {
  log.get(yes)?.event is some(:called(_, report))
    and log.get(reopening) is some(entry)
    and is_before(report.made_at, entry.at)
}

// When this skipper was last confirmed, whether or not they've been released since.
pub fn confirmed_at(log: Entries, recovery_id: Str, skipper: Profile) -> Moment? {
  yeses = log.all_with_key(it => it.yeses, state.yes_key(recovery_id, skipper)).values()
  yeses.last_where(entry => entry.event is :confirmed(_))?.at
}

// ## What the claims above mean

pub spec fn awaits_yes(log: Entries, recovery_id: Str, boat: Profile) -> Bool {
  any id: Text { is_unanswered(log, recovery_id, id, boat) }
}

// Whether this entry is a reopening that no confirmation, and no yes from this skipper, has
// followed.
spec fn is_unanswered(log: Entries, recovery_id: Str, id: Str, boat: Profile) -> Bool {
  log.row((recovery_id, id)) is some(entry) and entry.event == :reopened and every later: Text {
    if later > id {
      not is_go_ahead(log.row((recovery_id, later))?.event, boat, entry.at)
    }
  }
}

spec fn is_go_ahead(event: Event?, boat: Profile, reopened_at: Moment) -> Bool {
  match event {
    some(:confirmed(_)) => true
    some(:called(skipper, report)) => report.outcome is :yes
      and skipper.name == boat.name
      and skipper.boat == boat.boat
      and (report.made_at else reopened_at) >= reopened_at
    else => false
  }
}

// Whether no yes from this skipper, and no confirmation of them, has followed the last reopening.
pub spec fn has_unanswered_reopening(log: Entries, recovery_id: Str, skipper: Profile) -> Bool {
  any id: Text {
    log.row((recovery_id, id)) is some(entry) and entry.event == :reopened and every later: Text {
      if later > id {
        event = log.row((recovery_id, later))?.event
        event != :reopened and (not is_yes_from(event, skipper) or is_call_before(event, entry.at))
      }
    }
  }
}

spec fn is_yes_from(event: Event?, skipper: Profile) -> Bool {
  match event {
    some(:confirmed(other)) => is_same(other, skipper)
    some(:called(other, report)) => report.outcome is :yes and is_same(other, skipper)
    else => false
  }
}

spec fn is_call_before(event: Event?, time: Moment) -> Bool {
  event is some(:called(_, report)) and (report.made_at else time) < time
}

spec fn is_same(one: Profile, other: Profile) -> Bool {
  names.key(one.name) == names.key(other.name) and names.key(one.boat) == names.key(other.boat)
}
