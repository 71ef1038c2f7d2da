// A call that's typed in late can be older than something that has happened since. It's then
// overtaken: it goes in the log, and changes nothing else.
import ../share/answers { Outcome }
import ../share/skipper { Profile, Report }
import ./names { identity }
import ./overtaking_rules { comes_later, must_be_overtaken }
import ./rules
import ./state { Entries, Entry, Listing }

pub fn is_overtaken(log: Entries, recovery_id: Str, row: Listing, report: Report) -> Bool {
  claim result == must_be_overtaken(log, recovery_id, row, report)

  // No refusal is set aside unless its skipper has answered since. A confirmation isn't enough.
  claim if result and report.outcome is :refused and report.made_at is some(time) {
    (row.last_call is some(last)
        and last.report.outcome is :maybe | :yes | :refused
        and (last.report.made_at else last.at) > time)
      or any id: Text {
        log.row((recovery_id, id)) is some(entry)
          and rules.is_answer_since(entry, rules.who_is(row.profile), time)
      }
  }

  made_at = report.made_at else return false

  // The log has the row's call under another name, if the row has been renamed since.
  if row.last_call is some(call) and call_overtakes(call.report, call.at, report.outcome, made_at) {
    return true
  }

  for logged in log.all().under(recovery_id) {
    invariant every id: Text {
      _rest.rows_left().get((recovery_id, id)) is not none
        or not (log.row((recovery_id, id)) is some(entry)
          and comes_later(entry, row, rules.who_is(row.profile), report.outcome, made_at))
    }

    prove log.row((recovery_id, logged.key().1)) == logged.value()
    if overtakes(logged.value(), row, report.outcome, made_at) { return true }
  }

  false
}

// A call that was itself overtaken was still made, so it overtakes older ones.
fn overtakes(entry: Entry, row: Listing, said: Outcome, made_at: Moment) -> Bool {
  claim result == comes_later(entry, row, rules.who_is(row.profile), said, made_at)

  match entry.event {
    :called(who, other) | :overtaken_call(who, other) =>
      call_overtakes(other, entry.at, said, made_at) and is_on(row, who)
    :released_as_refusal(who, _) => entry.at > made_at and said.is_answer() and is_on(row, who)
    :confirmed(who) => {
      lifts_refusal = row.answer is :refused and said.is_answer()
      entry.at > made_at and said is not :refused and not lifts_refusal and is_on(row, who)
    }
    else => false
  }
}

fn call_overtakes(other: Report, saved_at: Moment, said: Outcome, made_at: Moment) -> Bool {
  other.when_made(saved_at) > made_at and (other.outcome.is_answer() or not said.is_answer())
}

fn is_on(row: Listing, who: Profile) -> Bool { identity(who) == identity(row.profile) }
