// When a call has to be overtaken, written from the table in NOTES.md. overtaking.stet is proved to
// agree with this, and the log's rules go by it. So keep the two apart, however alike they look.
import ../share/answers { Outcome }
import ../share/skipper { Report }
import ./rules { Who, is_answer_since, is_named, who_is }
import ./state { Entries, Entry, Listing }

pub spec fn must_be_overtaken(log: Entries, recovery_id: Str, row: Listing, call: Report) -> Bool {
  time = call.made_at else return false
  who = who_is(row.profile)
  row_shows_later_call(row, call.outcome, time) or any id: Text {
    log.row((recovery_id, id)) is some(entry) and comes_later(entry, row, who, call.outcome, time)
  }
}

// The same, for a rule to run.
pub fn log_shows_overtaken(log: Entries, recovery_id: Str, row: Listing, call: Report) -> Bool {
  claim result == must_be_overtaken(log, recovery_id, row, call)

  time = call.made_at else return false
  who = who_is(row.profile)
  if row_shows_later_call(row, call.outcome, time) { return true }
  for logged in log.all().under(recovery_id) {
    invariant every id: Text {
      _rest.rows_left().get((recovery_id, id)) is not none
        or not (log.row((recovery_id, id)) is some(entry)
          and comes_later(entry, row, who, call.outcome, time))
    }

    prove log.row((recovery_id, logged.key().1)) == logged.value()
    if comes_later(logged.value(), row, who, call.outcome, time) { return true }
  }

  false
}

// Whether this entry overtakes a call to this row that was made at `time`.
pub fn comes_later(entry: Entry, row: Listing, who: Who, said: Outcome, time: Moment) -> Bool {
  match said {
    :refused => is_answer_since(entry, who, time)
    :maybe | :yes => is_answer_since(entry, who, time)
      or (row.answer != :refused and is_confirmation_since(entry, who, time))
    :no_answer | :left_message =>
      is_call_since(entry, who, time) or is_confirmation_since(entry, who, time)
  }
}

fn is_confirmation_since(entry: Entry, who: Who, time: Moment) -> Bool {
  entry.event is :confirmed(skipper) and entry.at > time and is_named(skipper, who)
}

fn is_call_since(entry: Entry, who: Who, time: Moment) -> Bool {
  match entry.event {
    :called(skipper, report) | :overtaken_call(skipper, report) =>
      (report.made_at else entry.at) > time and is_named(skipper, who)
    else => false
  }
}

// The row's own call counts too, whatever name it was logged under.
fn row_shows_later_call(row: Listing, said: Outcome, time: Moment) -> Bool {
  row.last_call is some(shown)
    and (shown.report.made_at else shown.at) > time
    and (said is :no_answer | :left_message or shown.report.outcome is :maybe | :yes | :refused)
}
