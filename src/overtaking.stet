// A call that's typed in late can be older than something that its skipper has said since. It's
// overtaken if taking it for their answer would hide a refusal, or the confirmed skipper's doubt.
import ../share/answers { Outcome }
import ../share/events { Event }
import ../share/skipper { Profile, Report }
import ./skippers { identity }
import ./state { Entries, Entry, Listing }

pub fn is_overtaken(
  log: Entries,
  recovery_id: Str,
  row: Listing,
  is_booked: Bool,
  report: Report,
) -> Bool {
  // No refusal is ever set aside, and nor is a call that's logged as it's made.
  claim if result {
    report.made_at is not none and report.outcome is :maybe | :yes
  }

  // Nor is any other, unless it would undo something that the skipper has said since.
  claim if result and report.made_at is some(time) {
    any id: Text {
      is_standing_retreat(log, recovery_id, id, row.profile, :refusal, time)
        or (is_booked
          and report.outcome is :yes
          and is_standing_retreat(log, recovery_id, id, row.profile, :maybe_or_refusal, time))
    }
  }

  made_at = report.made_at else return false
  if is_booked and row.answer is :maybe | :refused and report.outcome is :yes {
    return has_backed_out_since(log, recovery_id, row.profile, :maybe_or_refusal, made_at)
  }

  row.answer is :refused
    and report.outcome is :maybe | :yes
    and has_backed_out_since(log, recovery_id, row.profile, :refusal, made_at)
}

// What counts as backing out.
pub type Retreat = refusal | maybe_or_refusal

table Retreat.includes(self, said: Outcome) -> Bool {
  _                 | :refused => true
  :maybe_or_refusal | :maybe   => true
  else                         => false
}

// Whether the skipper backed out after this time, and nothing that's later in the log undid it.
pub fn has_backed_out_since(
  log: Entries,
  recovery_id: Str,
  skipper: Profile,
  retreat: Retreat,
  time: Moment,
) -> Bool {
  claim result == any id: Text {
    is_standing_retreat(log, recovery_id, id, skipper, retreat, time)
  }

  for row in log.all().under(recovery_id).reversed() {
    invariant every id: Text {
      _rest.rows_left().get((recovery_id, id)) is not none
        or (not backs_out_after(log.row((recovery_id, id)), skipper, retreat, time)
          and not comes_back(log.row((recovery_id, id))?.event, skipper, retreat))
    }

    prove log.row((recovery_id, row.key().1)) == row.value()
    prove every id: Text {
      if id > row.key().1 {
        not backs_out_after(log.row((recovery_id, id)), skipper, retreat, time)
          and not comes_back(log.row((recovery_id, id))?.event, skipper, retreat)
      }
    }

    word = word_in(row.value(), skipper) else continue
    if not retreat.includes(word.said) {
      prove comes_back(log.row((recovery_id, row.key().1))?.event, skipper, retreat)
      prove every id: Text {
        not is_standing_retreat(log, recovery_id, id, skipper, retreat, time)
      }

      return false
    }

    if word.at > time {
      prove is_standing_retreat(log, recovery_id, row.key().1, skipper, retreat, time)
      return true
    }
  }

  false
}

data Word { said: Outcome, at: Moment }

// A confirmation counts as a yes.
fn word_in(entry: Entry, skipper: Profile) -> Word? {
  match entry.event {
    :called(who, report)
      if report.outcome is :maybe | :yes | :refused and identity(who) == identity(skipper) => Word {
        said: report.outcome,
        at: report.made_at else entry.at,
      }
    :confirmed(who) if identity(who) == identity(skipper) => Word { said: :yes, at: entry.at }
    :released_as_refusal(who, _) if identity(who) == identity(skipper) => Word {
      said: :refused,
      at: entry.at,
    }
    else => none
  }
}

spec fn is_standing_retreat(
  log: Entries,
  recovery_id: Str,
  id: Str,
  skipper: Profile,
  retreat: Retreat,
  time: Moment,
) -> Bool {
  backs_out_after(log.row((recovery_id, id)), skipper, retreat, time) and every later: Text {
    if later > id {
      not comes_back(log.row((recovery_id, later))?.event, skipper, retreat)
    }
  }
}

spec fn backs_out_after(logged: Entry?, skipper: Profile, retreat: Retreat, time: Moment) -> Bool {
  logged is some(entry) and match entry.event {
    :called(who, report) => identity(who) == identity(skipper)
      and (report.outcome is :refused
        or (report.outcome is :maybe and retreat is :maybe_or_refusal))
      and (report.made_at else entry.at) > time
    :released_as_refusal(who, _) => identity(who) == identity(skipper) and entry.at > time
    else => false
  }
}

spec fn comes_back(event: Event?, skipper: Profile, retreat: Retreat) -> Bool {
  match event {
    some(:called(who, report)) => identity(who) == identity(skipper)
      and (report.outcome is :yes or (report.outcome is :maybe and retreat is :refusal))
    some(:confirmed(who)) => identity(who) == identity(skipper)
    else => false
  }
}
