// What a lead does to a recovery as a whole.
import calls { Edit }
import server/backend { Tx }
import ../share/cutoffs { Deadline }
import ../share/recovery { Details, Remark }
import ./access
import ./logbook
import ./state { Recovery, State }

// No glider's battery lasts longer, so a later deadline is a mistyped year.
const furthest_deadline = 24h * 365

fn check_deadline(deadline: Moment, now: Moment, field: Str? = none) {
  if deadline <= now {
    fail calls.invalid("That time has already passed.", field: field)
  }

  if deadline > now + furthest_deadline {
    fail calls.invalid("That's over a year away. Check the date.", field: field)
  }
}

pub data Opening { details: Details, deadline: Deadline }

// Returns the new recovery's id.
export mutation open(edit db: State, edit tx: Tx, opening: Opening) -> Text {
  access.permit(tx.role, :decide)
  Opening { details, deadline } = opening
  check_deadline(deadline, tx.now, field: "deadline")
  id = tx.new_id()
  db.recoveries.insert(id, Recovery { details, deadline, open_since: tx.now })
  logbook.record(edit db, edit tx, id, :opened(deadline))
  id
}

// This is accepted even if it makes the confirmed boat late, since the battery doesn't wait.
export mutation move_deadline(
  edit db: State,
  edit tx: Tx,
  id: Text,
  change: Edit<Deadline>,
  reason: Remark = "",
) -> Deadline {
  saved = access.recovery_to_change(db, tx, id, :decide)
  deadline = change.over(saved.deadline)
  if deadline == saved.deadline { return deadline }

  check_deadline(deadline, tx.now)
  db.recoveries.put(id, Recovery { ..saved, deadline })
  logbook.record(edit db, edit tx, id, :deadline_moved(saved.deadline, deadline, reason))
  deadline
}

export mutation describe(edit db: State, edit tx: Tx, id: Text, change: Edit<Details>) -> Details {
  saved = access.recovery_to_change(db, tx, id, :decide)
  details = change.over(saved.details)
  if details == saved.details { return details }

  db.recoveries.put(id, Recovery { ..saved, details })
  logbook.record(edit db, edit tx, id, :described(details))
  details
}
