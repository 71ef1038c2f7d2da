// What a lead does to a recovery as a whole.
import calls
import server/backend { Tx }
import ../share/cutoffs { Deadline }
import ../share/recovery { Details }
import ./access
import ./logbook
import ./state { Recovery, State }

// No glider's battery lasts longer, so a later deadline is a mistyped year.
const furthest_deadline = 24h * 365

fn check_deadline(deadline: Moment, now: Moment) {
  if deadline <= now {
    fail calls.invalid("That time has already passed.", field: "deadline")
  }

  if deadline > now + furthest_deadline {
    fail calls.invalid("That's over a year away. Check the date.", field: "deadline")
  }
}

pub data Opening { details: Details, deadline: Deadline }

// Returns the new recovery's id.
export mutation open(edit db: State, edit tx: Tx, opening: Opening) -> Text {
  access.permit(tx.role, :decide)
  Opening { details, deadline } = opening
  check_deadline(deadline, tx.now)
  id = tx.new_id()
  db.recoveries.insert(id, Recovery { details, deadline })
  logbook.record(edit db, edit tx, id, :opened(deadline))
  id
}
