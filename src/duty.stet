// Who is on duty, and so is mailed the alerts of every recovery.
import server/backend { Tx, User }
import ./access
import ./account
import ./roles { Role }
import ./state { State }

pub data Roster { names: List<Text>, includes_me: Bool }

// Gives whoever has been on the longest first.
export query roster(user: User, db: State) -> Roster {
  on_duty = db.on_duty.all().to_list().sorted_by(((_, since)) => since)
  Roster {
    names: on_duty.map(((id, _)) => account.name_of(db, id)),
    includes_me: db.on_duty.has(user.id),
  }
}

export mutation set(edit db: State, edit tx: Tx, is_on: Bool) {
  claim succeeds == (tx.role >= Role.pilot.rank())
  claim if succeeds { (db.on_duty.row(tx.user_id) is not none) == is_on }

  access.permit(tx.role, :work_sheet)
  if not is_on {
    db.on_duty.remove(tx.user_id)
  } else if not db.on_duty.has(tx.user_id) {
    db.on_duty.insert(tx.user_id, tx.now)
  }
}
