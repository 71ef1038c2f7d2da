// Each recovery's log, which is how one shift learns what the last one did.
import server/backend { Tx, User }
import ../share/events { Event }
import ../share/recovery { Reason }
import ./access
import ./account
import ./state { State }

pub data Entry { key id: Text, at: Moment, author: Text, event: Event }

pub fn record(edit db: State, edit tx: Tx, recovery_id: Str, event: Event) {
  entry = state.Entry { at: tx.now, author_id: tx.user_id, event }
  db.log.insert((recovery_id, tx.new_id()), entry)
}

// Gives the newest entry first.
export query entries(_user: User, db: State, recovery_id: Text) -> List<Entry> {
  db.log.all().under(recovery_id).reversed().map(row => {
    state.Entry { at, author_id, event } = row.value()
    Entry { id: row.key().1, at, author: account.name_of(db, author_id), event }
  })
}

export mutation hand_over(edit db: State, edit tx: Tx, recovery_id: Text, note: Reason) {
  _ = access.recovery_to_change(db, tx, recovery_id, :work_sheet)
  record(edit db, edit tx, recovery_id, :handover(note))
}
