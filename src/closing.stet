// Closing a recovery, reopening it, and looking back at those that are over.
import calls { Seen }
import fields
import server/backend { Tx, User }
import ../share/recovery { Ending, Fate, Remark }
import ./access
import ./boats
import ./logbook
import ./state { Recovery, State }

// `seen` is when it was last opened, so that a late Close can't undo a newer Reopen.
export mutation close(
  edit db: State,
  edit tx: Tx,
  id: Text,
  seen: Seen<Moment>,
  fate: Fate,
  note: Remark = "",
) {
  saved = access.recovery_to_change(db, tx, id, :decide)
  seen.check_unchanged(
    saved.open_since,
    message: "This recovery has been closed and reopened since.",
  )
  db.recoveries.put(id, Recovery { ..saved, ending: Ending { fate, at: tx.now, note } })
  logbook.record(edit db, edit tx, id, :closed(fate, note))
}

export mutation reopen(edit db: State, edit tx: Tx, id: Text, seen: Seen<Ending>) {
  access.permit(tx.role, :decide)
  saved = access.recovery(db, id)
  ending = saved.ending else fail calls.invalid("This recovery is already open.")
  seen.check_unchanged(ending)
  db.recoveries.put(id, Recovery { ..saved, ending: none, open_since: tx.now })
  logbook.record(edit db, edit tx, id, :reopened)
  if saved.booking is some(booking) {
    boats.restore_notice(edit db, edit tx, id, booking.skipper_id)
  }
}

pub data Past { key id: Text, glider: Text, outcome: Text, boat: Text, closed_at: Moment }

pub Past is fields.Fields

export query past(_user: User, db: State) -> List<Past> {
  var closed = List<Past>()
  for row in db.recoveries.all() {
    (id, saved) = (row.key(), row.value())
    ending = saved.ending else continue
    boat = saved.booking.map(it => access.listing(db, id, it.skipper_id).profile.boat) else ""
    closed.push(Past {
      id,
      glider: saved.details.glider,
      outcome: ending.fate.label,
      boat,
      closed_at: ending.at,
    })
  }

  closed
}
