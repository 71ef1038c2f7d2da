// Reading call sheets. They don't depend on the time, since the page follows the clock itself.
import server/backend { User }
import ../share/sheet { Sheet }
import ./access
import ./state { State }

export query one(_user: User, db: State, id: Text) -> Sheet { sheet_of(db, id) }

export query all(_user: User, db: State) -> List<Sheet> {
  db.recoveries.all().keys().map(id => sheet_of(db, id))
}

fn sheet_of(db: State, id: Str) -> Sheet {
  saved = access.recovery(db, id)
  Sheet { id, details: saved.details, deadline: saved.deadline }
}
