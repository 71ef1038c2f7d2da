// Reading call sheets. They don't depend on the time, since the page follows the clock itself.
import server/backend { User }
import ../share/sheet { Booking, Sheet }
import ../share/skipper { Call, Skipper }
import ./access
import ./account
import ./state { State }

export query one(user: User, db: State, id: Text) -> Sheet { sheet_of(db, user, id) }

export query open(user: User, db: State) -> List<Sheet> {
  ids = db.recoveries.all().keys().filter(id => access.recovery(db, id).ending is none)
  ids.map(id => sheet_of(db, user, id))
}

fn sheet_of(db: State, user: User, id: Str) -> Sheet {
  saved = access.recovery(db, id)
  skippers = db.listings.all().under(id).keys().map(key => skipper_of(db, user, id, key.1))
  booking = saved.booking.map(it => {
    Booking { skipper_id: it.skipper_id, at: it.at, lead: account.name_of(db, it.lead_id) }
  })

  Sheet {
    id,
    details: saved.details,
    deadline: saved.deadline,
    skippers,
    booking,
    open_since: saved.open_since,
    ending: saved.ending,
  }
}

fn skipper_of(db: State, user: User, recovery_id: Str, id: Str) -> Skipper {
  saved = access.listing(db, recovery_id, id)
  Skipper {
    id,
    profile: saved.profile,
    answer: saved.answer,
    said_yes_at: saved.said_yes_at,
    notice_changed_at: saved.notice_changed_at,
    last_call: saved.last_call.map(call => {
      Call { at: call.at, caller: account.name_of(db, call.caller_id), report: call.report }
    }),
    phone: access.phone(db, user.role, recovery_id, id),
  }
}
