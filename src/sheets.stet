// Reading call sheets. They don't depend on the time, since the page follows the clock itself.
import server/backend { User }
import server/store
import ../share/sheet { Booking, Sheet }
import ../share/skipper { Call, Skipper }
import ./access
import ./account
import ./state { Listing, Recovery, State }

export query one(user: User, db: State, id: Text) -> Sheet {
  sheet_of(db, user, id, access.recovery(db, id))
}

export query open(user: User, db: State) -> List<Sheet> {
  still_open(db.recoveries).map(((id, saved)) => sheet_of(db, user, id, saved))
}

// This is handed just one table, so that privacy.stet can tell that it reads no phone number.
fn still_open(recoveries: store.Table<Text, Recovery>) -> List<(Text, Recovery)> {
  recoveries.all().to_list().filter(((_, saved)) => saved.ending is none)
}

fn sheet_of(db: State, user: User, id: Str, saved: Recovery) -> Sheet {
  rows = db.listings.all().under(id).to_list()
  skippers = rows.map(((key, listing)) => skipper_of(db, user, id, key.1, listing))
  booking = saved.booking.map(it => {
    Booking { skipper_id: it.skipper_id, at: it.at, lead: account.name_of(db, it.lead_id) }
  })

  Sheet {
    id,
    details: saved.details,
    deadline: saved.deadline,
    skippers,
    booking,
    open_since: saved.open_since,
    ending: saved.ending,
  }
}

fn skipper_of(db: State, user: User, recovery_id: Str, id: Str, saved: Listing) -> Skipper {
  Skipper {
    id,
    profile: saved.profile,
    answer: saved.answer,
    said_yes_at: saved.said_yes_at,
    notice_changed_at: saved.notice_changed_at,
    last_call: saved.last_call.map(call => {
      Call { at: call.at, caller: account.name_of(db, call.caller_id), report: call.report }
    }),
    phone: access.phone(db, user, recovery_id, id),
  }
}
