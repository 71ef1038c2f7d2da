// Reading call sheets. They don't depend on the time, since the page follows the clock itself.
import server/backend { User }
import server/store
import ../share/outlook { Outlook }
import ../share/sheet { Booking, Sheet }
import ../share/skipper { Call, Skipper }
import ./access
import ./account
import ./history
import ./state { Listing, Recovery, State }

export query one(user: User, db: State, id: Text) -> Sheet {
  sheet_of(db, user, id, access.recovery(db, id))
}

export query open(user: User, db: State) -> List<Sheet> {
  still_open(db.recoveries).map(((id, saved)) => sheet_of(db, user, id, saved))
}

// This is handed just one table, so that privacy.stet can tell that it reads no phone number.
fn still_open(recoveries: store.Table<Text, Recovery>) -> List<(Text, Recovery)> {
  recoveries.all().to_list().filter(((_, saved)) => saved.ending is none)
}

// These two are for alerts, which have no caller.
pub fn without_phones(db: State, id: Str) -> Sheet? {
  db.recoveries.get(id).map(saved => sheet_of(db, none, id, saved))
}

pub fn open_without_phones(db: State) -> List<Sheet> {
  still_open(db.recoveries).map(((id, saved)) => sheet_of(db, none, id, saved))
}

fn sheet_of(db: State, user: User?, id: Str, saved: Recovery) -> Sheet {
  rows = db.listings.all().under(id).to_list()
  skippers = rows.map(((key, listing)) => skipper_of(db, user, id, key.1, listing))
  booking = saved.booking.map(it => {
    boat = db.listings.get((id, it.skipper_id)) else panic("the confirmed skipper stays listed")
    Booking {
      skipper_id: it.skipper_id,
      at: it.at,
      lead: account.name_of(db, it.lead_id),
      history: history.of(db.log, id, boat.profile),
    }
  })

  Sheet {
    id,
    details: saved.details,
    deadline: saved.deadline,
    skippers,
    booking,
    open_since: saved.open_since,
    ending: saved.ending,
  }
}

fn skipper_of(db: State, user: User?, recovery_id: Str, id: Str, saved: Listing) -> Skipper {
  Skipper {
    id,
    profile: saved.profile,
    answer: saved.answer,
    said_yes_at: saved.said_yes_at,
    notice_changed_at: saved.notice_changed_at,
    must_ask_again: saved.answer is :yes
      and history.is_reopened_since_yes(db.log, recovery_id, saved.profile),
    confirmed_at: history.confirmed_at(db.log, recovery_id, saved.profile),
    last_call: saved.last_call.map(call => {
      Call { at: call.at, caller: account.name_of(db, call.caller_id), report: call.report }
    }),
    phone: if user is some(viewer) { access.phone(db, viewer, recovery_id, id) } else { none },
  }
}

// ## What's sent is what's saved
// Nothing calls these. Claims on the queries themselves would hide their code from privacy.stet.

pub fn one_is_as_saved(user: User, db: State, id: Text) -> Sheet {
  claim succeeds == (db.recoveries.row(id) is not none)
  claim if succeeds { result.id == id and is_as_saved(result, db) }

  sheet = one(user, db, id)
  rows = db.listings.all().under(id).to_list()
  prove sheet.skippers.size == rows.size
  prove every i in 0..rows.size {
    sheet.skippers[i].id == rows[i].0.1 and shows(sheet.skippers[i], rows[i].1)
  }

  prove every i in 0..rows.size { db.listings.row((id, rows[i].0.1)) == rows[i].1 }
  sheet
}

pub fn open_is_as_saved(user: User, db: State) -> List<Sheet> {
  claim succeeds and every sheet in result {
    sheet.ending is none and identical(sheet, one(user, db, sheet.id))
  }

  claim succeeds and every id: Text {
    if db.recoveries.row(id) is some(saved) and saved.ending is none {
      any sheet in result { sheet.id == id }
    }
  }

  open(user, db)
}

// The team is never told that it can rest on a boat that it hasn't heard from since a reopening.
pub fn outlook_is_as_logged(user: User, db: State, id: Text, now: Moment) -> Outlook {
  claim if succeeds and result is :covered(boat) {
    not history.awaits_yes(db.log, id, boat.profile)
  }

  outlook.of(one_is_as_saved(user, db, id), now)
}

// Nor is a yes counted that a reopening has followed, and no other has to be asked for again.
pub fn asking_again_is_as_logged(user: User, db: State, id: Text) -> Sheet {
  claim if succeeds {
    every shown in result.skippers {
      shown.must_ask_again
        == (shown.answer == :yes and history.has_unanswered_reopening(db.log, id, shown.profile))
    }
  }

  one(user, db, id)
}

// A row's call is sent with the times that it was saved with.
pub fn calls_are_as_saved(user: User, db: State, id: Text) -> Sheet {
  claim if succeeds {
    every shown in result.skippers {
      saved = db.listings.row((id, shown.id))?.last_call
      shown.last_call?.at == saved?.at and shown.last_call?.report == saved?.report
    }
  }

  one(user, db, id)
}

// Whether a sheet has all that its cutoffs, its order and its outlook are worked out from.
spec fn is_as_saved(sheet: Sheet, db: State) -> Bool {
  db.recoveries.row(sheet.id) is some(saved)
    and sheet.deadline == saved.deadline
    and sheet.ending == saved.ending
    and sheet.booking?.skipper_id == saved.booking?.skipper_id
    and sheet.booking?.at == saved.booking?.at
    and (if sheet.booking is some(booking) {
      db.listings.row((sheet.id, booking.skipper_id)) is some(boat)
        and booking.history.must_ask_again == history.awaits_yes(db.log, sheet.id, boat.profile)
    })
    and (every shown in sheet.skippers {
      db.listings.row((sheet.id, shown.id)) is some(row) and shows(shown, row)
    })
    and (every id: Text {
      if db.listings.row((sheet.id, id)) is not none {
        any shown in sheet.skippers { shown.id == id }
      }
    })
    and every i in 1..sheet.skippers.size { sheet.skippers[i - 1].id < sheet.skippers[i].id }
}

spec fn shows(shown: Skipper, row: Listing) -> Bool {
  shown.profile == row.profile
    and shown.answer == row.answer
    and shown.said_yes_at == row.said_yes_at
    and shown.notice_changed_at == row.notice_changed_at
}
