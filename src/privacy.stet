// Proves that an observer learns nothing of a skipper's phone number. Nothing calls this code.
import calls { Edit }
import server/backend { Tx, User }
import server/private_rows { Private }
import ../share/skipper { Phone }
import ./account
import ./alert_status
import ./closing
import ./directory
import ./duty
import ./logbook
import ./mail_settings { MailSetup }
import ./roles { Role }
import ./sheets
import ./skippers { Contact }
import ./state { State }

// Every query that's handed the State. Add a case for each new one.
pub type Query =
  | sheet(id: Text)
  | open_sheets
  | log(id: Text)
  | past
  | directory
  | me
  | roster
  | mailed(id: Text)
  | mail_health(setup: MailSetup)

// Whatever is done to any saved number, each query gives an observer the same reply or refusal.
pub fn a_saved_number_changes_no_reply(
  edit db: State,
  user: User,
  query: Query,
  listing: (Text, Text),
  other_phone: Private<Phone>?,
) -> ProofOnly<Bool> fails nothing {
  claim result

  // This doesn't ask access.stet, or a slip there would change the rule along with the code.
  if user.role >= Role.pilot.rank() { return proof_only(true) }
  was = copy db
  if other_phone is some(phone) { db.phones.put(listing, phone) } else { db.phones.remove(listing) }

  match query {
    :sheet(id) => same_reply(was, db, it => sheets.one(user, it, id))
    :open_sheets => same_reply(was, db, it => sheets.open(user, it))
    :log(id) => same_reply(was, db, it => logbook.entries(user, it, id))
    :past => same_reply(was, db, it => closing.past(user, it))
    :directory => same_reply(was, db, it => directory.everyone(user, it))
    :me => same_reply(was, db, it => account.me(user, it))
    :roster => same_reply(was, db, it => duty.roster(user, it))
    :mailed(id) => same_reply(was, db, it => alert_status.on_sheet(user, it, id))
    :mail_health(setup) => same_reply(was, db, it => alert_status.health_of(it, setup))
  }
}

fn same_reply<T, E>(one: State, other: State, ask: fn(State) -> T fails E) -> ProofOnly<Bool> {
  (first, second) = (outcome(() => ask(one)), outcome(() => ask(other)))
  proof_only(identical(first, second))
}

type Outcome<T, E> = replied(T) | refused(E)

fn outcome<T, E>(ask: fn() -> T fails E) -> Outcome<T, E> {
  :replied(ask() catch refusal { return :refused(refusal) })
}

// The two mutations that are sent a number.
pub type Form = add | update(id: Text, was: Contact, restarts_notice: Bool)

// Which number a pilot types makes no difference to any other table, so it isn't copied to the log.
// An observer can tell that a skipper was edited, which leaves out a form that changes nothing.
pub fn a_typed_number_stays_in_its_table(
  db: State,
  tx: Tx,
  recovery_id: Text,
  form: Form,
  typed: Contact,
  other_phone: Phone,
) -> ProofOnly<Bool> fails nothing {
  claim result

  other = Contact { ..typed, phone: other_phone }
  if form is :update(_, was, _) and (was == typed or was == other) { return proof_only(true) }
  first = state_after(db, tx, recovery_id, form, typed)
  second = state_after(db, tx, recovery_id, form, other)
  State { names, recoveries, listings, phones: _, log, on_duty, alerts } = first
  proof_only(
    identical(names, second.names)
      and identical(recoveries, second.recoveries)
      and identical(listings, second.listings)
      and identical(log, second.log)
      and identical(on_duty, second.on_duty)
      and identical(alerts, second.alerts)
  )
}

fn state_after(db: State, tx: Tx, recovery_id: Text, form: Form, typed: Contact) -> State {
  var draft = copy db, own_tx = copy tx
  {
    match form {
      // allow(lost-edit): this is a dry run.
      :add => _ = skippers.add(edit draft, edit own_tx, recovery_id, typed)
      :update(id, was, restarts_notice) => _ = skippers.update(
        edit draft,
        edit own_tx,
        recovery_id,
        id,
        Edit.of(was, typed),
        restarts_notice: restarts_notice,
      )
    }
  } catch _ {
    return copy db
  }

  draft
}
