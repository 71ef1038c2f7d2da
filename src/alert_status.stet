// What the page is told of the alerts' mail.
import server/backend { User }
import ./account
import ./state { State }

// `sent_at` is none until the relay has taken it.
pub data Recipient { name: Text, sent_at: Moment? }

pub data Mailed { topic: Text, recipients: List<Recipient> }

// The page works out for itself which alerts stand, and finds each one's mail here by its topic.
export query on_sheet(_user: User, db: State, recovery_id: Text) -> List<Mailed> {
  db.alerts.all().under(recovery_id).map(row => Mailed {
    topic: row.key().1,
    recipients: row.value().mailings.map(it => {
      Recipient { name: account.name_of(db, it.member_id), sent_at: it.sent_at }
    }),
  })
}
