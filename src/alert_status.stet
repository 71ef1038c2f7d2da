// What the page is told of the alerts' mail.
import settings { Given }
import server/backend { User }
import ./account
import ./mail_settings { MailSetup }
import ./state { State }

// `sent_at` is none until the relay has taken it.
pub data Recipient { name: Text, sent_at: Moment? }

pub data Mailed { topic: Text, recipients: List<Recipient> }

// The page works out for itself which alerts stand, and finds each one's mail here by its topic.
export query on_sheet(_user: User, db: State, recovery_id: Text) -> List<Mailed> {
  db.alerts.all().under(recovery_id).map(row => Mailed {
    topic: row.key().1,
    recipients: row.value().mailings.map(it => {
      Recipient { name: account.name_of(db, it.member_id), sent_at: it.sent_at }
    }),
  })
}

// `since` is when the oldest of this person's unsent mail was queued.
pub data Unsent { name: Text, since: Moment }

pub data MailHealth { is_set_up: Bool, unsent: List<Unsent> }

// This covers every recovery. The page follows the clock, and warns once mail has waited too long.
export query health(_user: User, db: State) -> MailHealth { health_of(db, Given<MailSetup>.get()) }

pub fn health_of(db: State, setup: MailSetup) -> MailHealth {
  var oldest = Map<Text, Moment>()
  for raised in db.alerts.all().values() {
    for mailing in raised.mailings {
      if mailing.sent_at is not none { continue }
      oldest[mailing.member_id] =
        min(mailing.queued_at, oldest.get(mailing.member_id) else mailing.queued_at)
    }
  }

  MailHealth {
    is_set_up: setup.is_complete,
    unsent: oldest.map((id, since) => Unsent { name: account.name_of(db, id), since }),
  }
}
