// Sending the alerts that alerting.stet has queued.
import error
import smtp
import server/jobs { Queue }
import server/mail
import server/members { Member }
import ../share/alerts
import ./access
import ./alert_words
import ./alerting { Delivery, Outbox }
import ./audience
import ./mail_settings { Mailer }
import ./roles { Role }
import ./sheets
import ./state { database, State }

// Each person's mail has tries of its own, so one bad address holds up nobody else's.
const retries: jobs.Options = jobs.Options {
  waits: [1m],
  give_up: :not_ever,
  try_timeout: 45s,
  max_concurrent_per_owner: 8,
}

// Sends alerts until the server stops.
pub fn send_queued() {
  (mailer, site_url) = mail_settings.read() catch _ { return }
  Outbox {}.run(
    database,
    :exact,
    job => send(mailer, site_url, job.value),
    alerting.settle,
    options: retries,
  )
}

// Returns false if this mail is no longer wanted. If it fails, it's called again in a minute.
fn send(mailer: Mailer, site_url: Href, delivery: Delivery) -> Bool {
  // Nothing is sent but the letter that has just been written, and to nobody else.
  claim before mail.try_send_smtp(_, _, sent) {
    any letter_for(_, _, _, _, _) returned some(checked) {
      sent.subject == checked.subject
        and sent.text == checked.text
        and sent.to.size == 1
        and sent.cc.is_empty()
        and sent.bcc.is_empty()
        and smtp.Address.parse_international(checked.to) == sent.to[0].address
    }
  }

  // No mail is recorded as sent unless the relay took it.
  claim if succeeds and result { mail.try_send_smtp returned :done(_) }

  letter = letter_for(
    database.state(),
    database.members().list().items,
    delivery,
    site_url,
    Clock.now(),
  ) else return false
  address = smtp.Address.parse_international(letter.to) else fail error.other("bad address")
  message = smtp.Mail {
    sender: smtp.Mailbox { name: "", address: mailer.sender },
    to: [smtp.Mailbox { name: "", address }],
    subject: letter.subject,
    text: letter.text,
  }

  // The library's own failures would put the next try off, or give it up.
  match mail.try_send_smtp(mailer.relay, "", message) {
    :done(_) => true
    :give_up(e, _) | :retry(e) | :busy(e) | :outcome_unknown(e) => fail error.other("mail: {e}")
  }
}

data Letter { to: Text, subject: Text, text: Text }

// Returns none if the alert has ended, or is no longer for this person.
fn letter_for(
  db: State,
  team: [Member],
  delivery: Delivery,
  site_url: Href,
  now: Moment,
) -> Letter? {
  claim if result is some(letter) {
    db.alerts.row((delivery.recovery_id, delivery.topic)) is some(saved)
      and saved.id == delivery.alert_id
      and sheets.without_phones(db, delivery.recovery_id) is some(shown)
      and any live_alert in alerts.standing(shown, now) {
        live_alert.topic() == delivery.topic
          and letter.subject == alert_words.subject(live_alert, shown, now)
          and any member in audience.of(
            team,
            db.on_duty.all().keys(),
            audience.is_for_every_lead(live_alert, shown, saved.since, now),
          ) {
            member.id == delivery.member_id and member.name == letter.to
          }
      }
  }

  // No number goes to an observer or an outsider, and nobody is woken for a recovery that's over.
  claim if result is some(letter) {
    db.recoveries.row(delivery.recovery_id) is some(recovery)
      and recovery.ending is none
      and any member in team {
        member.name == letter.to
          and member.role >= Role.pilot.rank()
          and not member.disabled
          and not member.invited
      }
  }

  Delivery { recovery_id, topic, alert_id, member_id } = delivery
  raised = try db.alerts.get((recovery_id, topic))
  if raised.id != alert_id { return none }
  sheet = try sheets.without_phones(db, recovery_id)
  standing = alerts.standing(sheet, now)
  alert = try standing.first_where(it => it.topic() == topic)
  for_every_lead = audience.is_for_every_lead(alert, sheet, raised.since, now)
  readers = audience.of(team, db.on_duty.all().keys(), for_every_lead)
  reader = try readers.first_where(it => it.id == member_id)
  phone = if alert.about() is some(listed) {
    access.phone_to_mail(db, reader, recovery_id, listed.id)
  } else {
    none
  }

  Letter {
    to: reader.name,
    subject: alert_words.subject(alert, sheet, now),
    text: alert_words.text(alert, sheet, phone, site_url),
  }
}
