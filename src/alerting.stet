// Keeping track of who is owed each standing alert, and who has been mailed it. Whether an alert
// stands is always worked out from its sheet, and never taken from what's saved here.
import json { Json }
import settings { Given }
import tasks
import server/jobs
import server/members { Member }
import server/rules
import server/saved_state { Tx }
import ../share/alerts
import ./audience
import ./mail_settings { MailSetup }
import ./names { Identity }
import ./sheets
import ./state { database, AlertKey, Mailing, Raised, State }

// One alert for one person. The mail is written at each try, from the sheet as it is then.
pub data Delivery { recovery_id: Text, topic: Text, alert_id: Text, member_id: Text }
pub Delivery is Json { is_saved = true }

pub data Outbox {}

pub Outbox is jobs.Queue {
  name = "alerts"
  Value = Delivery
}

// Looks at every open sheet until the server stops. This sets no alarms, so there are none to move
// when a deadline, the team or the clock changes. It only saves if there's something new.
pub fn watch() {
  if not Given<MailSetup>.get().is_complete { return }
  loop {
    if not review(database.state(), database.members().list().items, Clock.now()).is_empty() {
      database.change(
        rules.no_caller(),
        (db, tx) => catch_up(edit db, edit tx, tx.members.list().items),
      )
    }

    if tasks.sleep(5s) is not :woke { return }
  }
}

type Step = forget(key: AlertKey) | queue(key: AlertKey, since: Moment, member_ids: List<Text>)

// What it would take for the saved alerts to be those that stand, each queued for all it's for.
fn review(db: State, team: [Member], now: Moment) -> List<Step> {
  var steps = List<Step>(), standing = Set<AlertKey>()
  on_duty = db.on_duty.all().keys()
  for sheet in sheets.open_without_phones(db) {
    for alert in alerts.standing(sheet, now) {
      key: AlertKey = (sheet.id, alert.topic())
      standing.add(key)
      raised = db.alerts.get(key)
      since = raised?.since else min(last_changed_at(db, sheet.id), now)
      member_ids = audience.of(team, on_duty, audience.is_for_every_lead(alert, sheet, since, now))
        .map(member => copy member.id)
        .filter(id => raised?.mailing_to(id) is none)
      if not member_ids.is_empty() { steps.push(:queue(key, since, member_ids)) }
    }
  }

  for key in db.alerts.all().keys() {
    if not standing.has(key) { steps.push(:forget(key)) }
  }

  steps
}

// Only a change to its sheet leaves a yes waiting, so one that's found after an outage or an
// upgrade has stood for at least this long.
fn last_changed_at(db: State, recovery_id: Str) -> Moment {
  latest = db.log.all().under(recovery_id).reversed().limit(1).values()
  latest.first()?.at else panic("every opening is logged")
}

pub fn catch_up(edit db: State, edit tx: Tx, team: [Member]) {
  claim identical(db, State { ..old db, alerts: db.alerts })

  for step in review(db, team, tx.now) {
    match step {
      :forget(key) => db.alerts.remove(key)
      :queue(key, since, member_ids) => {
        var raised = db.alerts.get(key) else Raised { id: tx.new_id(), since }
        for member_id in member_ids {
          raised.mailings.push(Mailing { member_id, queued_at: tx.now })
          delivery = Delivery { recovery_id: key.0, topic: key.1, alert_id: raised.id, member_id }
          Outbox {}.add(edit tx, member_id, delivery)
        }

        db.alerts.put(key, raised)
      }
    }
  }
}

// A mail that wasn't sent, since it was no longer for that person, is queued afresh if it is again.
pub fn settle(edit db: State, edit tx: Tx, delivery: Delivery, was_sent: Bool) {
  claim identical(db, State { ..old db, alerts: db.alerts })

  key: AlertKey = (delivery.recovery_id, delivery.topic)
  var raised = db.alerts.get(key) else return
  if raised.id != delivery.alert_id { return }
  at = raised.mailings.find_where(it => it.member_id == delivery.member_id) else return
  if was_sent { raised.mailings[at].sent_at = tx.now } else { _ = raised.mailings.remove(at) }
  db.alerts.put(key, raised)
}

// ## Alerts that end
// `watch` would miss one that ends and comes back between two looks, so every change asks this.

pub fn ended_by_change(before: State, after: State, now: Moment) -> List<AlertKey> {
  var changed = Set<Text>(), ended = List<AlertKey>()
  _ = after.log.all_changes(before.log, (key, _, _) => {
    changed.add(key.0)
    true
  })

  for id in changed {
    keys = after.alerts.all().under(id).keys()
    if keys.is_empty() { continue }
    (earlier, later) = (gists(before, id, now), gists(after, id, now))
    ended.append(keys.filter(key => not later.has(key.1) or earlier.get(key.1) != later.get(key.1)))
  }

  ended
}

// An alert is a new one if this changes. Its row's id isn't enough, since a row can be renamed.
data Gist { who: Identity?, time: Moment? }

// Those of the standing alerts, by topic.
fn gists(db: State, recovery_id: Str, now: Moment) -> Map<Text, Gist> {
  sheet = sheets.without_phones(db, recovery_id) else return Map()
  Map.of(alerts.standing(sheet, now), alert => {
    who = alert.about().map(listed => names.identity(listed.profile))
    time: Moment? = match alert {
      :cutoff_near(listed) | :yes_waiting(listed) => listed.cutoff(sheet.deadline)
      :call_back(listed) => listed.last_call?.report.call_back
      else => none
    }

    (alert.topic(), Gist { who, time })
  })
}
