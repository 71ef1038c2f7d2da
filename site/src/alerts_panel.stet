// The alerts that stand on a sheet, and who has been mailed each.
import ../../share/alerts { Alert }
import ../../share/sheet { Sheet }
import ../../src/alert_status { Mailed, Recipient }
import ./clock
import ./times

pub view AlertsPanel(sheet: Sheet, mailed: [Mailed]) {
  live standing = alerts.standing(sheet, clock.now)

  if not @standing.is_empty() {
    <section class="alerts stack" aria-label="Alerts">
      <h2>"Alerts"</h2>
      <ul>
        for alert in @standing key alert.topic() {
          <li>
            <b>{alert.headline()}</b>
            for i, line in mail_lines(alert, mailed) key i { <small>{line}</small> }
          </li>
        }
      </ul>
    </section>
  }
}

// Those who were mailed in the same minute share a line.
fn mail_lines(alert: Alert, mailed: [Mailed]) -> List<Text> {
  topic = alert.topic()
  found = mailed.first_where(it => it.topic == topic and not it.recipients.is_empty())
    else return ["Nobody has been mailed yet."]
  var names = Map<Text, List<Text>>()
  for recipient in found.recipients.sorted_by(
    it => (it.sent_at is none, it.sent_at else Moment.epoch())
  ) {
    names.get_or_insert(state_of(recipient), []).push(recipient.name)
  }

  names.map((state, those) => "{state}: {those.sorted().join(", ")}")
}

fn state_of(recipient: Recipient) -> Text {
  if recipient.sent_at is some(at) { "Mailed {times.day_and_time(at)}" } else { "Not mailed yet" }
}
