// Says when the team can't count on being mailed.
import ../../src/alert_status { MailHealth }
import ./clock

pub view MailWarning(health: MailHealth) {
  live failing = health.unsent.filter(it => clock.now - it.since >= 5m).map(it => copy it.name)

  if not health.is_set_up {
    <p class="mail-warning alert danger" role="status">
      <span>
        <b>"Alerts can't be sent."</b>
        " Mail isn't set up on this server, so someone has to watch the sheet."
      </span>
    </p>
  } else if not @failing.is_empty() {
    <p class="mail-warning alert danger" role="status">
      <span>
        <b>"Alert mail is failing."</b>
        " Mail to {@failing.sorted().join(", ")} has been failing for five minutes or more. The server keeps trying, but ring anyone who needs to know."
      </span>
    </p>
  }
}
