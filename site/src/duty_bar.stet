// Who is on duty, and the button with which someone goes on or off.
import icons { Icon }
import ../../src/duty { Roster }

pub view DutyBar(roster: Roster, may_join: Bool) {
  <div class="duty row">
    <Icon name={icons.bell}/>
    <p>
      if roster.names.is_empty() {
        <b>"Nobody is on duty."</b> " Alerts go to every lead and admin."
      } else {
        <b>"On duty:"</b> " {roster.names.join(", ")}"
      }
    </p>
    if may_join {
      <button class="small" on.click={await Server.duty.set(not roster.includes_me)}>
        if roster.includes_me { "Go off duty" } else { "Go on duty" }
      </button>
    }
  </div>
}
