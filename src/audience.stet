// Who an alert is for.
import server/members { Member }
import ../share/alerts { Alert }
import ../share/sheet { Sheet }
import ./access

// A yes can't be left to one sleeping lead. `since` is when the alert began to stand.
pub fn is_for_every_lead(alert: Alert, sheet: Sheet, since: Moment, now: Moment) -> Bool {
  alert is :yes_waiting(listed)
    and (now - since >= 30m or alerts.is_cutoff_near(sheet, listed, now))
}

// `on_duty` has members' ids.
pub fn of(team: [Member], on_duty: [Text], for_every_lead: Bool) -> List<Member> {
  reachable =
    team.filter(it => access.may(it.role, :work_sheet) and not it.disabled and not it.invited)
  has_lead_on = reachable.any(it => on_duty.has(it.id) and access.may(it.role, :decide))
  reachable.filter(it => {
    on_duty.has(it.id) or (access.may(it.role, :decide) and (for_every_lead or not has_lead_on))
  })
}
