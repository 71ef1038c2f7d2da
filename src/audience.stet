// Who an alert is for.
import server/members { Member }
import ../share/alerts { Alert }
import ../share/sheet { Sheet }
import ./access
import ./roles { Role }

// A yes can't be left to one sleeping lead. `since` is when the alert began to stand.
pub fn is_for_every_lead(alert: Alert, sheet: Sheet, since: Moment, now: Moment) -> Bool {
  claim result
    == (alert is :yes_waiting(willing)
      and (now.micros() - since.micros() >= 1_800_000_000
        or alerts.is_cutoff_near(sheet, willing, now)))

  alert is :yes_waiting(listed)
    and (now - since >= 30m or alerts.is_cutoff_near(sheet, listed, now))
}

// `on_duty` has members' ids.
pub fn of(team: [Member], on_duty: [Text], for_every_lead: Bool) -> List<Member> {
  spec is_lead_on = any member in team { can_confirm(member) and on_duty.has(member.id) }
  claim every member in result { team.has(member) }
  claim every member in team {
    result.has(member)
      == ((is_reachable(member) and on_duty.has(member.id))
        or (can_confirm(member) and (for_every_lead or not is_lead_on)))
  }

  // Whoever is on duty, an alert isn't left with people who can't act on it.
  claim if (any member in team { can_confirm(member) }) {
    any member in result { can_confirm(member) }
  }

  reachable =
    team.filter(it => access.may(it.role, :work_sheet) and not it.disabled and not it.invited)
  has_lead_on = reachable.any(it => on_duty.has(it.id) and access.may(it.role, :decide))
  reachable.filter(it => {
    on_duty.has(it.id) or (access.may(it.role, :decide) and (for_every_lead or not has_lead_on))
  })
}

spec fn is_reachable(member: Member) -> Bool {
  member.role >= Role.pilot.rank() and not member.disabled and not member.invited
}

spec fn can_confirm(member: Member) -> Bool {
  is_reachable(member) and member.role >= Role.lead.rank()
}
