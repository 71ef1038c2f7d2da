// What is mailed, to whom and when, while the server and mail work.
import server/scenarios
import ../share/answers { Outcome }
import ../share/skipper { Report }
import ./duty
import ./inbox { Crew, crew, live_through }
import ./logbook
import ./main { play }
import ./people
import ./skippers { Contact }
import ./team {
  Pair, set_deadline, closing_as, confirm_boat, contact, edit_skipper, list_skipper, log_call,
  logging, march, reopening, wait_until,
}

with scenarios

const morag_near = "Morag's cutoff is near"
const morags_yes = "Morag's yes is waiting for a lead"

test "with no page open, those on duty are mailed each cutoff, the last option and the deadline" {
  play(() => {
    team = crew()
    as_it_was = team.admin.send(Server.logbook.entries(team.selkie.id))
    live_through(["01 21:00", "01 23:00", "02 14:00", "02 16:00", "02 21:00", "03 21:00"])
    expect team.mail() == [
      "01 21:00 {morag_near}: leada pilota",
      "02 14:00 Sam's cutoff is near (final option): leada pilota",
      "02 16:00 No options are left: leada pilota",
      "02 21:00 The deadline has passed: leada pilota",
    ]

    first = copy team.mail_to("pilota")[0]
    for part in [
      "23:00 UTC",
      "Petrel",
      "+44 7700 900123",
      "https://app.example/recoveries/{team.selkie.id}",
    ] {
      expect first.body.contains(part)
    }

    expect team.since.outgoing_calls("MAIL").size == 8
    expect team.admin.send(Server.logbook.entries(team.selkie.id)) == as_it_was
  })
}

test "a yes goes to every lead and admin after 30 minutes, unless it has been confirmed" {
  play(() => {
    team = crew()
    wait_until("01 10:00")
    log_call(team.pilot_a, team.selkie.id, team.selkie.morag, :yes)
    live_through(["01 10:00", "01 10:20"])
    var expected: List<Text> = ["01 10:00 {morags_yes}: leada pilota"]
    if each(false, true) {
      confirm_boat(team.lead_a, team.selkie.id, team.selkie.morag)
    } else {
      log_call(team.pilot_a, team.selkie.id, team.selkie.morag, :yes)
      expected.push("01 10:30 {morags_yes}: admin leadb")
    }

    live_through(["01 10:30", "01 12:00"])
    expect team.mail() == expected
  })
}

test "a yes goes to every lead and admin as soon as its cutoff is near" {
  play(() => {
    team = crew()
    live_through(["01 21:00"])
    wait_until("01 22:45")
    log_call(team.pilot_a, team.selkie.id, team.selkie.morag, :yes)
    live_through(["01 22:45", "01 23:15"])
    expect team.mail()
      == ["01 21:00 {morag_near}: leada pilota", "01 22:45 {morags_yes}: admin leada leadb pilota"]
  })
}

test "a call back goes once to each person who comes on duty, and to the leads when none is on" {
  play(() => {
    team = crew()
    report = Report { outcome: :maybe, call_back: march("01 12:00") }
    team.pilot_a.send(logging(team.pilot_a, team.selkie.id, team.selkie.sam, report))
    live_through(["01 12:00"])
    wait_until("01 12:10")
    team.pilot_b.send(Server.duty.set(true))
    team.pilot_a.send(Server.duty.set(false))
    wait_until("01 12:12")
    team.pilot_a.send(Server.duty.set(true))
    wait_until("01 12:20")
    team.lead_a.send(Server.duty.set(false))
    live_through(["01 12:20", "01 13:00"])
    expect team.mail() == [
      "01 12:00 Call Sam back now (final option): leada pilota",
      "01 12:10 Call Sam back now (final option): pilotb",
      "01 12:20 Call Sam back now (final option): admin leadb",
    ]
  })
}

test "nothing is mailed of a call back that a later call replaced, or a skipper who refused" {
  play(() => {
    team = crew()
    report = Report { outcome: :maybe, call_back: march("01 12:00") }
    team.pilot_a.send(logging(team.pilot_a, team.selkie.id, team.selkie.sam, report))
    wait_until("01 11:00")
    log_call(team.pilot_a, team.selkie.id, team.selkie.sam, :no_answer)
    live_through(["01 12:00", "01 20:00"])
    log_call(team.pilot_a, team.selkie.id, team.selkie.morag, :refused)
    live_through(["01 21:00", "02 14:00"])
    expect team.mail() == ["02 14:00 Sam's cutoff is near (final option): leada pilota"]
  })
}

test "a lead who's disabled or hasn't accepted gets nothing, so the other leads do" {
  play(() => {
    team = crew()
    team.admin.send(Server.people.invite("LeadC", "leadc@example.com", :lead))
    wait_until("01 10:00")
    team.admin.send(Server.people.set_disabled(team.lead_a_id, true))
    live_through(["01 21:00"])
    expect team.mail() == ["01 21:00 {morag_near}: admin leadb pilota"]

    wait_until("01 21:10")
    team.admin.send(Server.people.set_disabled(team.lead_a_id, false))
    expect team.admin.send(Server.duty.roster()).names == ["PilotA"]
    live_through(["01 21:10"])
    expect team.mail()[1..] == ["01 21:10 {morag_near}: leada"]
  })
}

test "a reopening mails no yes from before it, and a fresh one starts its 30 minutes afresh" {
  play(() => {
    team = crew()
    log_call(team.pilot_a, team.selkie.id, team.selkie.sam, :yes)
    wait_until("01 09:10")
    team.lead_a.send(closing_as(team.lead_a, team.selkie.id, :called_off))
    wait_until("01 15:00")
    team.lead_a.send(reopening(team.lead_a, team.selkie.id))
    wait_until("01 16:00")
    log_call(team.pilot_a, team.selkie.id, team.selkie.sam, :yes)
    live_through(["01 16:00", "01 16:30"])
    sams_yes = "Sam's yes is waiting for a lead (final option)"
    expect team.mail() == [
      "01 09:00 {sams_yes}: leada pilota",
      "01 16:00 {sams_yes}: leada pilota",
      "01 16:30 {sams_yes}: admin leadb",
    ]
  })
}

// ## When an alert is a new one

test "a moved deadline moves the mail about a cutoff, and sends it again" {
  play(() => {
    team = crew()
    live_through(["01 21:00"])
    wait_until("01 21:30")
    (deadline, next_mail, cutoff): (Str, Text, Str) = each(
      ("02 20:30", "01 21:30 {morag_near}", "22:30 UTC"),
      ("03 03:00", "02 03:00 {morag_near}", "05:00 UTC"),
      ("02 19:00", "02 12:00 Sam's cutoff is near (final option)", "14:00 UTC"),
    )

    set_deadline(team.lead_a, team.selkie.id, march(deadline))
    live_through([next_mail[..8]])
    expect team.mail()[1..] == ["{next_mail}: leada pilota"]
    expect team.mail_to("leada")[1].body.contains(cutoff)
  })
}

fn edit_morag(team: Crew, change: fn(edit Contact)) {
  edit_skipper(team.pilot_a, team.selkie.id, team.selkie.morag, change)
}

type Blip = refusal | deadline | hours | name | closing

test "an alert that ends and comes back at once is a new one" {
  play(() => {
    team = crew()
    (lena, Pair { id, morag, .. }) = (team.lead_a, team.selkie)
    live_through(["01 21:00"])
    match each(Blip.all) {
      :refusal => for outcome in [Outcome.refused, Outcome.maybe] {
        log_call(lena, id, morag, outcome)
      }
      :deadline => for time in ["02 20:59", "02 21:00"] { set_deadline(lena, id, march(time)) }
      :hours => edit_morag(team, it => { it.profile.needs.travel = 10.01 })
      :name => edit_morag(team, it => { it.profile.boat = "Tern" })
      :closing => {
        lena.send(closing_as(lena, id, :called_off))
        lena.send(reopening(lena, id))
      }
    }

    live_through(["01 21:01"])
    expect team.mail()[1..] == ["01 21:01 {morag_near}: leada pilota"]
  })
}

test "a change that leaves the skipper and their cutoff as they were sends nothing more" {
  play(() => {
    team = crew()
    live_through(["01 21:00"])
    log_call(team.pilot_a, team.selkie.id, team.selkie.morag, :maybe)
    edit_morag(team, it => {
      it = Contact { ..contact("MORAG", "Petrel", 11, 11), phone: "999" }
    })

    log_call(team.pilot_a, team.selkie.id, team.selkie.sam, :refused)
    live_through(["01 21:05"])
    expect team.mail() == ["01 21:00 {morag_near}: leada pilota"]
  })
}

test "a moved cutoff starts a yes's 30 minutes again, but doesn't repeat a call back" {
  play(() => {
    team = crew()
    report = Report { outcome: :yes, call_back: march("01 09:10") }
    team.pilot_a.send(logging(team.pilot_a, team.selkie.id, team.selkie.morag, report))
    live_through(["01 09:00", "01 09:10"])
    wait_until("01 09:20")
    set_deadline(team.lead_a, team.selkie.id, march("02 22:00"))
    live_through(["01 09:20", "01 09:30", "01 09:50"])
    expect team.mail() == [
      "01 09:00 {morags_yes}: leada pilota",
      "01 09:10 Call Morag back now: leada pilota",
      "01 09:20 {morags_yes}: leada pilota",
      "01 09:50 {morags_yes}: admin leadb",
    ]
  })
}

// ## With a boat

// Sam's cutoff is on Tuesday at 00:00, and Ivar's on Monday at 15:00.
fn crew_with_petrel() -> Crew {
  team = crew()
  edit_skipper(team.pilot_a, team.selkie.id, team.selkie.sam, sam => {
    sam.profile.needs.travel = 20
  })

  _ = list_skipper(team.pilot_a, team.selkie.id, contact("Ivar", "Havsula", 20, 10))
  confirm_boat(team.lead_a, team.selkie.id, team.selkie.morag)
  team
}

test "while all is well only the last backup's cutoff is mailed, and then that the boat is overdue" {
  play(() => {
    team = crew_with_petrel()
    live_through(["01 13:00", "01 22:00", "02 07:00"])
    expect team.mail() == [
      "01 22:00 Sam's cutoff is near (last backup, the final option): leada pilota",
      "02 07:00 Petrel is overdue: leada pilota",
    ]
  })
}

test "when the confirmed skipper wavers, that's mailed, and so is any backup's cutoff" {
  play(() => {
    team = crew_with_petrel()
    wait_until("01 14:00")
    log_call(team.pilot_a, team.selkie.id, team.selkie.morag, :maybe)
    live_through(["01 14:00"])
    expect team.mail() == [
      "01 14:00 Ivar's cutoff is near: leada pilota",
      "01 14:00 Morag has gone back on their yes: leada pilota",
    ]
  })
}

test "a closed recovery mails nothing, until it's reopened" {
  play(() => {
    team = crew_with_petrel()
    wait_until("01 12:00")
    team.lead_a.send(closing_as(team.lead_a, team.selkie.id, :called_off))
    live_through(["01 13:00", "01 22:00", "02 07:00"])
    team.lead_a.send(reopening(team.lead_a, team.selkie.id))
    wait_until("02 07:10")
    log_call(team.pilot_a, team.selkie.id, team.selkie.morag, :yes)
    live_through(["02 07:10"])
    expect team.mail() == [
      "02 07:01 Morag has to be asked again: leada pilota",
      "02 07:10 Petrel would arrive too late: leada pilota",
    ]
  })
}
