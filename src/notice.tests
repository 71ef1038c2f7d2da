// When the confirmed boat casts off, and so when it's due alongside.
import calls { Edit }
import test_tabs { BrowserTab, css, in_row }
import server/scenarios { TestClient, kill, start, wait }
import ../share/answers { Outcome }
import ../share/cutoffs { Hours, Hundredths, Needs }
import ../share/outlook
import ./inbox { Crew, crew }
import ./logbook
import ./main { play }
import ./sheets
import ./skippers
import ./team {
  Pair, alongside, closing_as, confirm_boat, contact, edit_skipper, headline, lead, log_call, march,
  morag_and_sam, open_form, open_sheet, pilot, releasing, reopening, set_deadline, skipper_on,
  wait_until,
}

with scenarios, test_tabs

// Morag is confirmed at 09:00, so she's due on Tuesday at 07:00. Then ten hours pass.
fn monday_evening(by: TestClient) -> Pair {
  selkie = morag_and_sam(by)
  confirm_boat(by, selkie.id, selkie.morag)
  wait_until("01 19:00")
  selkie
}

fn set_notice(by: TestClient, recovery_id: Str, id: Str, notice: Hours) {
  edit_skipper(by, recovery_id, id, typed => { typed.profile.needs.notice = notice })
}

fn cut_notice_to_half_an_hour(by: TestClient) -> Pair {
  selkie = monday_evening(by)
  set_deadline(by, selkie.id, march("02 06:00"))
  set_notice(by, selkie.id, selkie.morag, 0.5)
  selkie
}

fn preview(tab: BrowserTab) -> Text { tab.texts(css(".preview")).join("") }

test "a boat that's told to go at once is still late, if its trip is longer than the time left" {
  play(() => {
    (lena, piet) = (lead(), pilot())
    selkie = monday_evening(lena)
    set_deadline(lena, selkie.id, march("02 01:00"))
    tab = open_sheet(piet, selkie)
    expect tab.has_text(
      css(".verdict"),
      "To record an earlier start, edit their notice to the hours from now until they cast off.",
    )

    open_form(tab, "Morag")
    tab.type("Hours of notice", "0")
    expect preview(tab)
      == "Casting off Mon 1 Mar, 19:00. Alongside by Tue 2 Mar, 05:00, 4 h too late."
    expect tab.count(css(".preview.danger")) == 1
    tab.click("Save")
    expect headline(tab) == "Petrel would arrive too late."
    expect alongside(tab) == "Alongside by Tue 2 Mar, 05:00 4 h too late"
    expect tab.texts(css(".final dd"))[1..] == ["Mon 1 Mar, 20:00", "Sam, Kestrel"]

    tab.visit("/")
    expect headline(tab) == "Petrel would arrive too late."
    expect tab.texts(css(".arrival dd"))[1] == "Tue 2 Mar, 05:00"
  })
}

test "a shorter notice counts from when it's saved, even after a restart" {
  play(() => {
    lena = lead()
    selkie = cut_notice_to_half_an_hour(lena)
    if each(false, true) {
      kill()
      wait_until("01 19:10")
      start([])
    }

    tab = open_sheet(lena, selkie)
    expect tab.texts(css(".verdict"))
      == ["Petrel is confirmed. Morag has time to reach the glider."]
    expect alongside(tab) == "Alongside by Tue 2 Mar, 05:30 29 min to spare"
  })
}

test "a longer notice counts from when it's saved too" {
  play(() => {
    lena = lead()
    selkie = monday_evening(lena)
    set_notice(lena, selkie.id, selkie.morag, 13)
    expect alongside(open_sheet(lena, selkie))
      == "Alongside by Tue 2 Mar, 18:00 2 h 59 min to spare"
  })
}

test "a fresh yes starts a changed notice again" {
  play(() => {
    lena = lead()
    selkie = cut_notice_to_half_an_hour(lena)
    wait_until("01 19:15")
    log_call(lena, selkie.id, selkie.morag, :maybe)
    wait_until("01 20:30")
    log_call(lena, selkie.id, selkie.morag, :yes)
    tab = open_sheet(lena, selkie)
    expect headline(tab) == "Petrel would arrive too late."
    expect alongside(tab) == "Alongside by Tue 2 Mar, 07:00 1 h too late"
  })
}

test "a released skipper has a cutoff again, and a new confirmation starts their notice" {
  play(() => {
    lena = lead()
    selkie = cut_notice_to_half_an_hour(lena)
    wait_until("01 19:15")
    lena.send(releasing(lena, selkie.id, false))
    expect confirm_boat(lena, selkie.id, selkie.morag) fails e
      and e.message.starts_with("It's too late")
    set_notice(lena, selkie.id, selkie.morag, 0.5)
    tab = open_sheet(lena, selkie)
    expect tab.texts(in_row("Morag", css(".cutoff b"))) == ["Mon 1 Mar, 19:30"]
    wait_until("01 19:20")
    confirm_boat(lena, selkie.id, selkie.morag)
    tab.reload()
    expect alongside(tab) == "Alongside by Tue 2 Mar, 05:50 9 min to spare"
  })
}

test "new travel hours, a new number and another skipper's notice don't move casting off" {
  play(() => {
    lena = lead()
    selkie = monday_evening(lena)
    edit_skipper(lena, selkie.id, selkie.morag, typed => {
      typed.profile.needs.travel = 11
      typed.phone = "+44 7700 900456"
    })

    tab = open_sheet(lena, selkie)
    expect tab.texts(css(".cutoff b")) == ["Tue 2 Mar, 08:00", "Tue 2 Mar, 16:00"]
    set_notice(lena, selkie.id, selkie.sam, 2)
    tab.reload()
    expect tab.texts(css(".cutoff b")) == ["Tue 2 Mar, 08:00", "Tue 2 Mar, 15:00"]
  })
}

test "the confirmed skipper's form gives the rules and their trip, and a backup's gives a cutoff" {
  play(() => {
    lena = lead()
    tab = open_sheet(lena, monday_evening(lena))
    open_form(tab, "Morag")
    expect tab.texts(css(".trip-rules")) == [
      "A changed notice counts from the moment you save it, and so does the same one if you tick the box. No other edit moves when they cast off. Travel is the whole trip from casting off, and not what's left of it.",
    ]

    tab.type("Hours of notice", "13")
    expect preview(tab).starts_with("Casting off Tue 2 Mar, 08:00. Alongside by Tue 2 Mar, 18:00,")
    tab.type("Hours of notice", "")
    expect preview(tab) == "" and tab.count(css(".trip-rules")) == 1
    tab.type("Hours of notice", "12.0")
    tab.type("Hours of travel", "11")
    expect preview(tab)
      == "Casting off Mon 1 Mar, 21:00. Alongside by Tue 2 Mar, 08:00, 12 h 59 min to spare."
    expect tab.count(css(".preview.danger")) == 0
    tab.click("Cancel")

    open_form(tab, "Sam")
    tab.type("Hours of notice", "2")
    expect preview(tab) == "Their cutoff is Tue 2 Mar, 15:00, in 19 h 59 min."
    expect tab.count(css(".trip-rules")) == 0
  })
}

test "a new notice that's left unsaved casts off later as the clock runs, until it's too late" {
  play(() => {
    lena = lead()
    selkie = monday_evening(lena)
    set_deadline(lena, selkie.id, march("02 05:10"))
    tab = open_sheet(lena, selkie)
    open_form(tab, "Morag")
    tab.type("Hours of notice", "0")
    expect preview(tab).ends_with("05:00, 9 min to spare.")
    wait(15m)
    expect preview(tab)
      == "Casting off Mon 1 Mar, 19:15. Alongside by Tue 2 Mar, 05:15, 5 min too late."
    tab.click("Save")
    expect alongside(tab) == "Alongside by Tue 2 Mar, 05:15 5 min too late"
  })
}

// ## A delay that equals the saved notice

const from_now = "Count their notice from now"

// Sam is confirmed at 09:00, so he's due at 14:00, two hours before the deadline. It's now noon.
fn crew_with_kestrel() -> Crew {
  team = crew()
  set_deadline(team.lead_a, team.selkie.id, march("01 16:00"))
  confirm_boat(team.lead_a, team.selkie.id, team.selkie.sam)
  wait_until("01 12:00")
  team
}

test "the same notice can be counted from now, which is previewed, logged and mailed" {
  play(() => {
    team = crew_with_kestrel()
    tab = open_sheet(team.pilot_a, team.selkie)
    open_form(tab, "Sam")
    tab.type("Home port", "Mallaig")
    tab.click("Save")
    expect alongside(tab).starts_with("Alongside by Mon 1 Mar, 14:00")

    open_form(tab, "Sam")
    tab.click(from_now)
    expect preview(tab)
      == "Casting off Mon 1 Mar, 13:00. Alongside by Mon 1 Mar, 17:00, 1 h too late."
    tab.click("Save")
    wait(15s)
    if each(false, true) {
      kill()
      start([])
      tab.reload()
    }

    expect headline(tab) == "Kestrel would arrive too late."
    expect alongside(tab) == "Alongside by Mon 1 Mar, 17:00 1 h too late"
    expect tab.texts(css(".log .what"))[..2] == [
      "PilotA restarted the 1 h of notice for Sam of Kestrel.",
      "PilotA edited Sam of Kestrel, now based in Mallaig.",
    ]

    // The next edit doesn't do it again.
    wait(1m)
    open_form(tab, "Sam")
    tab.click("Save")
    expect alongside(tab).starts_with("Alongside by Mon 1 Mar, 17:00")
    expect team.mail() == ["01 12:00 Kestrel would arrive too late: leada pilota"]
  })
}

test "an edit and a restart in one save are logged in that order, and both count" {
  play(() => {
    team = crew()
    confirm_boat(team.lead_a, team.selkie.id, team.selkie.sam)
    wait_until("01 12:00")
    tab = open_sheet(team.pilot_a, team.selkie)
    open_form(tab, "Sam")
    tab.type("Hours of travel", "5")
    tab.click(from_now)
    tab.click("Save")
    expect tab.texts(css(".log .what"))[..2] == [
      "PilotA restarted the 1 h of notice for Sam of Kestrel.",
      "PilotA edited Sam of Kestrel, from 1 h notice + 4 h travel to 1 h notice + 5 h travel.",
    ]
    expect headline(tab) == "Kestrel is confirmed."
    expect alongside(tab).starts_with("Alongside by Mon 1 Mar, 18:00")
  })
}

test "a notice isn't restarted by an observer, after a release, or for hours that weren't seen" {
  play(() => {
    team = crew_with_kestrel()
    (Pair { id, sam, .. }, piet) = (team.selkie, team.pilot_a)
    shown = contact("Sam", "Kestrel", 1, 4)
    restart = Server.skippers.update(id, sam, Edit.of(shown, shown), true)
    expect team.observer.send(restart) fails e and e.kind is :forbidden

    set_notice(team.lead_a, id, sam, 0.5)
    expect piet.send(restart) fails e and e.code == "changed_elsewhere"

    team.lead_a.send(releasing(team.lead_a, id, false))
    expect piet.send(restart) fails e
      and e.message == "Sam's boat isn't confirmed, so their notice hasn't begun."
    expect piet.send(Server.logbook.entries(id)).all(it => it.event is not :notice_restarted(_))
  })
}

test "a box that's ticked as the boat is released goes from the form, and the rest is saved" {
  play(() => {
    team = crew_with_kestrel()
    tab = open_sheet(team.pilot_a, team.selkie)
    open_form(tab, "Sam")
    tab.click(from_now)
    tab.type("Home port", "Mallaig")
    team.lead_a.send(releasing(team.lead_a, team.selkie.id, false))
    wait(5s)
    expect not tab.is_visible(from_now)
    tab.click("Save")
    expect tab.texts(css(".log .what"))[0] == "PilotA edited Sam of Kestrel, now based in Mallaig."
  })
}

// ## Releasing

test "a release puts a shortened notice back, and logs that under the lead's name" {
  play(() => {
    (lena, piet) = (lead(), pilot())
    selkie = morag_and_sam(lena)
    confirm_boat(lena, selkie.id, selkie.morag)
    set_notice(piet, selkie.id, selkie.morag, 0.5)
    lena.send(releasing(lena, selkie.id, each(false, true)))
    tab = open_sheet(lena, selkie)
    expect tab.texts(in_row("Morag", css(".cutoff b, .needs")))
      == ["Mon 1 Mar, 23:00", "12 h notice + 10 h travel"]
    log = tab.texts(css(".log .what"))
    expect log[0]
      == "Lena edited Morag of Petrel, from 0.5 h notice + 10 h travel to 12 h notice + 10 h travel."
    expect log[1].starts_with("Lena released Morag of Petrel")
  })
}

test "a maybe doesn't put a shortened notice back, but the release after it does" {
  play(() => {
    team = crew()
    Pair { id, morag, .. } = team.selkie
    confirm_boat(team.lead_a, id, morag)
    set_notice(team.pilot_a, id, morag, 0.5)
    wait_until("01 10:00")
    log_call(team.pilot_a, id, morag, :maybe)
    tab = open_sheet(team.lead_a, team.selkie)
    morags_row = in_row("Morag", css(".answer, .cutoff b, .needs"))
    expect tab.texts(css(".outlook .next dd"))[1] == "Tue 2 Mar, 10:30"
    expect tab.texts(morags_row)
      == ["Confirmed", "Maybe", "Tue 2 Mar, 10:30", "0.5 h notice + 10 h travel"]

    team.lead_a.send(releasing(team.lead_a, id, false))
    tab.reload()
    expect tab.texts(morags_row) == ["Maybe", "Mon 1 Mar, 23:00", "12 h notice + 10 h travel"]
  })
}

test "a release leaves a longer notice as it is, and logs no change to it" {
  play(() => {
    (lena, piet) = (lead(), pilot())
    selkie = morag_and_sam(lena)
    confirm_boat(lena, selkie.id, selkie.morag)
    set_notice(piet, selkie.id, selkie.morag, 13)
    lena.send(releasing(lena, selkie.id, each(false, true)))
    tab = open_sheet(lena, selkie)
    expect tab.texts(in_row("Morag", css(".cutoff b, .needs")))
      == ["Mon 1 Mar, 22:00", "13 h notice + 10 h travel"]
    log = tab.texts(css(".log .what"))
    expect log[0].starts_with("Lena released") and log[1].starts_with("Piet edited")
  })
}

test "a release goes back to the notice of that confirmation, and leaves travel as it is" {
  play(() => {
    lena = lead()
    Pair { id, morag, .. } = morag_and_sam(lena)
    confirm_boat(lena, id, morag)
    lena.send(releasing(lena, id, false))
    set_notice(lena, id, morag, 6)
    confirm_boat(lena, id, morag)
    set_notice(lena, id, morag, 20)
    lena.send(closing_as(lena, id, :called_off))
    lena.send(reopening(lena, id))
    log_call(lena, id, morag, :yes)
    edit_skipper(lena, id, morag, typed => { typed.profile.needs = Needs { notice: 1, travel: 2 } })
    lena.send(releasing(lena, id, each(false, true)))
    expect skipper_on(lena, id, morag).profile.needs == Needs { notice: 6, travel: 2 }
  })
}

// ## Reopening

// Morag is confirmed, and given this notice. Lead B reopens the recovery on Tuesday at 08:00.
fn crew_reopened_with(notice: Hours) -> Crew {
  team = crew()
  Pair { id, morag, .. } = team.selkie
  confirm_boat(team.lead_a, id, morag)
  set_notice(team.pilot_a, id, morag, notice)
  wait_until("01 09:20")
  team.lead_a.send(closing_as(team.lead_a, id, :called_off))
  wait_until("02 08:00")
  team.lead_b.send(reopening(team.lead_b, id))
  team
}

test "a reopening puts a shortened notice back, and logs that under the lead's name" {
  play(() => {
    team = crew_reopened_with(0.5)
    tab = open_sheet(team.pilot_a, team.selkie)
    expect tab.texts(css(".booked .needs")) == ["12 h notice + 10 h travel"]
    expect tab.texts(css(".log .what"))[..2] == [
      "LeadB edited Morag of Petrel, from 0.5 h notice + 10 h travel to 12 h notice + 10 h travel.",
      "LeadB reopened the recovery.",
    ]
    expect headline(tab) == "Morag has to be asked again."
    expect tab.has_text(css(".verdict"), "Their cutoff has passed.")

    log_call(team.pilot_a, team.selkie.id, team.selkie.morag, :yes)
    tab.reload()
    expect headline(tab) == "Petrel would arrive too late."
    expect alongside(tab) == "Alongside by Wed 3 Mar, 06:00 9 h too late"
  })
}

test "a reopening leaves a longer notice as it is, and logs no change to it" {
  play(() => {
    team = crew_reopened_with(13)
    tab = open_sheet(team.pilot_a, team.selkie)
    expect tab.texts(css(".booked .needs")) == ["13 h notice + 10 h travel"]
    expect tab.texts(css(".log .what"))[0] == "LeadB reopened the recovery."
  })
}

// ## Any order of events

type WholeHours = Int where 0 <= it <= 16

type Step =
  | notice(WholeHours)
  | leaving_in(WholeHours)
  | leaving_in_saved_notice
  | travel(WholeHours)
  | port
  | call(Outcome)
  | confirm_again
  | reopen

type Steps = List<Step> where it.size <= 10

// What a pilot does when the confirmed skipper says how soon they'll cast off.
fn record_leaving_in(by: TestClient, recovery_id: Str, id: Str, notice: Hours) {
  edit_skipper(by, recovery_id, id, typed => {
    typed.profile.needs.notice = notice
  }, restarts_notice: true)
}

// An hour passes before each step. The deadline is at half past, so no arrival ties with it.
test "the boat is due when its skipper's latest promise says, and only then is all well" (
  steps: Steps,
) {
  set_time_limit(120s)
  play(() => {
    (lena, deadline) = (lead(), march("02 07:30"))
    Pair { id, morag, .. } = morag_and_sam(lena)
    set_deadline(lena, id, deadline)
    confirm_boat(lena, id, morag)
    var now = march("01 09:00"), casts_off = march("01 21:00")
    var notice = 12, confirmed_with = 12, travel = 10, is_willing = true
    for step in steps {
      wait(1h)
      now += 1h
      match step {
        :notice(hours) => {
          set_notice(lena, id, morag, Hundredths.units(hours * 100))
          if hours != notice { casts_off = now + 1h * hours }
          notice = hours
        }
        :leaving_in(_) | :leaving_in_saved_notice => {
          if step is :leaving_in(hours) { notice = hours }
          record_leaving_in(lena, id, morag, Hundredths.units(notice * 100))
          casts_off = now + 1h * notice
        }
        :travel(hours) => {
          edit_skipper(lena, id, morag, typed => {
            typed.profile.needs.travel = Hundredths.units(hours * 100)
          })

          travel = hours
        }
        :port => edit_skipper(lena, id, morag, typed => { typed.profile.port = "{now}" })
        :call(outcome) => {
          log_call(lena, id, morag, outcome)
          if outcome is :yes and not is_willing { casts_off = now + 1h * notice }
          if outcome is :yes | :maybe | :refused { is_willing = outcome is :yes }
        }
        :reopen => {
          lena.send(closing_as(lena, id, :called_off))
          lena.send(reopening(lena, id))
          if notice < confirmed_with { casts_off = now + 1h * confirmed_with }
          notice = max(notice, confirmed_with)
          is_willing = false
        }
        :confirm_again => if is_willing
            and now + 1h * (max(notice, confirmed_with) + travel) < deadline {
          lena.send(releasing(lena, id, false))
          confirm_boat(lena, id, morag)
          notice = max(notice, confirmed_with)
          confirmed_with = notice
          casts_off = now + 1h * notice
        }
      }

      sheet = lena.send(Server.sheets.one(id))
      (some(booking), some(boat)) = (sheet.booking, sheet.booked()) else panic("no boat")
      due = casts_off + 1h * travel
      expect booking.arrival(boat).round_down(1m) == due
      expect (outlook.of(sheet, now) is :covered(_)) == (is_willing and now <= due < deadline)
    }
  })
}
