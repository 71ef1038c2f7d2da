// Plays random shifts on the whole server, and compares who is mailed what with a plain model.
// The model takes the standing alerts from share/alerts.stet, which has claims of its own.
import random
import server/scenarios { wait }
import ../share/alerts { Alert }
import ../share/answers { Outcome }
import ../share/cutoffs { Needs }
import ../share/sheet { Sheet }
import ../share/skipper { Report }
import ./duty
import ./inbox { Crew, crew }
import ./main { play }
import ./people
import ./sheets
import ./team {
  closing_as, confirm_boat, edit_skipper, logging, march, releasing, reopening, set_deadline,
  wait_until,
}

with scenarios

const mailable = ["admin", "leada", "leadb", "pilota", "pilotb"]

data Spell { began: Moment, told: Set<Text> = Set() }

data Model {
  on_duty: Set<Text>,
  is_lead_a_demoted: Bool = false,
  spells: Map<Text, Spell> = Map(),
  mail: List<Text> = [],
}

fn Model.is_lead(self, name: Str) -> Bool {
  name is "admin" | "leadb" or (name == "leada" and not @is_lead_a_demoted)
}

fn Model.look_at(edit self, sheet: Sheet, now: Moment) {
  var spells = Map<Text, Spell>()
  for alert in alerts.standing(sheet, now) {
    cutoff = alert.about()?.cutoff(sheet.deadline) else now
    label: Text = if alert is :cutoff_near(_) | :yes_waiting(_) {
      "{alert.headline()} {cutoff}"
    } else if alert is :call_back(listed) {
      "{alert.headline()} {listed.last_call?.report.call_back else now}"
    } else {
      alert.headline()
    }

    var spell = @spells.get(label) else Spell { began: now }
    is_urgent = alert is :yes_waiting(_) and (now >= spell.began + 30m or now >= cutoff - 2h)
    no_lead_is_on = not mailable.any(name => @on_duty.has(name) and @is_lead(name))
    for name in mailable {
      is_for_them = @on_duty.has(name) or (@is_lead(name) and (is_urgent or no_lead_is_on))
      if is_for_them and not spell.told.has(name) {
        spell.told.add(name)
        @mail.push("{name}: {alert.headline()}")
      }
    }

    // Whatever the rules above say, someone who can confirm a boat has been told.
    expect mailable.any(name => spell.told.has(name) and name is "admin" | "leada" | "leadb")
    spells[label] = spell
  }

  @spells = spells
}

fn mail_sent(team: Crew) -> List<Text> {
  (mailable[..] + ["olga"]).flat_map(name => team.mail_to(name).map(mail => {
    what = mail.header("subject").replace("Selkie: ", "")
    "{name}: {what.cut_text(" (").0}"
  }))
}

fn change_something(team: Crew, edit model: Model, edit rng: random.Rng) {
  (admin, id) = (team.admin, team.selkie.id)
  sheet = admin.send(Server.sheets.one(id))
  listed = sheet.skippers[rng.below(2)]
  hour = Clock.now().round_down(1h)
  if sheet.ending is not none { return admin.send(reopening(admin, id)) }
  match rng.below(12) {
    0..=3 => {
      outcome = [Outcome.yes, Outcome.yes, Outcome.maybe, Outcome.refused][rng.below(4)]
      made_at: Moment? = if rng.below(3) == 0 { hour - 1h * rng.below(3) } else { none }
      call_back: Moment? = if rng.below(2) == 0 { (made_at else hour) + 1h } else { none }
      admin.send(logging(admin, id, listed.id, Report { outcome, call_back, made_at }))
    }
    4 | 5 => set_deadline(admin, id, hour + 1h * (1 + rng.below(7)))
    6 | 7 if sheet.booking is not none => admin.send(releasing(admin, id, rng.below(2) == 0))
    6 | 7 if listed.is_in_play(sheet.deadline, Clock.now()) => confirm_boat(admin, id, listed.id)
    8 => admin.send(closing_as(admin, id, :called_off))
    9 => {
      model.is_lead_a_demoted = not model.is_lead_a_demoted
      admin.send(
        Server.people.set_role(team.lead_a_id, if model.is_lead_a_demoted { :pilot } else { :lead })
      )
    }
    else => {
      who = rng.below(5)
      is_on = not model.on_duty.has(mailable[who])
      if is_on {
        model.on_duty.add(mailable[who])
      } else {
        model.on_duty.swap_remove(mailable[who])
      }

      [admin, team.lead_a, team.lead_b, team.pilot_a, team.pilot_b][who].send(
        Server.duty.set(is_on)
      )
    }
  }
}

// Changes come at 5, 25 and 45 minutes past. These hours keep every other event clear of those.
test "over random shifts, each person is mailed just what the model says" {
  set_time_limit(120s)
  play(() => {
    var rng = random.new(each(0..16)), model = Model { on_duty: Set.of(["leada", "pilota"]) }
    team = crew()
    for (id, needs) in [
      (team.selkie.morag, Needs { notice: 2, travel: 1.1 }),
      (team.selkie.sam, Needs { notice: 0, travel: 1.1 }),
    ] {
      edit_skipper(team.admin, team.selkie.id, id, it => { it.profile.needs = needs })
    }

    set_deadline(team.admin, team.selkie.id, march("01 15:00"))
    wait_until("01 09:05")
    for step in 0..30 {
      change_something(team, edit model, edit rng)
      sheet = team.admin.send(Server.sheets.one(team.selkie.id))
      began = march("01 09:05") + 20m * step
      for minute in 0..20 { model.look_at(sheet, began + 1m * minute + 30s) }
      wait(began + 20m - Clock.now(), jumps: 40)
      expect mail_sent(team).sorted() == model.mail.sorted()
    }

    expect model.mail.size >= 10
  })
}
