// What is mailed when the server or the mail fails, or people act while it's being sent.
import tasks
import server/scenarios {
  Behavior, PeerResponse, set_peer_behavior, kill, move_clock, power_loss, set_peer, start, wait,
}
import ./duty
import ./inbox { crew, live_through }
import ./main { play }
import ./people
import ./team { log_call, march, set_deadline, wait_until }

with scenarios

const morag_near = "Morag's cutoff is near"

test "after an outage the same people are mailed what still stands, and a restart repeats nothing" {
  play(() => {
    team = crew()
    wait_until("01 20:00")
    kill()
    wait_until("01 22:00")
    start([])
    wait_until("01 22:10")
    power_loss()
    start([])
    live_through(["01 22:11"])
    expect team.mail() == ["01 22:00 {morag_near}: leada pilota"]
    expect team.admin.send(Server.duty.roster()).names == ["LeadA", "PilotA"]
  })
}

test "an alert that ended during an outage isn't mailed, even if it was already queued" {
  play(() => {
    team = crew()
    set_peer("smtp", :down, optional: true)
    live_through([each("01 20:00", "01 21:00")])
    kill()
    set_peer("smtp", :ok)
    wait_until("01 23:30")
    start([])
    live_through(["01 23:31", "02 14:00"])
    expect team.mail() == ["02 14:00 Sam's cutoff is near (final option): leada pilota"]
  })
}

test "a yes's 30 minutes run on through an outage, even if it was never mailed" {
  play(() => {
    team = crew()
    log_call(team.pilot_a, team.selkie.id, team.selkie.morag, :yes)
    kill()
    wait_until("01 09:20")
    start([])
    live_through(["01 09:20", "01 09:30"])
    expect team.mail() == [
      "01 09:20 Morag's yes is waiting for a lead: leada pilota",
      "01 09:30 Morag's yes is waiting for a lead: admin leadb",
    ]
  })
}

test "when mail works again, it goes to those that it's still for" {
  play(() => {
    team = crew()
    wait_until("01 20:00")
    set_peer("smtp", each(PeerResponse.down, PeerResponse.status(421)))
    live_through(["01 21:00"])
    wait_until("01 21:30")
    team.admin.send(Server.people.set_role(team.pilot_a_id, :observer))
    live_through(["01 21:59"])
    set_peer("smtp", :ok)
    wait_until("01 22:02")
    expect team.mail().map(mail => Text(mail[9..])) == ["{morag_near}: leada"]
  })
}

test "a mail that's waiting is dropped if its cutoff moves, and kept for someone who's back on duty" {
  play(() => {
    team = crew()
    set_peer("smtp", :down)
    live_through(["01 21:00"])
    set_deadline(team.lead_a, team.selkie.id, march("02 20:30"))
    wait(10s)
    team.pilot_a.send(Server.duty.set(false))
    wait(each(10s, 2m))
    team.pilot_a.send(Server.duty.set(true))
    set_peer("smtp", :ok)
    wait(5m)
    for name in ["leada", "pilota"] {
      expect team.mail_to(name).map(mail => mail.body.contains("22:30 UTC")) == [true]
    }
  })
}

pub fn answer_mail_to(name: Str, response: PeerResponse) {
  set_peer_behavior("smtp", Behavior { response, path: "{name}@example.com" })
}

test "a bad address is tried again each minute, and holds up nobody else" {
  play(() => {
    team = crew()
    answer_mail_to("leada", :status(each(450, 550)))
    live_through(["01 21:00"])
    wait_until("01 21:05")
    team.pilot_b.send(Server.duty.set(true))
    mended_at = each("01 21:07", "01 21:08")
    wait_until(mended_at)
    answer_mail_to("leada", :ok)
    wait(5m)
    expect team.mail() == [
      "01 21:00 {morag_near}: pilota",
      "01 21:05 {morag_near}: pilotb",
      "{mended_at} {morag_near}: leada",
    ]
  })
}

// It may well have been delivered, so the relay gets the ten minutes that SMTP allows it.
test "a mail that the relay takes and never confirms is sent again, and holds up nobody else" {
  play(() => {
    team = crew()
    set_peer("smtp", :stall)
    live_through(["01 21:00"])
    set_peer("smtp", :ok)
    team.pilot_b.send(Server.duty.set(true))
    live_through(["01 21:10", "01 21:11", "01 21:30"])
    expect team.mail() == [
      "01 21:00 {morag_near}: leada pilota",
      "01 21:01 {morag_near}: pilotb",
      "01 21:11 {morag_near}: leada pilota",
    ]
  })
}

test "alerts go by the server's clock when that's put forward" {
  play(() => {
    team = crew()
    move_clock(12h)
    wait(1m)
    expect team.mail_to("leada").map(mail => mail.header("subject")) == ["Selkie: {morag_near}"]
  })
}

test "whatever fails in mid-send, no mail is lost" {
  set_time_limit(120s)
  play(() => {
    team = crew()
    log_call(team.pilot_a, team.selkie.id, team.selkie.morag, :yes)
    simulate(() => wait(7s))
    wait(15m)
    expect team.mail_to("leada").size >= 1 and team.mail_to("pilota").size >= 1
    expect team.mail_to("pilotb").is_empty() and team.mail_to("olga").is_empty()
  })
}

test "people who go on and off duty together, while a slow mail is being sent, get it once" {
  set_time_limit(120s)
  play(() => {
    team = crew()
    set_peer("smtp", :slow(3s))
    log_call(team.pilot_a, team.selkie.id, team.selkie.morag, :yes)
    simulate(only: [], () => {
      _ = tasks.map([team.lead_a, team.pilot_a, team.pilot_b], person => {
        for is_on in [true, false, true, false, true] {
          person.send(Server.duty.set(is_on))
          wait(2s)
        }
      })
    })

    wait(2m)
    for name in ["leada", "pilota", "pilotb"] { expect team.mail_to(name).size == 1 }
    for name in ["admin", "leadb"] { expect team.mail_to(name).size <= 1 }
  })
}
