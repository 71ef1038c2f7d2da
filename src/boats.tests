import tasks
import server/scenarios { TestClient, kill, start, wait }
import ../share/cutoffs { Needs }
import ../share/recovery { Details }
import ./main { play }
import ./team {
  confirm_boat, confirming, lead, log_call, march, observer, pilot, releasing, removing, skipper_on,
  three_skippers,
}
import ./sheets

with scenarios

fn booked(viewer: TestClient, recovery_id: Str) -> Text? {
  viewer.send(Server.sheets.one(recovery_id)).booking?.skipper_id
}

test "a boat can be confirmed at its cutoff, and not a millisecond later" {
  profile = Profile { name: "Morag", boat: "Petrel", needs: Needs { notice: 3, travel: 15 } }
  saved = Recovery { details: Details { glider: "Selkie" }, deadline: march("02 21:00") }
  check_can_confirm(saved, Listing { profile }, march("02 03:00"))
  expect check_can_confirm(saved, Listing { profile }, march("02 03:00") + 1ms) fails _
}

test "a confirmation that was in time on the screen is refused if it arrives after the cutoff" {
  play(() => {
    lena = lead()
    selkie = three_skippers(lena)
    log_call(lena, selkie.id, selkie.ivar, :yes)
    from_old_screen = confirming(lena, selkie.id, selkie.ivar)
    wait(2h)
    expect lena.send(from_old_screen) fails e
      and e.message.starts_with("It's too late to confirm Ivar.")
    expect booked(lena, selkie.id) is none
  })
}

test "of three confirmations at the same time, exactly one succeeds" {
  play(() => {
    simulate(only: [], () => {
      lena = lead()
      selkie = three_skippers(lena)
      ids = [copy selkie.ivar, copy selkie.morag, copy selkie.sam]
      attempts = ids.map(id => confirming(lena, selkie.id, id))
      replies = tasks.map_index(3, i => lena.post_call(attempts[i]))
      expect replies.count(reply => reply.contains("there can be only one")) == 2
      winner = replies.find_where(reply => reply.status() < 300) else panic("none succeeded")
      expect booked(lena, selkie.id) == ids[winner]
    })
  })
}

test "a confirmation is saved once, even if the server crashes or its disk fails" {
  play(() => {
    lena = lead()
    selkie = three_skippers(lena)
    attempt = confirming(lena, selkie.id, selkie.sam)
    same_call = lena.with_header("idempotency-key", "k1")
    _ = simulate(() => same_call.post_call(attempt))
    same_call.send(attempt)
    kill()
    start([])
    expect booked(lena, selkie.id) == selkie.sam
    expect lena.send(Server.logbook.entries(selkie.id)).count(it => it.event is :confirmed(_)) == 1
  })
}

test "a skipper isn't confirmed if they've refused, or if their answer has changed unseen" {
  play(() => {
    lena = lead()
    selkie = three_skippers(lena)
    log_call(lena, selkie.id, selkie.sam, :yes)
    from_old_screen = confirming(lena, selkie.id, selkie.sam)
    log_call(lena, selkie.id, selkie.sam, :refused)
    expect lena.send(from_old_screen) fails e and e.message.starts_with("Sam has refused.")
    log_call(lena, selkie.id, selkie.sam, :maybe)
    expect lena.send(from_old_screen) fails e and e.code == "changed_elsewhere"
    confirm_boat(lena, selkie.id, selkie.sam)
    expect skipper_on(lena, selkie.id, selkie.sam).answer is :yes
  })
}

test "only a lead confirms or releases a boat, and its skipper stays on the sheet" {
  play(() => {
    (lena, other) = (lead(), if each(true, false) { pilot() } else { observer() })
    selkie = three_skippers(lena)
    expect confirm_boat(other, selkie.id, selkie.sam) fails e and e.kind is :forbidden
    confirm_boat(lena, selkie.id, selkie.sam)
    expect other.send(releasing(other, selkie.id, true)) fails e and e.kind is :forbidden

    expect lena.send(removing(lena, selkie.id, selkie.sam)) fails e
      and e.message == "Sam's boat is confirmed. A lead has to release it first."
  })
}

test "a release makes way for another boat, and a late one doesn't undo a newer confirmation" {
  play(() => {
    lena = lead()
    selkie = three_skippers(lena)
    confirm_boat(lena, selkie.id, selkie.sam)
    first_release = releasing(lena, selkie.id, false)
    lena.send(first_release)
    expect lena.send(first_release) fails e and e.message == already_released

    wait(1m)
    confirm_boat(lena, selkie.id, selkie.sam)
    expect lena.send(first_release) fails e and e.code == "changed_elsewhere"
    lena.send(releasing(lena, selkie.id, true))
    expect skipper_on(lena, selkie.id, selkie.sam).answer is :refused

    confirm_boat(lena, selkie.id, selkie.morag)
    expect lena.send(first_release) fails e and e.message == already_released
    expect booked(lena, selkie.id) == selkie.morag
  })
}
