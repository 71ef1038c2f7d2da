import calls { Edit }
import server/access_test { Customer }
import server/request_search
import server/scenarios { TestClient, anonymous }
import server/two_worlds
import ./account { signed_in }
import ./main { play }
import ./people { invited }
import ./skippers { Contact }
import ./team {
  closing_as, reopening, confirm_boat, contact, lead, march, set_deadline, observer, open_selkie,
  log_call, releasing, removing, three_skippers,
}

// This fails if a role can use an export that's above it, or if someone who has left can use any.
// It finds each export by itself. The team shares its recoveries, so nothing is kept between users.
test "each export keeps out those who may not use it" with scenarios {
  set_time_limit(120s)
  access_test.run(play, set_up_users, [:shared("/*")])
}

// The next two play a scene twice, changing only a secret, and fail if any export then sends an
// outsider something different.
test "only a lead can tell what a member's email address is" with scenarios {
  set_time_limit(5m)
  two_worlds.run(play, worlds => {
    (admin, (bo, _)) = (signed_in("admin"), invited("bo"))
    _ = worlds.secretly_either(
      owner: admin,
      outsiders: [bo, anonymous()],
      () => admin.post_call(Server.people.invite("Ann", "ann@example.com", :pilot)),
      () => admin.post_call(Server.people.invite("Ann", "amy@example.com", :pilot)),
    )
  })
}

test "an observer can't tell what a skipper's phone number is" with scenarios {
  set_time_limit(5m)
  two_worlds.run(play, worlds => {
    (lena, olga, morag) = (lead(), observer(), contact("Morag", "Petrel", 6, 2))
    id = open_selkie(lena)
    _ = worlds.secretly_either(
      owner: lena,
      outsiders: [olga, anonymous()],
      () => lena.post_call(Server.skippers.add(id, Contact { ..morag, phone: "07700 900111" })),
      () => lena.post_call(Server.skippers.add(id, Contact { ..morag, phone: "07700 900222" })),
    )
  })
}

// Each role's list says what it may use, so an export that's added later is refused it too.
const for_anyone = "/_calls/account/join /_calls/account/sign_in /_calls/reset/* /_calls/sign_out"

const for_observers = """
  /_calls/account/* /_calls/reset/* /_calls/session /_calls/sign_out /_calls/server_time/*
  /_calls/sheets/* /_calls/logbook/entries /_calls/closing/past /_calls/duty/roster
  /_calls/alert_status/*
  """

const for_pilots = """
  /_calls/skippers/* /_calls/calling/* /_calls/directory/* /_calls/logbook/* /_calls/duty/set
  """

const only_for_admins = """
  /_calls/people/* except /_calls/people/list /_calls/people/invite /_calls/people/withdraw
  /_calls/people/set_disabled
  """

// This is called for each of two users, on one server.
fn set_up_users(name: Str) -> Customer {
  (admin, signed_out) = (signed_in("admin"), invited("old-{name}").0)
  expect signed_out.post("/_calls/sign_out", "").status() == 204
  (its_lead, its_pilot, its_observer) = (
    invited("lead-{name}", :lead).0,
    invited("pilot-{name}", :pilot).0,
    invited("observer-{name}", :observer).0,
  )

  (leaver, leaver_id) = invited("left-{name}", :lead)
  admin.send(Server.people.set_disabled(leaver_id, true))
  make_decisions(its_lead)
  Customer {
    people: [copy its_pilot, copy its_observer],
    staff: [admin, copy its_lead],
    staff_only: [
      "/_calls/people/*", "/_calls/recoveries/*", "/_calls/boats/*", "/_calls/closing/close",
      "/_calls/closing/reopen",
    ],
    refused: [
      (signed_out, "/_calls/* except /_calls/session {for_anyone}"),
      (leaver, "/_calls/* except /_calls/session {for_anyone}"),
      (its_observer, "/_calls/* except {for_observers}"),
      (its_pilot, "/_calls/* except {for_observers} {for_pilots}"),
      (its_lead, only_for_admins),
    ],
  }
}

// The test can't make up these calls, since each has to agree with what's saved.
fn make_decisions(by: TestClient) {
  selkie = three_skippers(by)
  set_deadline(by, selkie.id, march("03 09:00"))
  slower = Edit.of(contact("Morag", "Petrel", 3, 15), contact("Morag", "Petrel", 4, 15))
  _ = by.send(Server.skippers.update(selkie.id, selkie.morag, slower))
  log_call(by, selkie.id, selkie.sam, :yes)
  by.send(removing(by, selkie.id, selkie.ivar))
  confirm_boat(by, selkie.id, selkie.sam)
  by.send(releasing(by, selkie.id, false))
  by.send(closing_as(by, selkie.id, :called_off))
  by.send(reopening(by, selkie.id))
  by.send(closing_as(by, open_selkie(by), :recovered))
}

// Each search takes about ten seconds, so this keeps to four seeds.
test "no generated request panics or gets a 500" with scenarios {
  set_time_limit(120s)
  request_search.run(play, each(1, 2, 3, 4), set_up_users)
}
