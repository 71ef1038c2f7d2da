// A scene's tabs share the server's clock, so this uses a fake server whose clock is different.
import test_server { NetworkMode, TestRequest, TestResponse, text_response }
import test_tabs { BrowserTab, css, open_blank_tab, open_tab, wait }

// The device starts at 09:00. This server has no recoveries, and signs everyone in as a lead.
type FakeServer { ahead: Duration }

const me = `{"name": "Lena", "role": "lead", "may_work_sheet": true, "may_decide": true, "may_give_roles": false}`

fn reply(body: Str) -> TestResponse {
  TestResponse { ..text_response(200, body), headers: [("content-type", "application/json")] }
}

FakeServer is Server {
  fn handle(edit self, request: TestRequest) -> TestResponse? {
    if request.path.contains("server_time/read") { return reply("\"{Clock.now() + @ahead}\"") }
    if request.path.contains("account/me") { return reply(me) }
    if request.path.contains("duty/roster") { return reply(`{"names": [], "includes_me": false}`) }
    if request.path.contains("alert_status/health") {
      return reply(`{"is_set_up": true, "unsent": []}`)
    }

    reply("[]")
  }
}

test "time left is counted by the server's clock, if the device's is two hours slow"
    with test_tabs, Server = FakeServer { ahead: 2h + 30s } {
  tab = open_tab("/")
  tab.click("Open a recovery")
  tab.type("Deadline", "2027-03-01T15:00")
  expect tab.has_text(css(".hint"), "That's in 3 h 59 min.")
  wait(31s)
  expect tab.has_text(css(".hint"), "That's in 3 h 58 min.")
}

// `set_network` delays just one request, so this keeps setting it.
fn wait_on_slow_link(tab: BrowserTab, delay: NetworkMode, seconds: Int) {
  for _ in 0..seconds {
    tab.set_network(delay, only: "server_time/read", optional: true)
    wait(1s)
  }
}

test "it's counted by the server's clock over a slow satellite link too"
    with test_tabs, Server = FakeServer { ahead: 2h + 30s } {
  tab = open_blank_tab()
  tab.set_network(:late_reply(6s), only: "server_time/read")
  tab.visit("/")
  wait_on_slow_link(tab, :late_reply(6s), 120)
  tab.click("Open a recovery")
  tab.type("Deadline", "2027-03-01T15:00")
  expect tab.has_text(css(".hint"), "That's in 3 h 57 min.")
}

// The half minute keeps a reply's delay from carrying the time over into another minute.
test "however wrong the device's clock and slow the link, the time left is right to the minute"
    with test_tabs {
  hours_ahead = each(-3, 0, 2)
  delay = each(1s, 6s, 15s)
  link: NetworkMode = if each(false, true) { :late_request(delay) } else { :late_reply(delay) }
  with Server = FakeServer { ahead: 1h * hours_ahead + 35s } {
    tab = open_blank_tab()
    tab.set_network(link, only: "server_time/read")
    tab.visit("/")
    wait_on_slow_link(tab, link, 120)
    tab.click("Open a recovery")
    tab.type("Deadline", "2027-03-01T15:00")
    expect tab.has_text(css(".hint"), "That's in {5 - hours_ahead} h 57 min.")
  }
}
