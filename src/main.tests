// Scenes run the real main on a simulated network, disk and clock.
import test_tabs { css, open_tab }
import server/scenarios { checkpoint, wait }
import ./account { sign_in_by_form }
import ./people { invited }  // so that stet eval has it
import ./team { alongside, headline }

// Starts the server and runs a scene. Put any settings that the server needs here, as in "LIMIT=5".
pub fn play(scene: fn()) {
  settings: [Str] = [
    "ADMIN_EMAIL=admin@example.com",
    "ADMIN_PASSWORD=a-password",
    "SMTP={scenarios.mail_relay_address("smtp")}",
    "MAIL_FROM=app@example.com",
    "SITE_URL=https://app.example",
  ]

  scenarios.run(main, settings: settings, scene)
}

test "README.md's example goes from signing in to a confirmed boat" with scenarios, test_tabs {
  play(() => {
    (tab, since) = (open_tab("/"), checkpoint())
    sign_in_by_form(tab, "admin", "a-password")
    tab.click("Open a recovery")
    tab.type("Glider", "Selkie")
    tab.type("Deadline", "2027-03-02T21:00")
    tab.click("Open recovery")
    expect headline(tab) == "No skippers are listed yet."

    for (name, boat, notice) in [("Sam", "Kestrel", "1"), ("Morag", "Petrel", "6")] {
      tab.click("Add a skipper")
      tab.type("Skipper", name)
      tab.type("Boat", boat)
      tab.type("Hours of notice", notice)
      tab.type("Hours of travel", "4")
      tab.click("Add to the sheet")
    }

    expect tab.texts(css(".skipper h3, .cutoff b"))
      == ["Morag", "Tue 2 Mar, 11:00", "Sam", "Tue 2 Mar, 16:00"]

    for (name, outcome) in [("Morag", "Refused"), ("Sam", "Yes")] {
      tab.click("Log call to {name}")
      tab.click(outcome)
      tab.click("Log the call")
    }

    expect tab.texts(css(".skipper h3, .divider")) == ["Sam", "Out of the running", "Morag"]
    expect headline(tab) == "Sam has said yes."
    wait(1m)
    expect since.outgoing_calls("MAIL admin@example.com").map(it => it.header("subject"))
      == ["Selkie: Sam's yes is waiting for a lead (final option)"]

    tab.click("Confirm Sam")
    tab.click("Confirm this boat")
    expect tab.texts(css(".verdict")) == ["Kestrel is confirmed. Sam has time to reach the glider."]
    expect alongside(tab).starts_with("Alongside by Mon 1 Mar, 14:01")
  })
}
