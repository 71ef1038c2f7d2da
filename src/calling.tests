import test_tabs { css, in_row }
import server/scenarios { wait }
import ../share/answers { Outcome }
import ./main { play }
import ./team {
  confirm_boat, edit_skipper, lead, log_call, logging, march, observer, pilot, skipper_on,
  three_skippers,
}

with scenarios

test "one shift logs a maybe, and the next is told when to call back" with test_tabs {
  play(() => {
    lena = lead()
    address: Text = "/recoveries/{three_skippers(lena).id}"
    tab = pilot().open_tab(address)
    tab.click("Log call to Morag")
    expect tab.has_text(css(".brief"), "confirm their yes by Tue 2 Mar, 03:00, in 17 h 59 min.")
    tab.click("Maybe")
    tab.type("What they said", "Needs to find crew.")
    tab.type("Call back at (optional)", "2027-03-01T08:00")
    tab.click("Log the call")
    expect tab.texts(css(".field-error")) == ["That time has already passed."]
    tab.type("Call back at (optional)", "2027-03-01T16:30")
    tab.click("Log the call")
    expect tab.texts(css(".call-back")) == ["Call back Mon 1 Mar, 16:30"]
    tab.close()

    wait(8h)
    next_shift = lena.open_tab(address)
    expect next_shift.texts(in_row("Morag", css(".answer"))) == ["Maybe"]
    expect next_shift.texts(css(".last-call")) == ["Piet, 8 h ago: Maybe. Needs to find crew."]
    expect next_shift.texts(css(".call-back")) == ["Call back now: due 30 min ago"]
    expect next_shift.texts(css(".log .what"))[0]
      == "Piet called Morag of Petrel, who said maybe. Call back Mon 1 Mar, 16:30."
  })
}

test "a call back that's after the cutoff is flagged" with test_tabs {
  play(() => {
    lena = lead()
    selkie = three_skippers(lena)
    report = Report { outcome: :maybe, call_back: march("01 11:01") }
    lena.send(logging(lena, selkie.id, selkie.ivar, report))
    tab = lena.open_tab("/recoveries/{selkie.id}")
    expect tab.texts(css(".call-back")) == ["Call back Mon 1 Mar, 11:01 is after their cutoff"]
  })
}

test "the confirmed skipper is called back only if that was promised since" with test_tabs {
  play(() => {
    lena = lead()
    selkie = three_skippers(lena)
    report = Report { outcome: :maybe, call_back: march("01 12:00") }
    lena.send(logging(lena, selkie.id, selkie.ivar, report))
    confirm_boat(lena, selkie.id, selkie.ivar)
    tab = lena.open_tab("/recoveries/{selkie.id}")
    expect tab.count(css(".call-back")) == 0

    wait(1m)
    lena.send(logging(lena, selkie.id, selkie.ivar, report))
    tab.reload()
    expect tab.texts(css(".call-back")) == ["Call back Mon 1 Mar, 12:00 is after their cutoff"]
  })
}

test "a call that runs past the cutoff keeps what was typed, and is still logged" with test_tabs {
  play(() => {
    lena = lead()
    selkie = three_skippers(lena)
    wait(1h + 59m)
    tab = lena.open_tab("/recoveries/{selkie.id}")
    tab.click("Log call to Ivar")
    tab.type("What they said", "Can sail tonight.")
    wait(2m)
    expect tab.has_text(css(".brief"), "Their cutoff passed")
    tab.click("Yes")
    tab.click("Log the call")
    expect tab.texts(css(".out .last-call")) == ["Lena, just now: Yes. Can sail tonight."]
  })
}

test "a refusal rules a skipper out, until they themselves say otherwise" with test_tabs {
  play(() => {
    (lena, piet) = (lead(), pilot())
    selkie = three_skippers(lena)
    for outcome in [Outcome.refused, :no_answer] {
      log_call(piet, selkie.id, selkie.morag, outcome)
    }

    tab = lena.open_tab("/recoveries/{selkie.id}")
    expect tab.texts(css(".skipper h3, .divider")) == ["Ivar", "Sam", "Out of the running", "Morag"]
    expect tab.texts(css(".answer")) == ["Not called", "Not called", "Refused"]

    log_call(piet, selkie.id, selkie.morag, :yes)
    log_call(piet, selkie.id, selkie.sam, :left_message)
    tab.reload()
    expect tab.texts(css(".skipper h3, .divider")) == ["Ivar", "Morag", "Sam"]
    expect tab.texts(css(".answer")) == ["Not called", "Said yes", "Not reached"]
  })
}

test "a call is logged once, whatever the network does" with test_tabs {
  play(() => {
    lena = lead()
    selkie = three_skippers(lena)
    tab = lena.open_tab("/recoveries/{selkie.id}")
    tab.click("Log call to Sam")
    tab.click("No answer")
    tab.set_network(each(:lost_request(1), :lost_reply(1), :repeat(5s)))
    tab.click("Log the call")
    wait(45s)
    entries = lena.send(Server.logbook.entries(selkie.id))
    expect entries.count(entry => entry.event is :called(_, _)) == 1
  })
}

test "a call isn't saved against another skipper who has been typed over the row" with test_tabs {
  play(() => {
    lena = lead()
    selkie = three_skippers(lena)
    tab = pilot().open_tab("/recoveries/{selkie.id}")
    tab.click("Log call to Morag")
    tab.click("Yes")
    tab.type("What they said", "Can sail tonight.")
    edit_skipper(lena, selkie.id, selkie.morag, typed => {
      typed.profile.name = "Angus"
      typed.profile.boat = "Tern"
    })

    wait(5s)
    tab.click("Log the call")
    expect skipper_on(lena, selkie.id, selkie.morag).answer is :not_called
    expect tab.value("What they said") == "Can sail tonight."

    // It may only have been a correction, so the pilot can look and press again.
    expect tab.texts(css("dialog h2")) == ["Call to Angus of Tern"]
    tab.click("Log the call")
    expect skipper_on(lena, selkie.id, selkie.morag).answer is :yes
  })
}

test "an observer can't log a call, and nobody can log one on the wrong sheet" {
  play(() => {
    lena = lead()
    (selkie, other) = (three_skippers(lena), three_skippers(lena))
    expect log_call(observer(), selkie.id, selkie.sam, :refused) fails e and e.kind is :forbidden
    sam = Seen.of(Callee { name: "Sam", boat: "Kestrel" })
    misplaced = Server.calling.log(other.id, selkie.sam, sam, Report { outcome: :refused })
    expect lena.send(misplaced) fails e and e.kind is :not_found
    expect skipper_on(lena, selkie.id, selkie.sam).answer is :not_called
  })
}
