import test_tabs { css }
import server/scenarios { wait }
import ./logbook
import ./main { play }
import ./team {
  closing_as, confirm_boat, confirming, contact, lead, list_skipper, log_call, march, pilot,
  removing, reopening, set_deadline, three_skippers,
}

with scenarios

test "a closed recovery moves to the past ones, and can be reopened" with test_tabs {
  play(() => {
    lena = lead()
    (earlier, selkie) = (three_skippers(lena), three_skippers(lena))
    lena.send(closing_as(lena, earlier.id, :called_off))
    confirm_boat(lena, selkie.id, selkie.sam)
    wait(24h)
    tab = lena.open_tab("/recoveries/{selkie.id}")
    tab.click("More for this recovery")
    tab.click("Close this recovery")
    tab.click("Recovered")
    tab.click("Close recovery")
    expect tab.texts(css(".ending h2")) == ["Recovered"]
    expect tab.texts(css("main button")) == ["Reopen"]

    tab.click("Recoveries")
    expect tab.count(css(".recovery")) == 0
    expect tab.texts(css("tbody tr"))
      == ["Selkie Recovered Kestrel Mar 2, 2027", "Selkie Called off Mar 1, 2027"]

    // Ivar's cutoff has passed by now, but hadn't when this one was closed.
    tab.visit("/recoveries/{earlier.id}")
    expect tab.texts(css(".skipper h3, .divider")) == ["Ivar", "Morag", "Sam"]
    tab.click("Reopen")
    expect tab.texts(css(".skipper h3, .divider")) == ["Sam", "Out of the running", "Morag", "Ivar"]
  })
}

fn is_refused_as_closed(change: fn() fails calls.CallError) -> Bool {
  change() catch e {
    return e.message.starts_with("This recovery has been closed.")
  }

  false
}

test "nothing on a closed recovery can be changed" {
  play(() => {
    lena = lead()
    selkie = three_skippers(lena)
    id = selkie.id
    lena.send(closing_as(lena, id, :lost))
    expect is_refused_as_closed(() => lena.send(confirming(lena, id, selkie.sam)))
    expect is_refused_as_closed(() => lena.send(removing(lena, id, selkie.sam)))
    expect is_refused_as_closed(() => log_call(lena, id, selkie.sam, :yes))
    expect is_refused_as_closed(() => { _ = list_skipper(lena, id, contact("Una", "Tern", 1, 1)) })
    expect is_refused_as_closed(() => set_deadline(lena, id, march("04 12:00")))
    expect is_refused_as_closed(() => lena.send(Server.logbook.hand_over(id, "Hello")))
    expect is_refused_as_closed(() => lena.send(closing_as(lena, id, :recovered)))
  })
}

test "only a lead closes or reopens, and a late Close doesn't undo a Reopen" {
  play(() => {
    (lena, piet) = (lead(), pilot())
    id = three_skippers(lena).id
    first_close = closing_as(lena, id, :called_off)
    expect piet.send(first_close) fails e and e.kind is :forbidden
    wait(1m)
    lena.send(first_close)
    expect piet.send(reopening(piet, id)) fails e and e.kind is :forbidden
    lena.send(reopening(lena, id))
    expect lena.send(first_close) fails e and e.code == "changed_elsewhere"
  })
}
