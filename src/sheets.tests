// What the call sheet shows, compared with times that were worked out by hand.
import calls { Edit }
import test_tabs { BrowserTab, css, in_row }
import server/scenarios { wait }
import ../share/answers { Outcome }
import ./main { play }
import ./team {
  confirm_boat, contact, lead, list_skipper, log_call, march, observer, open_selkie, pilot,
  three_skippers,
}
import ./skippers
import ./logbook

with scenarios, test_tabs

test "a pilot lists a skipper, corrects their hours, and takes them off" {
  play(() => {
    tab = pilot().open_tab("/recoveries/{open_selkie(lead())}")
    expect tab.is_visible("0 of 0 still in play")
    tab.click("Add a skipper")
    tab.type("Skipper", "Morag")
    tab.type("Boat", "Petrel")
    tab.type("Phone", "+44 7700 900123")
    tab.type("Hours of notice", "-6")
    tab.type("Hours of travel", "2.25")
    tab.click("Add to the sheet")
    expect tab.texts(css(".field-error")) == ["Enter from 0 to 720 hours, such as 1.5."]
    tab.type("Hours of notice", "6")
    expect tab.is_visible("Their cutoff is Tue 2 Mar, 12:45, in 27 h 44 min.")
    tab.click("Add to the sheet")
    expect tab.texts(css(".cutoff b")) == ["Tue 2 Mar, 12:45"]
    expect tab.attribute(css(".phone"), "href") == "tel:+447700900123"

    tab.click("More for Morag")
    tab.click("Edit details or hours")
    tab.type("Hours of notice", "24")
    tab.click("Save")
    expect tab.texts(css(".cutoff b")) == ["Mon 1 Mar, 18:45"]

    tab.click("More for Morag")
    tab.click("Take off the sheet")
    tab.click("Remove")
    expect tab.is_visible("0 of 0 still in play")
    expect tab.texts(css(".log .what"))[..3] == [
      "Piet took Morag of Petrel off the sheet.",
      "Piet edited Morag of Petrel, from 6 h notice + 2.25 h travel to 24 h notice + 2.25 h travel.",
      "Piet listed Morag of Petrel, who needs 6 h notice + 2.25 h travel.",
    ]
  })
}

test "skippers are in order of cutoff, and one drops out as the clock passes theirs" {
  play(() => {
    lena = lead()
    tab = lena.open_tab("/recoveries/{three_skippers(lena).id}")
    expect tab.texts(css(".skipper h3")) == ["Ivar", "Morag", "Sam"]
    expect tab.texts(css(".cutoff")) == [
      "Cutoff Mon 1 Mar, 11:00 in 1 h 59 min",
      "Cutoff Tue 2 Mar, 03:00 in 17 h 59 min",
      "Cutoff Tue 2 Mar, 12:00 in 26 h 59 min",
    ]
    expect tab.is_visible("3 of 3 still in play") and tab.count(css(".divider")) == 0

    wait(2h + 10m)
    expect tab.texts(css(".skipper h3, .divider")) == ["Morag", "Sam", "Out of the running", "Ivar"]
    expect tab.texts(in_row("Ivar", css(".cutoff")))
      == ["Cutoff passed Mon 1 Mar, 11:00 10 min ago"]
    expect tab.is_visible("2 of 3 still in play")
  })
}

test "an observer's sheet has no numbers and no buttons" {
  play(() => {
    lena = lead()
    address: Text = "/recoveries/{three_skippers(lena).id}"
    (watching, leading) = (observer().open_tab(address), lena.open_tab(address))
    expect watching.count(css(".skipper")) == 3 and watching.count(css("main button")) == 0
    expect not watching.received_text().contains("900123")
    expect leading.received_text().contains("900123")
  })
}

// ## The outlook

fn verdict(tab: BrowserTab) -> Text {
  tab.reload()
  tab.texts(css(".verdict")).join("")
}

test "the final option is the last skipper who hasn't refused, until none is left" {
  play(() => {
    lena = lead()
    selkie = three_skippers(lena)
    tab = lena.open_tab("/recoveries/{selkie.id}")
    expect verdict(tab) == "No boat yet. 3 skippers in play, 3 not called."
    expect tab.texts(css(".next, .final")) == [
      "Next cutoff in 1 h 59 min Mon 1 Mar, 11:00 Ivar, Havsula",
      "Final option disappears in 26 h 59 min Tue 2 Mar, 12:00 Sam, Kestrel",
    ]

    log_call(lena, selkie.id, selkie.sam, :refused)
    log_call(lena, selkie.id, selkie.ivar, :maybe)
    expect verdict(tab) == "No boat yet. 2 skippers in play, 1 not called."
    expect tab.texts(css(".final dd")) == ["in 17 h 59 min", "Tue 2 Mar, 03:00", "Morag, Petrel"]

    log_call(lena, selkie.id, selkie.morag, :yes)
    expect verdict(tab) == "Morag has said yes. A lead has to confirm it by Tue 2 Mar, 03:00."
    tab.close()
    wait(18h)
    later = lena.open_tab("/recoveries/{selkie.id}")
    expect verdict(later).starts_with("No options are left.")
    expect later.texts(css(".final dd")) == ["None"]
  })
}

test "the sheet stops saying that all is well if the confirmed skipper wavers or slows" {
  play(() => {
    (lena, piet) = (lead(), pilot())
    selkie = three_skippers(lena)
    wait(1h)
    confirm_boat(lena, selkie.id, selkie.sam)
    tab = piet.open_tab("/recoveries/{selkie.id}")
    expect verdict(tab).starts_with("Kestrel is confirmed.")
    expect tab.texts(css(".arrival dd"))[1..] == ["Mon 1 Mar, 19:00", "Confirmed by Lena"]
    expect tab.texts(css(".final dd"))[1..] == ["Tue 2 Mar, 03:00", "Morag, Petrel"]

    log_call(piet, selkie.id, selkie.sam, each(:maybe, :refused))
    expect verdict(tab).starts_with("Sam has gone back on their yes.")
    log_call(piet, selkie.id, selkie.sam, :yes)
    expect verdict(tab).starts_with("Kestrel is confirmed.")

    slower = Edit.of(contact("Sam", "Kestrel", 4.5, 4.5), contact("Sam", "Kestrel", 4.5, 32))
    _ = piet.send(Server.skippers.update(selkie.id, selkie.sam, slower))
    expect verdict(tab).starts_with("Kestrel would arrive too late.")
    expect tab.texts(css(".booked .cutoff"))
      == ["Alongside by Tue 2 Mar, 22:30 1 h 30 min too late"]
  })
}

test "a confirmed skipper's notice starts again if they pull out and come back, and only then" {
  play(() => {
    lena = lead()
    selkie = three_skippers(lena)
    confirm_boat(lena, selkie.id, selkie.ivar)
    wait(3h)
    log_call(lena, selkie.id, selkie.ivar, :yes)
    tab = lena.open_tab("/recoveries/{selkie.id}")
    expect verdict(tab).starts_with("Havsula is confirmed.")

    for outcome in [Outcome.refused, :yes] { log_call(lena, selkie.id, selkie.ivar, outcome) }
    expect verdict(tab).starts_with("Havsula would arrive too late.")
    expect tab.texts(css(".booked .cutoff b, .arrival dd:nth-of-type(2)"))
      == ["Tue 2 Mar, 22:00", "Tue 2 Mar, 22:00"]
  })
}

test "the first screen has recoveries in trouble, then by next cutoff, then those with a boat" {
  play(() => {
    lena = lead()
    tab = lena.open_tab("/")
    expect tab.has_text(css(".empty"), "No glider needs a boat.")
    covered = three_skippers(lena)
    confirm_boat(lena, covered.id, covered.sam)
    _ = list_skipper(lena, open_selkie(lena, march("01 20:00")), contact("Una", "Tern", 1, 1))
    _ = three_skippers(lena)
    _ = open_selkie(lena, march("09 12:00"))
    tab.reload()
    expect tab.texts(css(".verdict")) == [
      "No skippers are listed yet. Add anyone who might be able to go.",
      "No boat yet. 3 skippers in play, 3 not called.",
      "No boat yet. 1 skipper in play, 1 not called.",
      "Kestrel is confirmed. Sam has time to reach the glider.",
    ]
  })
}

// ## The bars

// Returns how many hours of the 36 that are left each match's width stands for.
fn hours_drawn(tab: BrowserTab, target: Str) -> List<Text> {
  whole = tab.bounding_box(css(".axis")).width
  tab.bounding_boxes(target).map(part => (36.0 * part.width / whole).to_fixed(1))
}

test "each bar is drawn to scale, and the axis's times are where they belong" {
  set_time_limit(120s)
  play(() => {
    lena = lead()
    selkie = three_skippers(lena)
    tab = lena.open_tab("/recoveries/{selkie.id}")
    expect hours_drawn(tab, css(".bar .asking")) == ["2.0", "18.0", "27.0"]
    expect hours_drawn(tab, css(".bar .notice")) == ["32.0", "3.0", "4.5"]
    expect hours_drawn(tab, css(".bar .travel")) == ["2.0", "15.0", "4.5"]

    // The last tick is at noon on Tuesday, which is Sam's cutoff.
    expect tab.texts(css(".tick")) == ["18:00", "Tue 2", "06:00", "12:00"]
    (tick, notice) =
      (tab.bounding_boxes(css(".tick"))[3], tab.bounding_boxes(css(".bar .notice"))[2])
    expect (tick.x + tick.width / 2.0 - notice.x).abs() < 1.0

    confirm_boat(lena, selkie.id, selkie.morag)
    tab.reload()
    expect hours_drawn(tab, css(".booked .notice, .booked .travel")) == ["3.0", "15.0"]
    expect tab.bounding_box(css(".booked .notice")).x - tab.bounding_box(css(".axis")).x < 1.0
  })
}

test "the longest names and notes fit on a phone" {
  set_time_limit(120s)
  play(() => {
    (lena, long) = (lead(), "W".repeat(60))
    id = three_skippers(lena).id
    log_call(lena, id, list_skipper(lena, id, contact(long, long, 0.25, 0.25)), :yes)
    lena.send(Server.logbook.hand_over(id, "W".repeat(2_000)))
    tab = lena.open_tab("/")
    tab.resize(360, 740)
    expect not tab.overflows_horizontally(css("html"))
    tab.click("Selkie")
    expect not tab.overflows_horizontally(css("html, .outlook, .skipper"))
  })
}

test "random clicks and typing don't break the sheet" {
  set_time_limit(120s)
  play(() => {
    lena = lead()
    lena.open_tab("/recoveries/{three_skippers(lena).id}").run_random_steps(60)
  })
}
