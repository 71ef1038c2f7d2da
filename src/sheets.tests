// What the call sheet shows, compared with times that were worked out by hand.
import test_tabs { css, in_row }
import server/scenarios { wait }
import ./main { play }
import ./team { lead, observer, open_selkie, pilot, three_skippers }

with scenarios, test_tabs

test "a pilot lists a skipper, corrects their hours, and takes them off" {
  play(() => {
    tab = pilot().open_tab("/recoveries/{open_selkie(lead())}")
    expect tab.is_visible("0 of 0 still in play")
    tab.click("Add a skipper")
    tab.type("Skipper", "Morag")
    tab.type("Boat", "Petrel")
    tab.type("Phone", "+44 7700 900123")
    tab.type("Hours of notice", "-6")
    tab.type("Hours of travel", "2.25")
    tab.click("Add to the sheet")
    expect tab.texts(css(".field-error")) == ["Enter from 0 to 720 hours, such as 1.5."]
    tab.type("Hours of notice", "6")
    expect tab.is_visible("Their cutoff is Tue 2 Mar, 12:45, in 27 h 44 min.")
    tab.click("Add to the sheet")
    expect tab.texts(css(".cutoff b")) == ["Tue 2 Mar, 12:45"]
    expect tab.attribute(css(".phone"), "href") == "tel:+447700900123"

    tab.click("More for Morag")
    tab.click("Edit details or hours")
    tab.type("Hours of notice", "24")
    tab.click("Save")
    expect tab.texts(css(".cutoff b")) == ["Mon 1 Mar, 18:45"]

    tab.click("More for Morag")
    tab.click("Take off the sheet")
    tab.click("Remove")
    expect tab.is_visible("0 of 0 still in play")
    expect tab.texts(css(".log .what"))[..3] == [
      "Piet took Morag of Petrel off the sheet.",
      "Piet edited Morag of Petrel, from 6 h notice + 2.25 h travel to 24 h notice + 2.25 h travel.",
      "Piet listed Morag of Petrel, who needs 6 h notice + 2.25 h travel.",
    ]
  })
}

test "skippers are in order of cutoff, and one drops out as the clock passes theirs" {
  play(() => {
    lena = lead()
    tab = lena.open_tab("/recoveries/{three_skippers(lena).id}")
    expect tab.texts(css(".skipper h3")) == ["Ivar", "Morag", "Sam"]
    expect tab.texts(css(".cutoff")) == [
      "Cutoff Mon 1 Mar, 11:00 in 1 h 59 min",
      "Cutoff Tue 2 Mar, 03:00 in 17 h 59 min",
      "Cutoff Tue 2 Mar, 12:00 in 26 h 59 min",
    ]
    expect tab.is_visible("3 of 3 still in play") and tab.count(css(".divider")) == 0

    wait(2h + 10m)
    expect tab.texts(css(".skipper h3, .divider")) == ["Morag", "Sam", "Out of the running", "Ivar"]
    expect tab.texts(in_row("Ivar", css(".cutoff")))
      == ["Cutoff passed Mon 1 Mar, 11:00 10 min ago"]
    expect tab.is_visible("2 of 3 still in play")
  })
}

test "an observer's sheet has no numbers and no buttons" {
  play(() => {
    lena = lead()
    address: Text = "/recoveries/{three_skippers(lena).id}"
    (watching, leading) = (observer().open_tab(address), lena.open_tab(address))
    expect watching.count(css(".skipper")) == 3 and watching.count(css("main button")) == 0
    expect not watching.received_text().contains("900123")
    expect leading.received_text().contains("900123")
  })
}
