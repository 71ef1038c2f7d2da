import test_tabs { css, role }
import server/scenarios
import ./main { play }
import ./skippers { Contact }
import ./team {
  confirm_boat, contact, edit_skipper, lead, list_skipper, morag_and_sam, observer, open_selkie,
  pilot, releasing, three_skippers,
}

with scenarios, test_tabs

test "the directory has each skipper once, as they were last listed" {
  play(() => {
    lena = lead()
    (older_sheet, selkie) = (open_selkie(lena), three_skippers(lena))
    confirm_boat(lena, selkie.id, selkie.sam)
    _ = list_skipper(lena, older_sheet, Contact {
      ..contact("Sam", "KESTREL", 10, 1),
      phone: "555",
    })

    tab = pilot().open_tab("/")
    tab.click("Skippers")
    expect tab.texts(css("tbody tr")) == [
      "Ivar Havsula Oban +44 7700 900123 32 h 1 0",
      "Morag Petrel Oban +44 7700 900123 3 h 1 0",
      "Sam KESTREL Oban 555 10 h 2 1",
    ]

    watching = observer().open_tab("/")
    expect not watching.is_visible("Skippers")
    watching.visit("/skippers")
    expect watching.has_text(css("h1"), "only a pilot or a lead can do that")
  })
}

test "a skipper who's listed again with other accents and capitals is in the directory once" {
  play(() => {
    lena = lead()
    selkie = morag_and_sam(lena)
    confirm_boat(lena, selkie.id, selkie.morag)
    _ = list_skipper(lena, open_selkie(lena), contact("Mórag", "PETREL", 6, 2))
    expect lena.open_tab("/skippers").texts(css("tbody tr"))
      == ["Mórag PETREL Oban +44 7700 900123 6 h 2 1", "Sam Kestrel Oban +44 7700 900123 1 h 1 0"]
  })
}

test "picking a known skipper fills in all but their travel" {
  play(() => {
    lena = lead()
    _ = three_skippers(lena)
    tab = lena.open_tab("/recoveries/{open_selkie(lena)}")
    tab.click("Add a skipper")
    tab.type("Find a known skipper", "petr")
    expect tab.texts(role(:option)) == ["Morag, Petrel Oban"]
    tab.press("enter")
    expect tab.value("Phone") == "+44 7700 900123" and tab.value("Hours of travel") == ""
    tab.type("Hours of travel", "1")
    tab.click("Add to the sheet")
    expect tab.texts(css(".skipper h3, .cutoff b")) == ["Morag", "Tue 2 Mar, 17:00"]

    tab.click("Add a skipper")
    tab.type("Find a known skipper", "oban")
    expect tab.texts(role(:option)) == ["Sam, Kestrel Oban", "Ivar, Havsula Oban"]
  })
}

test "a confirmed skipper who casts off early isn't offered next time as needing no notice" {
  play(() => {
    lena = lead()
    selkie = three_skippers(lena)
    confirm_boat(lena, selkie.id, selkie.ivar)
    edit_skipper(lena, selkie.id, selkie.ivar, typed => { typed.profile.needs.notice = 0 })

    tab = lena.open_tab("/recoveries/{open_selkie(lena)}")
    tab.click("Add a skipper")
    tab.type("Find a known skipper", "ivar")
    tab.press("enter")
    tab.type("Hours of travel", "2")
    tab.click("Add to the sheet")
    expect tab.texts(css(".needs, .cutoff b")) == ["Mon 1 Mar, 11:00", "32 h notice + 2 h travel"]
  })
}

type Step = set_notice(Hours) | confirm_or_release

const steps: List<Step> = [:set_notice(0), :set_notice(12), :set_notice(24), :confirm_or_release]

// Each order of four steps has a skipper of its own, since a scene for each would be slow.
test "the directory never has less notice than a skipper last gave while they weren't confirmed" {
  set_time_limit(120s)
  play(() => {
    lena = lead()
    for order in 0..steps.size.pow(4) {
      id = open_selkie(lena)
      row = list_skipper(lena, id, contact("Skipper {order}", "Petrel", 12, 2))
      var needed: Hours = 12
      var given: List<Hours> = [12]
      var is_confirmed = false, was_ever_confirmed = false
      for place in 0..4 {
        match steps[order / steps.size.pow(place) % steps.size] {
          :set_notice(hours) => {
            edit_skipper(lena, id, row, typed => { typed.profile.needs.notice = hours })
            given.push(hours)
            if not is_confirmed { needed = hours }
          }
          :confirm_or_release => {
            if is_confirmed {
              lena.send(releasing(lena, id, false))
            } else {
              confirm_boat(lena, id, row)
            }

            is_confirmed = not is_confirmed
            was_ever_confirmed = true
          }
        }
      }

      offered = lena.send(Server.directory.everyone())[order].notice
      expect offered >= needed and given.has(offered)
      expect was_ever_confirmed or offered == needed
    }
  })
}
