// Which changes stop a confirmation that a lead makes from a sheet they've had open.
import test_tabs { css }
import server/scenarios { wait }
import ../share/answers { Answer, Outcome }
import ./main { play }
import ./sheets
import ./team {
  edit_skipper, headline, lead, log_call, march, morag_and_sam, open_sheet, pilot, set_deadline,
  skipper_on, wait_until,
}

with scenarios, test_tabs

test "a yes doesn't stop the lead's first confirmation, before the dialog opens or after" {
  play(() => {
    (lena, piet) = (lead(), pilot())
    selkie = morag_and_sam(lena)
    tab = open_sheet(lena, selkie)
    is_asking_first = each(false, true)
    if is_asking_first { tab.click("Confirm Morag") }
    log_call(piet, selkie.id, selkie.morag, :yes)
    wait(5m)
    if not is_asking_first {
      tab.click("Confirm Morag")
      expect tab.has_text(css("dialog"), "They've said yes.")
    }

    tab.click("Confirm this boat")
    expect headline(tab) == "Petrel is confirmed."
  })
}

test "a maybe stops it, and so does a yes that comes with longer travel" {
  play(() => {
    (lena, piet) = (lead(), pilot())
    selkie = morag_and_sam(lena)
    tab = open_sheet(lena, selkie)
    is_yes = each(false, true)
    log_call(piet, selkie.id, selkie.morag, if is_yes { :yes } else { :maybe })
    if is_yes {
      edit_skipper(piet, selkie.id, selkie.morag, typed => { typed.profile.needs.travel = 11 })
    }

    wait(5m)
    for boats_confirmed in [0, 1] {
      tab.click("Confirm Morag")
      tab.click("Confirm this boat")
      expect tab.count(css(".booked")) == boats_confirmed
    }
  })
}

test "a yes doesn't get a confirmation past the cutoff" {
  play(() => {
    (lena, piet) = (lead(), pilot())
    selkie = morag_and_sam(lena)
    wait_until("01 22:58")
    tab = open_sheet(lena, selkie)
    tab.click("Confirm Morag")
    log_call(piet, selkie.id, selkie.morag, :yes)
    wait_until("01 23:01")
    tab.click("Confirm this boat")
    expect tab.has_text(css("body"), "It's too late to confirm Morag.")
    expect tab.count(css(".booked")) == 0
  })
}

// ## Any two changes

type Change = call(Outcome) | new_port | new_deadline
type Timing = before_asking | while_asking | on_its_way

const changes: List<Change> = [
  :call(:yes), :call(:maybe), :call(:no_answer), :new_port, :new_deadline,
]

test "a confirmation is stopped, once, by any change but an answer that's now yes" {
  set_time_limit(120s)
  play(() => {
    (lena, piet) = (lead(), pilot())
    at_first: Outcome? = each(none, some(:maybe), some(:yes))
    timing: Timing = each(:before_asking, :while_asking, :on_its_way)
    for pair in 0..changes.size.pow(2) {
      selkie = morag_and_sam(lena)
      if at_first is some(outcome) { log_call(piet, selkie.id, selkie.morag, outcome) }
      seen = skipper_on(lena, selkie.id, selkie.morag).answer
      tab = open_sheet(lena, selkie)
      if timing is not :before_asking { tab.click("Confirm Morag") }
      if timing is :on_its_way {
        tab.set_network(:late_request(2s))
        tab.click("Confirm this boat")
      }

      made = [changes[pair / changes.size], changes[pair % changes.size]]
      var has_wavered = false
      for change in made {
        match change {
          :call(outcome) => log_call(piet, selkie.id, selkie.morag, outcome)
          :new_port =>
            edit_skipper(piet, selkie.id, selkie.morag, typed => { typed.profile.port = "Mallaig" })
          :new_deadline => set_deadline(lena, selkie.id, march("02 22:00"))
        }

        // An answer that changes and changes back only counts if the page has shown it.
        if timing is :on_its_way { continue }
        wait(5s)
        if skipper_on(lena, selkie.id, selkie.morag).answer != seen { has_wavered = true }
      }

      answer = skipper_on(lena, selkie.id, selkie.morag).answer
      tab.set_network(:ok)
      wait(5s)
      if timing is :before_asking { tab.click("Confirm Morag") }
      if timing is not :on_its_way { tab.click("Confirm this boat") }
      is_saved = lena.send(Server.sheets.one(selkie.id)).booking is not none
      is_same_answer = answer == seen and not has_wavered
      should_save = made.all(it => it is :call(_)) and (answer is :yes or is_same_answer)
      expect (made, is_saved) == (made, should_save)
      if not is_saved {
        tab.click("Confirm Morag")
        tab.click("Confirm this boat")
        expect (made, tab.count(css(".booked"))) == (made, 1)
      }

      tab.close()
    }
  })
}
