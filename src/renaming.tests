// Once a skipper has answered, their row keeps its name and boat.
import test_tabs { css }
import server/scenarios
import ../share/skipper { Name }
import ./logbook
import ./main { play }
import ./skippers { Contact }
import ./team {
  confirm_boat, contact, edit_skipper, lead, list_skipper, log_call, morag_and_sam, open_form,
  open_selkie, open_sheet, pilot, releasing, skipper_on,
}

with scenarios, test_tabs

const morag_has_answered = "An answer is saved for Morag of Petrel, so this row keeps its name and boat. Add a new row for any other skipper or boat."

type Answered = by_yes | by_maybe | by_refusal | by_release(is_refusal: Bool)

test "a skipper who has answered keeps their name and boat, and the rest can be edited" {
  play(() => {
    (lena, piet) = (lead(), pilot())
    selkie = morag_and_sam(lena)
    answered: Answered =
      each(:by_yes, :by_maybe, :by_refusal, :by_release(false), :by_release(true))
    match answered {
      :by_yes => log_call(piet, selkie.id, selkie.morag, :yes)
      :by_maybe => log_call(piet, selkie.id, selkie.morag, :maybe)
      :by_refusal => log_call(piet, selkie.id, selkie.morag, :refused)
      :by_release(is_refusal) => {
        confirm_boat(lena, selkie.id, selkie.morag)
        lena.send(releasing(lena, selkie.id, is_refusal))
      }
    }

    logged = lena.send(Server.logbook.entries(selkie.id))
    for other in [contact("Angus", "Petrel", 12, 10), contact("Morag", "Skua", 12, 10)] {
      expect edit_skipper(piet, selkie.id, selkie.morag, typed => { typed = other }) fails e
        and e.message == morag_has_answered
    }

    expect lena.send(Server.logbook.entries(selkie.id)) == logged

    var tidied = Contact { ..contact("MORAG", "Petrel", 6, 2), phone: "555 0142" }
    tidied.profile.port = "Mallaig"
    edit_skipper(piet, selkie.id, selkie.morag, typed => { typed = copy tidied })
    saved = skipper_on(piet, selkie.id, selkie.morag)
    expect saved.profile == tidied.profile and saved.phone == "555 0142"
  })
}

test "a pilot who types over a yes is told to add a row, but can rename someone who wasn't reached" {
  play(() => {
    (selkie, piet) = (morag_and_sam(lead()), pilot())
    log_call(piet, selkie.id, selkie.morag, :yes)
    log_call(piet, selkie.id, selkie.sam, :no_answer)
    tab = open_sheet(piet, selkie)
    open_form(tab, "Morag")
    tab.type("Skipper", "Angus")
    tab.type("Boat", "Skua")
    tab.click("Save")
    expect tab.texts(css(".form-error")) == [morag_has_answered]
    tab.click("Cancel")

    open_form(tab, "Sam")
    tab.type("Skipper", "Samuel")
    tab.click("Save")
    expect tab.texts(css(".verdict b, .skipper h3")) == ["Morag has said yes.", "Morag", "Samuel"]
  })
}

test "two renames don't shed a refusal that was logged under a typo" {
  play(() => {
    lena = lead()
    id = open_selkie(lena)
    row = list_skipper(lena, id, contact("Morg", "Petrel", 12, 10))
    log_call(lena, id, row, :refused)
    name: Name = each("Morag", "Una")
    expect edit_skipper(lena, id, row, typed => { typed.profile.name = name }) fails e
      and e.message.starts_with("An answer is saved for Morg of Petrel,")
  })
}
