// A release is stopped if the skipper's answer has changed since its form was opened.
import test_tabs { BrowserTab, css }
import server/scenarios { wait }
import ../share/answers { Outcome }
import ./main { play }
import ./sheets
import ./team {
  closing_as, confirm_boat, headline, lead, log_call, morag_and_sam, open_sheet, pilot, reopening,
  skipper_on,
}

with scenarios, test_tabs

fn begin_release(tab: BrowserTab) {
  tab.click("Release Morag")
  tab.type("Why", "Not sure.")
}

fn form_error(tab: BrowserTab) -> Text { tab.texts(css(".form-error")).join("") }

test "a yes that comes while the lead types their reason stops the release, once" {
  play(() => {
    (lena, piet) = (lead(), pilot())
    selkie = morag_and_sam(lena)
    confirm_boat(lena, selkie.id, selkie.morag)
    tab = open_sheet(lena, selkie)
    log_call(piet, selkie.id, selkie.morag, :maybe)
    wait(5s)
    begin_release(tab)
    log_call(piet, selkie.id, selkie.morag, :yes)
    wait(5s)
    tab.click("Release the boat")
    expect skipper_on(lena, selkie.id, selkie.morag).answer is :yes
    expect form_error(tab)
      == "Morag has said yes since you opened this. Petrel is still confirmed. Send this again to release it anyway."
    expect tab.value("Why") == "Not sure." and headline(tab) == "Petrel is confirmed."

    tab.click("Release the boat")
    expect tab.texts(css(".out h3, .out .answer")) == ["Morag", "Refused"]
    expect tab.texts(css(".log .remark")) == ["Not sure."]
  })
}

test "an unanswered call doesn't stop a release, and nor does an answer from before its form" {
  play(() => {
    (lena, piet) = (lead(), pilot())
    selkie = morag_and_sam(lena)
    confirm_boat(lena, selkie.id, selkie.morag)
    tab = open_sheet(lena, selkie)
    if each(false, true) {
      begin_release(tab)
      tab.click("Cancel")
    }

    log_call(piet, selkie.id, selkie.morag, :maybe)
    wait(5s)
    begin_release(tab)
    log_call(piet, selkie.id, selkie.morag, :no_answer)
    wait(5s)
    tab.click("Release the boat")
    expect tab.texts(css(".out h3, .out .answer")) == ["Morag", "Refused"]
  })
}

// ## Any two calls

table words(outcome: Outcome) -> Str {
  :yes   => "Morag has said yes"
  :maybe => "Morag has said maybe"
  else   => "Morag has refused"
}

const outcomes: List<Outcome> = [:no_answer, :maybe, :yes, :refused]

// None is for a skipper who has to be asked again, so that even a yes is news.
test "a release is stopped just if there's a new answer, which it names, and then goes through" {
  set_time_limit(120s)
  play(() => {
    (lena, piet) = (lead(), pilot())
    at_first: Outcome? = each(some(:yes), some(:maybe), some(:refused), none)
    is_on_its_way = each(false, true)
    for pair in 0..outcomes.size.pow(2) {
      selkie = morag_and_sam(lena)
      confirm_boat(lena, selkie.id, selkie.morag)
      if at_first is some(outcome) {
        log_call(piet, selkie.id, selkie.morag, outcome)
      } else {
        lena.send(closing_as(lena, selkie.id, :called_off))
        lena.send(reopening(lena, selkie.id))
      }

      tab = open_sheet(lena, selkie)
      begin_release(tab)
      if is_on_its_way {
        tab.set_network(:late_request(2s))
        tab.click("Release the boat")
      }

      var last_word = at_first, is_news = false
      for outcome in [outcomes[pair / outcomes.size], outcomes[pair % outcomes.size]] {
        log_call(piet, selkie.id, selkie.morag, outcome)
        if outcome is not :no_answer and outcome != last_word {
          last_word = outcome
          is_news = true
        }
      }

      tab.set_network(:ok)
      wait(5s)
      if not is_on_its_way { tab.click("Release the boat") }
      is_stopped = lena.send(Server.sheets.one(selkie.id)).booking is not none
      expect (pair, is_stopped) == (pair, is_news)
      if is_stopped and last_word is some(word) {
        expect form_error(tab).starts_with(words(word)) and tab.value("Why") == "Not sure."
        tab.click("Release the boat")
        expect lena.send(Server.sheets.one(selkie.id)).booking is none
      }

      tab.close()
    }
  })
}

test "each new answer stops a release again, even one that comes as it's being stopped" {
  play(() => {
    (lena, piet) = (lead(), pilot())
    selkie = morag_and_sam(lena)
    confirm_boat(lena, selkie.id, selkie.morag)
    tab = open_sheet(lena, selkie)
    begin_release(tab)
    tab.set_network(each(:ok, :late_request(2s), :late_reply(2s), :lost_reply(1)))
    log_call(piet, selkie.id, selkie.morag, :maybe)
    tab.click("Release the boat")
    wait(each(0s, 1s, 3s))
    log_call(piet, selkie.id, selkie.morag, :yes)
    tab.set_network(:ok)
    wait(30s)

    was_told = form_error(tab).starts_with("Morag has said yes")
    tab.click("Release the boat")
    expect (lena.send(Server.sheets.one(selkie.id)).booking is none) == was_told
  })
}
