// A release is stopped if the skipper's answer has changed since its form was opened.
import test_tabs { BrowserTab, css }
import server/scenarios { wait }
import ./main { play }
import ./team {
  confirm_boat, headline, lead, log_call, morag_and_sam, open_sheet, pilot, skipper_on,
}

with scenarios, test_tabs

fn begin_release(tab: BrowserTab) {
  tab.click("Release Morag")
  tab.type("Why", "Not sure.")
}

fn form_error(tab: BrowserTab) -> Text { tab.texts(css(".form-error")).join("") }

test "a yes that comes while the lead types their reason stops the release, once" {
  play(() => {
    (lena, piet) = (lead(), pilot())
    selkie = morag_and_sam(lena)
    confirm_boat(lena, selkie.id, selkie.morag)
    tab = open_sheet(lena, selkie)
    log_call(piet, selkie.id, selkie.morag, :maybe)
    wait(5s)
    begin_release(tab)
    log_call(piet, selkie.id, selkie.morag, :yes)
    wait(5s)
    tab.click("Release the boat")
    expect skipper_on(lena, selkie.id, selkie.morag).answer is :yes
    expect form_error(tab)
      == "Morag has said yes since you opened this. Petrel is still confirmed. Send this again to release it anyway."
    expect tab.value("Why") == "Not sure." and headline(tab) == "Petrel is confirmed."

    tab.click("Release the boat")
    expect tab.texts(css(".out h3, .out .answer")) == ["Morag", "Refused"]
    expect tab.texts(css(".log .remark")) == ["Not sure."]
  })
}

test "an unanswered call doesn't stop a release, and nor does an answer from before its form" {
  play(() => {
    (lena, piet) = (lead(), pilot())
    selkie = morag_and_sam(lena)
    confirm_boat(lena, selkie.id, selkie.morag)
    tab = open_sheet(lena, selkie)
    if each(false, true) {
      begin_release(tab)
      tab.click("Cancel")
    }

    log_call(piet, selkie.id, selkie.morag, :maybe)
    wait(5s)
    begin_release(tab)
    log_call(piet, selkie.id, selkie.morag, :no_answer)
    wait(5s)
    tab.click("Release the boat")
    expect tab.texts(css(".out h3, .out .answer")) == ["Morag", "Refused"]
  })
}
