// The list of skippers: the confirmed one, those who can still be asked, by cutoff, and the rest.
import icons { Icon }
import ../../share/sheet { Sheet }
import ./clock
import ./skipper_forms { AddSkipperForm }
import ./skipper_row { SkipperRow }
import ./timeline { Axis }
import ./times

pub view CallSheet(sheet: Sheet, may_work: Bool, may_decide: Bool) {
  live now = sheet.as_of(clock.now)
  live to_call = sheet.to_call(@now)
  live booked = sheet.skippers.filter(skipper => sheet.is_booked(skipper))
  var is_adding = false

  <section class="stack" aria-label="Call sheet">
    <header class="row">
      <h2>"Call sheet"</h2>
      <span class="muted">
        if @booked.is_empty() and sheet.ending is none {
          "{@to_call.size} of {sheet.skippers.size} still in play"
        }
      </span>
      if may_work {
        <button class="end" on.click={@is_adding = true}>
          <Icon name={icons.plus}/>"Add a skipper"
        </button>
      }
    </header>
    if sheet.skippers.is_empty() {
      <p class="empty">
        "List each skipper who might go, with the notice and travel hours they need. The sheet works out who to ring first."
      </p>
    }
    if sheet.ending is none and @booked.size + @to_call.size > 0 and @now < sheet.deadline {
      <Axis deadline={sheet.deadline}/>
    }

    // This is one loop, so that a row whose cutoff passes keeps any form that's open in it.
    <ol class="skippers">
      for i, skipper in @booked + @to_call + sheet.ruled_out(@now) {
        if i == @booked.size + @to_call.size {
          <li class="divider">"Out of the running"</li>
        } else if i == 1 and not @booked.is_empty() {
          <li class="divider">"Backups"</li>
        }
        <SkipperRow sheet={sheet} skipper={skipper} may_work={may_work} may_decide={may_decide}/>
      }
    </ol>
    <small class="muted">"Times are in {times.zone()}."</small>
    if @is_adding {
      <AddSkipperForm sheet={sheet} on.close={@is_adding = false}/>
    }
  </section>
}
