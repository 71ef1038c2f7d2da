// The list of skippers: the confirmed one, those who can still be asked, by cutoff, and the rest.
import icons { Icon }
import ../../share/sheet { Sheet }
import ../../src/account { Me }
import ./clock
import ./skipper_forms { AddSkipperForm }
import ./skipper_row { SkipperRow }

pub view CallSheet(sheet: Sheet, me: Me) {
  live to_call = sheet.to_call(clock.now)
  live booked = sheet.skippers.filter(skipper => sheet.is_booked(skipper))
  var is_adding = false

  <section class="stack" aria-label="Call sheet">
    <header class="row">
      <h2>"Call sheet"</h2>
      <span class="muted">
        if @booked.is_empty() { "{@to_call.size} of {sheet.skippers.size} still in play" }
      </span>
      if me.may_work_sheet {
        <button class="end" on.click={@is_adding = true}>
          <Icon name={icons.plus}/>"Add a skipper"
        </button>
      }
    </header>
    if sheet.skippers.is_empty() {
      <p class="empty">
        "List each skipper who might go, with the notice and travel hours they need. The sheet works out who to ring first."
      </p>
    }

    // This is one loop, so that a row whose cutoff passes keeps any form that's open in it.
    <ol class="skippers">
      for i, skipper in @booked + @to_call + sheet.ruled_out(clock.now) {
        if i == @booked.size + @to_call.size {
          <li class="divider">"Out of the running"</li>
        } else if i == 1 and not @booked.is_empty() {
          <li class="divider">"Backups"</li>
        }
        <SkipperRow sheet={sheet} skipper={skipper} me={me}/>
      }
    </ol>
    if @is_adding {
      <AddSkipperForm sheet={sheet} on.close={@is_adding = false}/>
    }
  </section>
}
