// The buttons in a skipper's row.
import calls
import icons { Icon }
import widgets/dialog
import widgets/menus
import ../../share/sheet { Sheet }
import ../../share/skipper { Skipper }
import ../../src/skippers { Listed }
import ./boat_buttons { ConfirmButton, ReleaseButton }
import ./call_form { CallForm }
import ./skipper_forms { EditSkipperForm }

pub view Actions(sheet: Sheet, skipper: Skipper, may_decide: Bool) {
  var is_calling = false

  <div class="row end">
    <button
      class="small"
      aria-label="Log call to {skipper.profile.name}"
      on.click={@is_calling = true}
    >
      <Icon name={icons.phone}/>
      "Log call"
    </button>
    if may_decide {
      <ConfirmButton sheet={sheet} skipper={skipper}/>
      if sheet.is_booked(skipper) and sheet.booking is some(booking) {
        <ReleaseButton sheet={sheet} skipper={skipper} booking={booking}/>
      }
    }
    <RowMenu sheet={sheet} skipper={skipper}/>
  </div>
  if @is_calling {
    <CallForm sheet={sheet} skipper={skipper} on.close={@is_calling = false}/>
  }
}

view RowMenu(sheet: Sheet, skipper: Skipper) {
  live name = skipper.profile.name
  live decision = calls.deciding_on(Listed { profile: skipper.profile, answer: skipper.answer })
  var is_editing = false

  action remove() {
    skip if running

    detail = "What they've said stays in the log."
    if await dialog.confirm(
      "Take {@name} off the sheet?",
      detail: detail,
      accept: "Remove",
      is_destructive: true,
    ) {
      await Server.skippers.remove(sheet.id, skipper.id, @decision.seen)
    }
  }

  <menus.Menu class="ghost icon small" aria-label="More for {@name}">
    view label() { <Icon name={icons.ellipsis}/> }
    <menus.MenuItem on.click={@is_editing = true}>"Edit details or hours"</menus.MenuItem>
    if not sheet.is_booked(skipper) and skipper.answer is not :refused {
      <menus.MenuItem on.click={remove()}>"Take off the sheet"</menus.MenuItem>
    }
  </menus.Menu>
  if @is_editing {
    <EditSkipperForm sheet={sheet} skipper={skipper} on.close={@is_editing = false}/>
  }
}
