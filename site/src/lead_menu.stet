// What a lead can do to the recovery as a whole.
import icons { Icon }
import widgets/menus
import ../../share/sheet { Sheet }
import ./deadline_form { DeadlineForm }
import ./ending { CloseForm }
import ./recovery_forms { DetailsForm }

type Form = deadline | details | close

pub view LeadMenu(sheet: Sheet) {
  var open_form: Form? = none

  <div class="row">
    <button on.click={@open_form = :deadline}>
      <Icon name={icons.battery_warning}/>"Move deadline"
    </button>
    <menus.Menu class="icon" aria-label="More for this recovery">
      view label() { <Icon name={icons.ellipsis}/> }
      <menus.MenuItem on.click={@open_form = :details}>"Edit details"</menus.MenuItem>
      <menus.MenuItem on.click={@open_form = :close}>"Close this recovery"</menus.MenuItem>
    </menus.Menu>
  </div>
  match @open_form {
    some(:deadline) => <DeadlineForm sheet={sheet} on.close={@open_form = none}/>
    some(:details) => <DetailsForm sheet={sheet} on.close={@open_form = none}/>
    some(:close) => <CloseForm sheet={sheet} on.close={@open_form = none}/>
    none => {}
  }
}
