// The first screen, which lists the recoveries.
import icons { Icon }
import ../../src/account
import ../../src/sheets
import ./layout { Shell }
import ./recovery_forms { OpenForm }

view Home() at "/" in Shell {
  live me = await Server.account.me()
  live all_sheets = await Server.sheets.all()
  var is_opening = false

  <main class="flow">
    <header>
      <h1>"Recoveries"</h1>
      if @me.may_decide {
        <button class="primary" on.click={@is_opening = true}>
          <Icon name={icons.plus}/>
          "Open a recovery"
        </button>
      }
    </header>
    <ul class="list">
      for sheet in @all_sheets {
        <li><a href="/recoveries/{sheet.id}">{sheet.details.glider}</a></li>
      }
    </ul>
  </main>
  if @is_opening { <OpenForm on.close={@is_opening = false}/> }
}
