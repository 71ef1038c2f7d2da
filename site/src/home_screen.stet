// The first screen, which lists the recoveries.
import icons { Icon }
import ../../share/outlook
import ../../share/sheet { Sheet }
import ../../src/account
import ../../src/alert_status
import ../../src/closing
import ../../src/duty
import ../../src/sheets
import ./clock
import ./duty_bar { DutyBar }
import ./layout { Shell }
import ./mail_warning { MailWarning }
import ./outlook_panel { OutlookPanel }
import ./past_table { PastTable }
import ./recovery_forms { OpenForm }

view Home() at "/" in Shell {
  live me = await Server.account.me()
  live open_sheets = await Server.sheets.open()
  live past = await Server.closing.past()
  live roster = await Server.duty.roster()
  live mail_health = await Server.alert_status.health()
  var is_opening = false

  <main class="flow">
    <header>
      <h1>"Recoveries"</h1>
      if @me.may_decide {
        <button class="primary" on.click={@is_opening = true}>
          <Icon name={icons.plus}/>
          "Open a recovery"
        </button>
      }
    </header>
    <MailWarning health={@mail_health}/>
    <DutyBar roster={@roster} may_join={@me.may_work_sheet}/>
    if @open_sheets.is_empty() {
      <p class="empty">"No glider needs a boat. When one does, a lead opens its recovery here."</p>
    }
    for sheet in outlook.by_urgency(@open_sheets, clock.now) { <RecoveryCard sheet={sheet}/> }
    if not @past.is_empty() { <PastTable past={@past}/> }
  </main>
  if @is_opening { <OpenForm on.close={@is_opening = false}/> }
}

view RecoveryCard(sheet: Sheet) {
  <article class="recovery">
    <div class="title">
      <h2><a href="/recoveries/{sheet.id}">{sheet.details.glider}</a></h2>
      <span class="muted">{sheet.details.position}</span>
      <span class="go">"Call sheet" <Icon name={icons.arrow_right}/></span>
    </div>
    <OutlookPanel sheet={sheet}/>
  </article>
}
