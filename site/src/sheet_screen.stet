// One recovery, with its call sheet and its log.
import icons { Icon }
import ../../share/sheet { Sheet }
import ../../src/account
import ../../src/alert_status
import ../../src/duty
import ../../src/logbook
import ../../src/sheets
import ./alerts_panel { AlertsPanel }
import ./call_sheet { CallSheet }
import ./duty_bar { DutyBar }
import ./ending { EndingPanel }
import ./layout { Shell }
import ./lead_menu { LeadMenu }
import ./log_panel { Handover, Log }
import ./mail_warning { MailWarning }
import ./outlook_panel { OutlookPanel }

view SheetScreen(id: Text) at "/recoveries/{id}" in Shell {
  live sheet = await Server.sheets.one(id)
  live entries = await Server.logbook.entries(id)
  live me = await Server.account.me()
  live roster = await Server.duty.roster()
  live mailed = await Server.alert_status.on_sheet(id)
  live mail_health = await Server.alert_status.health()
  live is_open = @sheet.ending is none
  live may_work = @is_open and @me.may_work_sheet
  live may_decide = @is_open and @me.may_decide

  <title>"{@sheet.details.glider}: call sheet"</title>
  <main class="flow">
    <header>
      <Heading sheet={@sheet}/>
      if @may_decide { <LeadMenu sheet={@sheet}/> }
    </header>
    if @sheet.ending is some(ending) {
      <EndingPanel recovery_id={id} ending={ending} may_reopen={@me.may_decide}/>
    } else {
      <OutlookPanel sheet={@sheet}/>
      <MailWarning health={@mail_health}/>
      <DutyBar roster={@roster} may_join={@may_work}/>
    }
    <div class="desk">
      <CallSheet sheet={@sheet} may_work={@may_work} may_decide={@may_decide}/>
      <aside class="stack">
        <AlertsPanel sheet={@sheet} mailed={@mailed}/>
        <Handover recovery_id={id} entries={@entries} may_write={@may_work}/>
        <Log entries={@entries}/>
      </aside>
    </div>
  </main>
}

view Heading(sheet: Sheet) {
  <hgroup>
    <h1>{sheet.details.glider}</h1>
    if not sheet.details.position.is_blank() {
      <p class="position"><Icon name={icons.map_pin}/> {sheet.details.position}</p>
    }
    if not sheet.details.situation.is_blank() { <p class="typed">{sheet.details.situation}</p> }
  </hgroup>
}
