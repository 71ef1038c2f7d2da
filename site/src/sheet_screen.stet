// One recovery, with its call sheet and its log.
import icons { Icon }
import ../../share/sheet { Sheet }
import ../../src/account
import ../../src/logbook
import ../../src/sheets
import ./call_sheet { CallSheet }
import ./layout { Shell }
import ./lead_menu { LeadMenu }
import ./log_panel { Handover, Log }
import ./outlook_panel { OutlookPanel }

view SheetScreen(id: Text) at "/recoveries/{id}" in Shell {
  live sheet = await Server.sheets.one(id)
  live entries = await Server.logbook.entries(id)
  live me = await Server.account.me()

  <title>"{@sheet.details.glider}: call sheet"</title>
  <main class="flow">
    <header>
      <Heading sheet={@sheet}/>
      if @me.may_decide { <LeadMenu sheet={@sheet}/> }
    </header>
    <OutlookPanel sheet={@sheet}/>
    <div class="desk">
      <CallSheet sheet={@sheet} me={@me}/>
      <aside class="stack">
        <Handover recovery_id={id} entries={@entries} may_write={@me.may_work_sheet}/>
        <Log entries={@entries}/>
      </aside>
    </div>
  </main>
}

view Heading(sheet: Sheet) {
  <hgroup>
    <h1>{sheet.details.glider}</h1>
    if not sheet.details.position.is_blank() {
      <p class="position"><Icon name={icons.map_pin}/> {sheet.details.position}</p>
    }
    if not sheet.details.situation.is_blank() { <p class="typed">{sheet.details.situation}</p> }
  </hgroup>
}
