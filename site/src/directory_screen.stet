// The skippers whom the team has listed before.
import extra/data_table { DataTable }
import ../../src/directory
import ./layout { Shell }
import ./phone_link { PhoneLink }
import ./times

view DirectoryScreen() at "/skippers" in Shell {
  live known = await Server.directory.everyone()
  live columns = [
    data_table.column("name", "Skipper"),
    data_table.column("boat", "Boat"),
    data_table.column("port", "Home port", filter: true),
    data_table.column("phone", "Phone", sortable: false),
    data_table.column("notice", "Notice", numeric: true),
    data_table.column("times_listed", "Listed", numeric: true),
    data_table.column("times_confirmed", "Confirmed", numeric: true),
  ]
  live table = data_table.table(@known, row => row.id, @columns, default_sort: "name")

  <title>"Skippers"</title>
  <main class="flow">
    <header>
      <hgroup>
        <h1>"Skippers"</h1>
        <p>"Everyone who's on a call sheet, past or present, as they were last listed."</p>
      </hgroup>
    </header>
    <DataTable
      table={@table}
      label="Skippers"
      empty="Skippers appear here once they're on a call sheet."
    >
      view cell(row, field) {
        match field {
          "phone" => <PhoneLink phone={row.phone}/>
          "notice" => "{times.hours(row.notice)}"
          else => "{@table.cell_text(row, field)}"
        }
      }
    </DataTable>
  </main>
}
