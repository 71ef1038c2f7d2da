// The recoveries that have been closed.
import locale
import extra/data_table { DataTable }
import ../../src/closing { Past }

pub view PastTable(past: List<Past>) {
  live columns = [
    data_table.column("glider", "Glider"),
    data_table.column("outcome", "Outcome", filter: true),
    data_table.column("boat", "Boat"),
    data_table.column("closed_at", "Closed", searchable: false),
  ]
  live table = data_table.table(past, row => row.id, @columns, default_sort: "-closed_at")

  <section>
    <h2>"Past recoveries"</h2>
    <DataTable table={@table} label="Past recoveries">
      view cell(row, field) {
        match field {
          "glider" => <a class="row-link" href="/recoveries/{row.id}">{row.glider}</a>
          "closed_at" => "{locale.moment_date(row.closed_at)}"
          else => "{@table.cell_text(row, field)}"
        }
      }
    </DataTable>
  </section>
}
