// The journal so far, newest first.
import fields
import extra/data_table { DataTable, Query }
import ../clock
import ../desk/desk
import ../journal { Kind }

data Row { number: Int, time: Text, bay: Text, kind: Kind, text: Text }
Row is fields.Fields

pub view Logbook() {
  var query = Query { page_size: 10 }

  live entries = desk.week.entries_so_far()
  live rows = List
    .filled_by(@entries.size, number => {
      entry = @entries[number]
      Row {
        number,
        time: clock.stamp(entry.minute),
        bay: entry.place(),
        kind: entry.kind,
        text: entry.text,
      }
    })
    .reversed()
  live kinds = Kind.all.map(kind => data_table.FilterOption { value: kind.name, label: kind.label })
  live columns = [
    data_table.column("time", "Time", sortable: false, width: 110),
    data_table.column("bay", "Bay", sortable: false, filter: true, width: 120),
    data_table.column("kind", "Kind", sortable: false, filter: true, options: @kinds, width: 110),
    data_table.column("text", "What happened", sortable: false),
  ]
  live table =
    data_table.table(@rows, row => "{row.number}", @columns, @query, on.query: @query = value)

  <section class="panel full-width journal">
    <h2>"Journal"</h2>
    <DataTable table={@table} label="Journal" empty="Nothing has happened yet.">
      view cell(row, field) {
        match field {
          "kind" => <span class="badge {tone(row.kind)}">{row.kind.label}</span>
          "text" => <span class="entry">{row.text}</span>
          else => "{@table.cell_text(row, field)}"
        }
      }
    </DataTable>
  </section>
}

table tone(kind: Kind) -> Literal {
  :choice   => ""
  :alert    => "danger"
  :clear    => "success"
  :hardware => "warning"
  :grower   => "hue-1"
}
