// The tables of a pay statement.
import locale
import extra/data_table
import extra/data_table { DataTable }
import ../../share/earnings { by_shearer, earnings_of, PayLine }
import ./marks { dollars, Pay, Sheep }

pub view ShearersTable(lines: List<PayLine>) {
  live columns = [
    data_table.column("name", "Shearer"),
    data_table.column("earned.days", "Days"),
    data_table.column("earned.shorn.sheep", "Sheep"),
    data_table.column("earned.pay.dollars", "Pay", cell_class: "card-top"),
  ]

  live table = data_table.table(
    by_shearer(lines),
    row => row.id,
    @columns,
    default_sort: "name",
    is_paged: false,
  )

  <section class="by-shearer">
    <h2>"By shearer"</h2>
    <data_table.Table table={@table} label="Pay by shearer">
      view cell(row, field) {
        match field {
          "earned.shorn.sheep" => <Sheep sum={row.earned.shorn}/>
          "earned.pay.dollars" => <Pay amount={row.earned.pay}/>
          else => "{@table.cell_text(row, field)}"
        }
      }
    </data_table.Table>
  </section>
}

pub view CountsTable(lines: List<PayLine>, shows_shearer: Bool) {
  live columns = [
    data_table.column("farm", "Farm", filter: true),
    data_table.column("date", "Date"),
    data_table.column("shearer", "Shearer", filter: shows_shearer, hidden: not shows_shearer),
    data_table.column("mob", "Mob"),
    data_table.column("shorn.sheep", "Sheep"),
    data_table.column("rate", "Rate"),
    data_table.column("pay", "Pay", numeric: true, cell_class: "card-top", has_data: false),
  ]

  live table = data_table.table(lines, line => line.id, @columns, default_sort: "date")

  <section class="by-count">
    <h2>"Every count"</h2>
    <DataTable table={@table} label="Pay for each count">
      view cell(line, field) {
        match field {
          "farm" => <a class="row-link" href="/days/{line.day_id}">{line.farm}</a>
          "date" => "{locale.date(line.date)}"
          "shorn.sheep" => <Sheep sum={line.shorn}/>
          "rate" => "{dollars(line.rate)}"
          "pay" => <Pay amount={earnings_of([copy line]).pay}/>
          else => "{@table.cell_text(line, field)}"
        }
      }
    </DataTable>
  </section>
}
