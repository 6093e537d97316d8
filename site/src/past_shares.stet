// The table of what one household has had.
import locale
import extra/data_table
import ../../src/overview { PastShare }
import ./page_buttons { PageButtons }

pub view PastShares(shares: List<PastShare>) {
  live columns = [
    data_table.column("monday", "Week of"),
    data_table.column("asked", "Ordered"),
    data_table.column("got", "Got"),
    data_table.column("short", "Missed"),
  ]
  live table =
    data_table.table(shares, share => "{share.monday}", @columns, default_sort: "-monday")

  <h2>"Past weeks"</h2>
  <data_table.Table table={@table} label="Past weeks" cards={false}>
    view cell(share, field) {
      match field {
        "monday" => "{locale.date(share.monday)}"
        "asked" if share.asked == 0 => <span class="muted">"Skipped"</span>
        "short" if share.short > 0 => <strong class="danger">"{share.short}"</strong>
        else => "{@table.cell_text(share, field)}"
      }
    }
  </data_table.Table>
  <PageButtons table={@table}/>
}
