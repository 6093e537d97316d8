// The keeper's record of confirmed weeks.
import locale
import time { Date }
import extra/data_table
import ../../share/money { in_money }
import ../../src/flock
import ../../src/history { WeekSummary }
import ./confirmed_week { PackingList }
import ./laying_chart { LayingChart }
import ./layout { Shell }
import ./page_buttons { PageButtons }

view HistoryScreen() at "/history" in Shell {
  live weeks = await Server.history.summaries()
  live details = await Server.flock.details()

  <title>"History"</title>
  <h1>"History"</h1>
  if @weeks.is_empty() {
    <p class="empty">"Each week that you confirm will be kept here."</p>
  } else {
    <LayingChart weeks={@weeks}/>
    <WeeksTable weeks={@weeks} sign={@details.sign}/>
  }
}

view PastWeekScreen(monday: Date) at "/history/{monday}" in Shell {
  live week = await Server.history.week_of(monday)
  live details = await Server.flock.details()

  <title>"Week of {locale.date(monday)}"</title>
  <PackingList week={@week} sign={@details.sign}/>
}

view WeeksTable(weeks: List<WeekSummary>, sign: Str) {
  live columns = [
    data_table.column("monday", "Week of"),
    data_table.column("asked", "Ordered"),
    data_table.column("dealt", "Dealt"),
    data_table.column("short", "Short"),
    data_table.column("spare", "Spare"),
    data_table.column("charged", "Total"),
  ]
  live table = data_table.table(weeks, week => "{week.monday}", @columns, default_sort: "-monday")

  <data_table.Table table={@table} label="Confirmed weeks">
    view cell(week, field) {
      match field {
        "monday" => <a class="row-link" href="/history/{week.monday}">{locale.date(week.monday)}</a>
        "short" if week.short > 0 => <strong class="danger">"{week.short}"</strong>
        "charged" => "{in_money(week.charged, sign)}"
        else => "{@table.cell_text(week, field)}"
      }
    }
  </data_table.Table>
  <PageButtons table={@table}/>
}
