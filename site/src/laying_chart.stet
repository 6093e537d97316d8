// A bar for each of the latest weeks, which shows how the hens kept up with the orders.
import locale
import ../../src/history { WeekSummary }

const most_bars = 12

pub view LayingChart(weeks: List<WeekSummary>) {
  live tallest = latest(weeks).map(week => week.asked + week.spare).max() else 0

  <div class="card stack">
    <div class="row">
      <h2>"How the hens kept up"</h2>
      <ul class="legend end">
        <li><i class="bar-dealt"></i>"Dealt"</li>
        <li><i class="bar-short"></i>"Short"</li>
        <li><i class="bar-spare"></i>"Spare"</li>
      </ul>
    </div>
    <div class="chart" role="img" aria-label="Cartons in the latest weeks, as in the table below">
      for week in latest(weeks) key week.monday {
        <div>
          <div class="bar">
            <Segment count={week.spare} out_of={@tallest} class="bar-spare"/>
            <Segment count={week.short} out_of={@tallest} class="bar-short"/>
            <Segment count={week.dealt} out_of={@tallest} class="bar-dealt"/>
          </div>
          <small>{locale.date(week.monday, :month_and_day)}</small>
        </div>
      }
    </div>
  </div>
}

fn latest(weeks: [WeekSummary]) -> [WeekSummary] { weeks[max(0, weeks.size - most_bars)..] }

view Segment(count: Int, out_of: Int, ...span) {
  if count > 0 and out_of > 0 {
    percent = F64(count) * 100.0 / F64(out_of)
    // A thinner segment has no room for its number.
    <span style.height="{percent}%" ...>
      if percent >= 8.0 { "{count}" }
    </span>
  }
}
