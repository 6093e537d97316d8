// Mends the notices that an earlier release left waiting, as they're sent. That release differed in
// two ways. It kept a notice when its household was taken off or disabled, and it gave no dates:
//
//     You have 1 carton this week, which is your whole order.
//
//     On the porch
//
//     Next week you're number 2 of 2 in line.
import time { Date }
import ../share/calendar
import ./notice_words { week_of }
import ./notices { Notice }
import ./state { State }

// Returns the notice as it should go, or none if it shouldn't. One of today's comes back as it is.
pub fn mended(db: State, notice: Notice, confirmed_at: Moment) -> Notice? {
  if db.households.get(notice.household_id)?.status != :on_round { return none }
  undated = Undated.read(notice.text) else return notice
  Notice { ..notice, text: undated.with_dates(monday_of(notice, confirmed_at)) }
}

// `news` is all but the last line, and `place` is as in "number 2 of 2 in line".
data Undated { news: Str, place: Str }

// Only the old wording ends this way.
fn Undated.read(text: Str) -> Undated? {
  (news, last_line) = text.cut_last('\n')
  Undated { news, place: try last_line?.strip_prefix("Next week you're ")?.strip_suffix(".") }
}

// The first "this week" is the release's. Any other is in the keeper's own words, which stay.
fn Undated.with_dates(self, monday: Date) -> Text {
  (start, rest) = @news.cut_text("this week")
  next_week = week_of(calendar.days_after(monday, 7))
  "{start}for {week_of(monday)}{rest else ""}\nYou're {@place} for {next_week}."
}

// The subject names the week, but not its year. The keeper's date was within a day of UTC's, which
// leaves two Mondays at most.
fn monday_of(notice: Notice, confirmed_at: Moment) -> Date {
  mondays = [-24h, 24h].map(offset => time.date(confirmed_at + offset).monday())
  mondays.first_where(it => notice.subject.ends_with(week_of(it)))
    else panic("a week is confirmed while it lasts")
}
