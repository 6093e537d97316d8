// How the screens word weeks and places.
import locale
import time { Date }
import ../../share/calendar

// As in "Mar 1 – 7", or "Mar 29 – Apr 4".
pub fn week_name(monday: Date) -> Text {
  sunday = calendar.days_after(monday, 6)
  end = if sunday.month == monday.month {
    "{sunday.day}"
  } else {
    locale.date(sunday, :month_and_day)
  }

  "{locale.date(monday, :month_and_day)} – {end}"
}
