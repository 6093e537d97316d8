// A week runs from Monday to Sunday, and is known by its Monday.
import time { Date }

pub const weeks_to_plan = 12

pub fn days_after(day: Date, count: Int) -> Date {
  day.plus_days(count) else panic("the calendar ends with the year 9999")
}

// The weeks that a household can skip or give their own numbers, when `first` is the next to be
// dealt.
pub fn weeks_from(first: Date) -> List<Date> {
  List.filled_by(weeks_to_plan, index => days_after(first, 7 * index))
}
