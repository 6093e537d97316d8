// How the screens word weeks, places, households and balances.
import locale
import time { Date }
import ../../share/calendar
import ../../share/dealing
import ../../share/money { EntryKind, Money, in_money }

// As in "Mar 1 – 7", or "Mar 29 – Apr 4". Where the day comes first, it's "1 Mar – 7 Mar".
pub fn week_name(monday: Date) -> Text {
  sunday = calendar.days_after(monday, 6)
  start = locale.date(monday, :month_and_day)
  end = if sunday.month == monday.month and start.ends_with("{monday.day}") {
    "{sunday.day}"
  } else {
    locale.date(sunday, :month_and_day)
  }

  "{start} – {end}"
}

pub const who_goes_first = "Whoever has missed most goes first, except that anyone left with no eggs twice running goes ahead, longest wait first."

// Gives none until they count toward a place in line.
pub fn weeks_without_eggs(empty_weeks: Int) -> Text? {
  if dealing.head_start(empty_weeks) == 0 { return none }
  "{empty_weeks} weeks without eggs"
}

// The saved numbers count from 0.
pub fn household_number(number: Int) -> Text { "Household {number + 1}" }

// The number comes first, where a name that's written right to left can't reorder it.
pub fn numbered_name(number: Int, name: Str) -> Text { "{household_number(number)} ({name})" }

pub fn balance_in_words(balance: Money, sign: Str) -> Text {
  if balance == 0 { return "Nothing owed" }
  "{in_money(balance.abs(), sign)} {if balance > 0 { "owed" } else { "in credit" }}"
}

pub table kind_name(kind: EntryKind) -> Str {
  :payment      => "Payment"
  :write_off    => "Write-off"
  :refund       => "Refund"
  :extra_charge => "Extra charge"
}

pub fn ordinal(number: Int) -> Text { "{number}{ordinal_ending(number % 100 / 10, number % 10)}" }

table ordinal_ending(tens: Int, ones: Int) -> Str {
  1 | _ => "th"
  _ | 1 => "st"
  _ | 2 => "nd"
  _ | 3 => "rd"
  _ | _ => "th"
}

expect [1, 2, 3, 4, 11, 13, 21, 112].map(ordinal).join(" ")
  == "1st 2nd 3rd 4th 11th 13th 21st 112th"
