// How money is counted and written. Every amount is a whole number of cents.

pub type Money = Decimal(2)

pub type Price = Money where 0 <= it <= 999.99, "Enter a price from 0 to 999.99."

pub type Sign = Text where 1 <= it.char_count() <= 3, "Enter 1 to 3 characters."

pub type Amount = Money where 0.01 <= it <= 9_999.99, "Enter an amount from 0.01 to 9,999.99."

pub type EntryNote = Text where it.char_count() <= 100, "Keep it to 100 characters."

pub type EntryKind = payment | write_off | refund | extra_charge

// What an entry of this kind adds to a balance.
pub table EntryKind.effect(self, amount: Money) -> Money {
  :payment or :write_off   | _ => -amount
  :refund or :extra_charge | _ => amount
}

// As in "$1,204.50".
pub fn in_money(amount: Money, sign: Str) -> Text { "{sign}{amount.text().with_commas()}" }

expect in_money(4.5, "$") == "$4.50" and in_money(11_999.88, "kr ") == "kr 11,999.88"
