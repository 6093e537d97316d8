// How eggs are counted.

pub const max_order = 12

pub type Cartons = Int where 0 <= it <= max_order, "Choose from 0 to 12 cartons."

// What a household orders for a single week, in place of its standing order. For none, it skips.
pub type OwnNumber = Int where 1 <= it <= max_order, "Choose from 1 to 12 cartons."

// What a household has chosen for one week. A skipped week orders nothing, but keeps its number.
pub data WeekChoice { own_number: OwnNumber? = none, is_skipped: Bool = false }

// A household that asks for a number wants eggs that week, so that takes back a skip.
pub fn WeekChoice.with_own_number(self, own_number: OwnNumber?) -> WeekChoice {
  claim result.own_number == own_number
  claim result.is_skipped == if own_number is none { @is_skipped } else { false }

  WeekChoice { own_number, is_skipped: @is_skipped and own_number is none }
}

pub type Stock = Int where 0 <= it <= 9_999, "Enter the cartons on hand, from 0 to 9,999."

pub fn in_cartons(count: Int) -> Text { count.with_noun("carton", "cartons") }
