// How eggs are counted.

pub const max_order = 12

pub type Cartons = Int where 0 <= it <= max_order, "Choose from 0 to 12 cartons."

// What a household orders for a single week, in place of its standing order. For none, it skips.
pub type OwnNumber = Int where 1 <= it <= max_order, "Choose from 1 to 12 cartons."

pub type Stock = Int where 0 <= it <= 9_999, "Enter the cartons on hand, from 0 to 9,999."

pub fn in_cartons(count: Int) -> Text { count.with_noun("carton", "cartons") }
