// What prices and balances have to be, in terms of the saved rows alone. Claims use these, and they
// never run.
import server/private_rows { Private }
import ../share/dealing { Share }
import ../share/money { Price }
import ./confirmation_spec { Confirmation, got, is_dealt }
import ./line_spec { saved_share }
import ./state { Entry, State }
import ./sum_lemmas { one_more_row_counts, own_rows_are_enough }

pub spec fn price_of(db: State, id: Str) -> Price? {
  own = db.own_prices.row(id) else return db.flock.price
  own.read(private_rows.read_as(id))
}

// This is in cents. It goes through every share and entry that was ever saved.
pub spec fn balance_of(db: State, id: Str) -> Int {
  db.shares.entries().sum(row => charge_to(id, row.1))
    + db.ledger.entries().sum(row => effect_on(id, row))
}

pub spec fn charge_to(id: Str, stored: Private<Share>) -> Int {
  share = stored.read(private_rows.read_as(id)) else return 0
  share.got * share.request.price.units
}

pub spec fn effect_on(id: Str, row: ((Text, Int), Private<Entry>)) -> Int {
  entry = row.1.read(private_rows.read_as(id)) else return 0
  if row.0.0 != id or entry.is_void { return 0 }
  match entry.kind {
    :extra_charge | :refund => entry.amount.units
    :payment | :write_off => -entry.amount.units
  }
}

pub spec fn saved_entry(db: State, id: Str, number: Int) -> Entry? {
  (try db.ledger.row((id, number))).read(private_rows.read_as(id))
}

pub proof fn a_new_entry_counts_once(before: State, after: State, id: Str, number: Int, who: Str) {
  require before.ledger.row((id, number)) is none, saved_entry(after, id, number) is not none
  require after.ledger.differs_only_at(before.ledger, (id, number))
  require identical(after.shares, before.shares)
  claim after.ledger.row((id, number)) is some(stored)
    and balance_of(after, who) == balance_of(before, who) + effect_on(who, ((id, number), stored))

  rows = after.ledger.entries()
  at = rows.find_where(row => row.0 == (id, number)) else return
  one_more_row_counts(before.ledger.entries(), rows, at, row => effect_on(who, row))
}

// `round.confirm` claims `is_dealt` of each week that it saves. Whoever isn't in its line gets 0.
pub proof fn a_week_charges_for_what_it_deals(week: Confirmation, id: Str, price: Price) {
  require is_dealt(week), identical(week.after.ledger, week.before.ledger)
  require price_of(week.before, id) == price
  claim balance_of(week.after, id) == balance_of(week.before, id) + got(week, id) * price.units

  if week.shares.find_where(share => share.request.id == id) is some(place) {
    prove saved_share(week.after, (week.monday, place + 1), id) == week.shares[place]
  }

  (old_rows, rows) = (week.before.shares.entries(), week.after.shares.entries())
  if rows.find_where(row => row.0.0 == week.monday and row.1.owner == id) is some(at) {
    prove charge_to(id, rows[at].1) == got(week, id) * price.units
    one_more_row_counts(old_rows, rows, at, row => charge_to(id, row.1))
  } else {
    own_rows_are_enough(old_rows, rows, row => charge_to(id, row.1))
  }
}
