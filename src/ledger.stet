// What a keeper does about a household's money.
import calls { Edit }
import server/backend { Now, Staff, User }
import server/private_rows { Private }
import ../share/money { Amount, EntryKind, EntryNote, Money, Price }
import ./access
import ./money_spec { a_new_entry_counts_once, balance_of, price_of, saved_entry }
import ./roles { Role }
import ./state { Entry, State }

// With none, the household pays the flock's price.
pub data OwnPrice { price: Price? }

export mutation set_own_price(
  keeper: Staff,
  edit db: State,
  id: Text,
  change: Edit<OwnPrice>,
) -> OwnPrice {
  claim if succeeds {
    price_of(db, id) == (result.price else db.flock.price)
      and db.own_prices.differs_only_at(old db.own_prices, id)
  }

  user = User.of_staff(keeper)
  _ = access.household(db, user, id)
  edited = change.over(OwnPrice { price: access.own_price(db, user, id) })
  if edited.price is some(price) {
    db.own_prices.put(id, Private(id, price))
  } else {
    db.own_prices.remove(id)
  }

  edited
}

pub data NewEntry { kind: EntryKind = :payment, amount: Amount, note: EntryNote = "" }

export mutation record(keeper: Staff, edit db: State, now: Now, id: Text, entry: NewEntry) {
  claim if keeper.role >= Role.staff.rank() {
    succeeds == ((old db).households.row(id) is not none)
  }

  claim if succeeds {
    balance_of(db, id)
      == balance_of(old db, id)
        + if entry.kind is :payment | :write_off { -entry.amount.units } else { entry.amount.units }
  }

  claim every other: Text {
    other == id or balance_of(db, other) == balance_of(old db, other)
  }

  _ = access.household(db, User.of_staff(keeper), id)
  add_entry(edit db, now, id, entry.kind, entry.amount, entry.note)
}

// Records a payment of the balance that the keeper was shown, however large that is.
export mutation pay_off(keeper: Staff, edit db: State, now: Now, id: Text, shown: Money) {
  claim if keeper.role >= Role.staff.rank() {
    succeeds == (shown > 0 and shown.units == balance_of(old db, id))
  }

  claim if succeeds { balance_of(db, id) == 0 }
  claim every other: Text {
    other == id or balance_of(db, other) == balance_of(old db, other)
  }

  if access.balance(db, User.of_staff(keeper), id) != shown {
    fail calls.invalid(
      "The balance has changed since this list was drawn, so no payment was recorded."
    )
  }

  if shown <= 0 { fail calls.invalid("This household owes nothing.") }
  add_entry(edit db, now, id, :payment, shown, "")
}

// Two keepers may both notice a mistake, so voiding it again isn't refused.
export mutation void(keeper: Staff, edit db: State, id: Text, number: Int) {
  claim if keeper.role >= Role.staff.rank() {
    succeeds == (saved_entry(old db, id, number) is not none)
  }

  claim if succeeds {
    saved_entry(db, id, number)?.is_void == true
      and db.ledger.differs_only_at(old db.ledger, (id, number))
  }

  (_, entry) = access.entries(db, User.of_staff(keeper), id).first_where(it => it.0 == number)
    else fail calls.not_found("There's no such entry.")
  db.ledger.put((id, number), Private(id, Entry { ..entry, is_void: true }))
}

fn add_entry(
  edit db: State,
  now: Moment,
  id: Str,
  kind: EntryKind,
  amount: Money,
  note: EntryNote,
) {
  proved require amount > 0
  claim every who: Text {
    balance_of(db, who)
      == balance_of(old db, who) + if who == id { kind.effect(amount).units } else { 0 }
  }

  entry = Entry { kind, amount, day: db.flock.today(now), note, after_week: db.latest_week() }
  number = db.ledger.count_under(id)
  spec before = db
  db.ledger.insert((id, number), Private(id, entry))
  prove every who: Text {
    balance_of(db, who)
      == balance_of(before, who) + if who == id { kind.effect(amount).units } else { 0 }
  } by {
    a_new_entry_counts_once(before, db, id, number, who)
  }
}
