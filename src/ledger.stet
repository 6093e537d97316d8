// What a keeper does about a household's money.
import calls { Edit }
import server/backend { Now, Staff, User }
import server/private_rows { Private }
import ../share/money { Amount, EntryKind, EntryNote, Money, Price }
import ./access
import ./state { Entry, State }

// With none, the household pays the flock's price.
pub data OwnPrice { price: Price? }

export mutation set_own_price(
  keeper: Staff,
  edit db: State,
  id: Text,
  change: Edit<OwnPrice>,
) -> OwnPrice {
  user = User.of_staff(keeper)
  _ = access.household(db, user, id)
  edited = change.over(OwnPrice { price: access.own_price(db, user, id) })
  if edited.price is some(price) {
    db.own_prices.put(id, Private(id, price))
  } else {
    db.own_prices.remove(id)
  }

  edited
}

pub data NewEntry { kind: EntryKind = :payment, amount: Amount, note: EntryNote = "" }

export mutation record(keeper: Staff, edit db: State, now: Now, id: Text, entry: NewEntry) {
  _ = access.household(db, User.of_staff(keeper), id)
  add_entry(edit db, now, id, entry.kind, entry.amount, entry.note)
}

// Records a payment of the balance that the keeper was shown, however large that is.
export mutation pay_off(keeper: Staff, edit db: State, now: Now, id: Text, shown: Money) {
  if access.balance(db, User.of_staff(keeper), id) != shown {
    fail calls.invalid(
      "The balance has changed since this list was drawn, so no payment was recorded."
    )
  }

  if shown <= 0 { fail calls.invalid("This household owes nothing.") }
  add_entry(edit db, now, id, :payment, shown, "")
}

// Two keepers may both notice a mistake, so voiding it again isn't refused.
export mutation void(keeper: Staff, edit db: State, id: Text, number: Int) {
  (_, entry) = access.entries(db, User.of_staff(keeper), id).first_where(it => it.0 == number)
    else fail calls.not_found("There's no such entry.")
  db.ledger.put((id, number), Private(id, Entry { ..entry, is_void: true }))
}

fn add_entry(
  edit db: State,
  now: Moment,
  id: Str,
  kind: EntryKind,
  amount: Money,
  note: EntryNote,
) {
  proved require amount > 0

  entry = Entry { kind, amount, day: db.flock.today(now), note, after_week: db.latest_week() }
  db.ledger.insert((id, db.ledger.count_under(id)), Private(id, entry))
}
