// Who may see and do what. Queries and mutations get their rows from these functions, and don't
// test the user themselves.
import calls
import time { Date }
import server/backend { Staff, User }
import server/private_rows { Private }
import ../share/dealing { Place, Request, Share }
import ../share/money { Money, Price }
import ./line_spec { has_everyone, is_empty_week, is_its_place, is_the_line, saved_share }
import ./money_spec { balance_of, charge_to, effect_on, saved_entry }
import ./roles { Role }
import ./state { Entry, Household, Order, State }
import ./sum_lemmas { own_rows_are_enough }

// Returns none until the user has asked to join the round.
pub fn own_household(db: State, user: User) -> Household? { db.households.get(user.id) }

// Someone else's household gets the same answer as one that doesn't exist.
pub fn household(db: State, user: User, id: Str) -> Household {
  if may_see(user, id) and db.households.get(id) is some(found) { return found }
  fail no_such_household()
}

pub fn order(db: State, user: User, id: Str) -> Order {
  claim if succeeds { id == user.id or user.role >= Role.staff.rank() }

  if not may_see(user, id) { fail no_such_household() }
  unseal(id, db.orders.get(id) else fail no_such_household())
}

// Each is with its week's Monday, and the oldest is first.
pub fn past_shares(db: State, user: User, id: Str) -> List<(Date, Share)> {
  claim if succeeds { id == user.id or user.role >= Role.staff.rank() }

  // They're this household's saved shares, and all of them.
  claim if succeeds {
    every found in result {
      any key: (Date, Int) { key.0 == found.0 and saved_share(db, key, id) == found.1 }
    }
  }

  claim if succeeds {
    every key: (Date, Int) {
      if saved_share(db, key, id) is some(share) {
        any found in result { found.0 == key.0 and found.1 == share }
      }
    }
  }

  if not may_see(user, id) { fail no_such_household() }
  db.shares
    .all_with_key(it => it.household, id)
    .to_list()
    .map((((monday, _), stored)) => (monday, copy unseal(id, stored)))
}

pub fn empty_weeks_of(db: State, user: User, id: Str) -> Int {
  claim if succeeds { id == user.id or user.role >= Role.staff.rank() }

  if not may_see(user, id) { fail no_such_household() }
  gone_without(db, id).1
}

// This is all that a household learns of the line. It counts those who are skipping too, so it
// doesn't give away that anyone is.
pub fn place(db: State, user: User, id: Str, monday: Date) -> Place? {
  claim if succeeds { id == user.id or user.role >= Role.staff.rank() }
  claim if succeeds { is_its_place(db, id, result) }

  if household(db, user, id).status != :on_round { return none }
  requests = whole_line(db, monday)
  found = dealing.place_in(requests, id)
  proof line_spec.one_line_settles_a_place(db, requests, monday, id, found)
  found
}

// Returns none if the household pays the flock's price.
pub fn own_price(db: State, user: User, id: Str) -> Price? {
  claim if succeeds { id == user.id or user.role >= Role.staff.rank() }

  if not may_see(user, id) { fail no_such_household() }
  saved_price(db, id)
}

// Each is with its number, and the oldest is first.
pub fn entries(db: State, user: User, id: Str) -> List<(Int, Entry)> {
  claim if succeeds { id == user.id or user.role >= Role.staff.rank() }

  // They're this household's saved entries, and all of them.
  claim if succeeds {
    every found in result { saved_entry(db, id, found.0) == found.1 }
  }

  claim if succeeds {
    every number: Int {
      saved_entry(db, id, number) is none or any found in result { found.0 == number }
    }
  }

  if not may_see(user, id) { fail no_such_household() }
  db.ledger.all()
    .under(id)
    .to_list()
    .map((((_, number), stored)) => (number, copy unseal(id, stored)))
}

// What the household owes. Below zero, it's in credit.
pub fn balance(db: State, user: User, id: Str) -> Money {
  claim succeeds == (id == user.id or user.role >= Role.staff.rank())
  claim if succeeds { result.units == balance_of(db, id) }

  if not may_see(user, id) { fail no_such_household() }
  shares = db.shares.all_with_key(it => it.household, id).to_list()
  recorded = db.ledger.all().under(id).to_list()
  proof own_rows_are_enough(shares, db.shares.entries(), row => charge_to(id, row.1))
  proof own_rows_are_enough(recorded, db.ledger.entries(), row => effect_on(id, row))
  shares.sum(row => unseal(id, row.1).charge()) + recorded.sum(row => unseal(id, row.1).effect())
}

pub fn household_to_change(db: State, user: User, id: Str) -> Household {
  found = household(db, user, id)
  if not may_change(user, id, found) {
    fail calls.forbidden("This household has its own account, so only it can change its order.")
  }

  found
}

pub fn may_change(user: User, id: Str, found: Household) -> Bool {
  id == user.id or (is_keeper(user) and not found.has_account)
}

fn may_see(user: User, id: Str) -> Bool { id == user.id or is_keeper(user) }

fn is_keeper(user: User) -> Bool { user.role >= Role.staff.rank() }

fn no_such_household() -> calls.CallError { calls.not_found("There's no such household.") }

// ## For keepers
// Only the server library can make a `Staff`, so no other caller can reach these.

pub fn all_households(db: State, _keeper: Staff) -> List<(Text, Household)> {
  db.households.all().to_list()
}

pub fn line(db: State, _keeper: Staff, monday: Date) -> List<Request> { whole_line(db, monday) }

// They're in the order of that week's line.
pub fn shares_of_week(db: State, _keeper: Staff, monday: Date) -> List<Share> {
  db.shares.all().under(monday).values().map(stored => copy unseal(stored.owner, stored))
}

// ## Reading private rows
// These test nobody, so none of them may be `pub`.

fn whole_line(db: State, monday: Date) -> List<Request> {
  claim is_the_line(db, result, monday)

  members = db.households.all().to_list().filter(((_, member)) => member.status == :on_round)
  requests = members.map(((id, member)) => request_of(db, id, member, monday))
  prove has_everyone(db, requests)
  dealing.line_up(requests)
}

fn request_of(db: State, id: Str, member: Household, monday: Date) -> Request {
  order = unseal(id, db.orders.get(id) else panic("a household is saved with its order"))
  (missed, empty_weeks) = gone_without(db, id)
  Request {
    id,
    name: member.name,
    number: member.number,
    missed,
    empty_weeks,
    asked: order.asked(monday),
    revision: order.revision_in(monday),
    price: saved_price(db, id) else db.flock.price,
  }
}

fn saved_price(db: State, id: Str) -> Price? { unseal(id, try db.own_prices.get(id)) }

// Returns the household's missed cartons and its empty weeks.
fn gone_without(db: State, id: Str) -> (Int, Int) {
  claim result.0 == line_spec.missed_by(db, id)
  claim result.1 == line_spec.empty_weeks_of(db, id)

  rows = db.shares.all_with_key(it => it.household, id).to_list()
  proof own_rows_are_enough(rows, db.shares.entries(), row => line_spec.shortfall(row.1, id))
  missed = rows.sum(((_, stored)) => Int(unseal(id, stored).short()))

  last_dealt = last_week_dealt(rows, id)
  prove every row in rows {
    has_asked_since(last_dealt, row, id) == is_empty_week(db, row.0, id)
  }

  proof own_rows_are_enough(rows, db.shares.entries(), row => Int(is_empty_week(db, row.0, id)))
  (missed, rows.sum(row => Int(has_asked_since(last_dealt, row, id))))
}

type ShareRow = ((Date, Int), Private<Share>)

fn last_week_dealt(rows: [ShareRow], id: Str) -> Date? {
  claim every row in rows {
    if unseal(id, row.1).got > 0 { result is some(last) and last >= row.0.0 }
  }

  claim if result is some(last) {
    any row in rows { row.0.0 == last and unseal(id, row.1).got > 0 }
  }

  ((monday, _), stored) = try rows.max_by(row => (unseal(id, row.1).got > 0, row.0.0))
  if unseal(id, stored).got > 0 { monday } else { none }
}

fn has_asked_since(last_dealt: Date?, row: ShareRow, id: Str) -> Bool {
  ((monday, _), stored) = row
  if last_dealt is some(last) and monday <= last { return false }
  unseal(id, stored).request.asked > 0
}

fn unseal<T>(owner: Str, stored: Private<T>) -> read T {
  from stored

  stored.read(private_rows.read_as(owner)) else panic("a row is filed under its owner")
}
