// Proves that a household's screens give away nothing of another's name, order, skipped weeks or
// price. Nothing calls this code. It leaves out `my_place`, which line_lemmas.stet covers.
import calls { CallError }
import error
import server/backend { Now, User }
import server/private_rows { Private }
import ../share/money { Price }
import ./overview { Overview }
import ./roles { Role }
import ./state { HouseholdName, Order, State }

// Add a case for each new query about households that doesn't need a keeper.
pub type Query = has_own | mine | of(id: Text)

type Outcome = answered(Bool) | shown(Overview?) | refused(CallError) | failed(error.Error)

fn outcome_of(query: Query, user: User, db: State, now: Now) -> Outcome {
  reply_to(query, user, db, now) catch failure {
    match failure {
      CallError(refusal) => :refused(refusal)
      error.Error(other) => :failed(other)
    }
  }
}

fn reply_to(query: Query, user: User, db: State, now: Now) -> Outcome {
  match query {
    :has_own => :answered(overview.has_own(user, db))
    :mine => :shown(overview.mine(user, db, now))
    :of(id) => :shown(overview.of(user, db, now, id))
  }
}

// `fails nothing` makes sure that refusals are compared too.
pub fn another_household_changes_no_reply(
  edit db: State,
  user: User,
  now: Now,
  query: Query,
  other_id: Text,
  name: HouseholdName,
  order: Order,
) -> ProofOnly<Bool> fails nothing {
  claim result

  if user.id == other_id or user.role >= Role.staff.rank() { return proof_only(true) }
  before = outcome_of(query, user, db, now)
  _ = db.households.update(other_id, other => { other.name = name })
  db.orders.put(other_id, Private(other_id, order))
  after = outcome_of(query, user, db, now)
  proof_only(identical(before, after))
}

pub fn another_price_changes_no_reply(
  edit db: State,
  user: User,
  now: Now,
  query: Query,
  other_id: Text,
  price: Price,
) -> ProofOnly<Bool> fails nothing {
  claim result

  if user.id == other_id or user.role >= Role.staff.rank() { return proof_only(true) }
  before = outcome_of(query, user, db, now)
  db.own_prices.put(other_id, Private(other_id, price))
  after = outcome_of(query, user, db, now)
  proof_only(identical(before, after))
}
