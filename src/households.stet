// What a household does: it asks to join the round, and keeps its order up to date.
import calls { Edit }
import time { Date }
import server/backend { Now, Tx, User }
import server/private_rows { Private }
import ../share/calendar
import ../share/cartons { Cartons }
import ./access
import ./notices
import ./round
import ./state { Household, Order, State }

pub type HouseholdName = state.HouseholdName
pub type Status = state.Status

pub data Details { name: HouseholdName, cartons: Cartons, wants_mail: Bool = true }

pub fn Details.new(household: Household, order: Order) -> Details {
  Details { name: household.name, cartons: order.cartons, wants_mail: order.wants_mail }
}

export mutation ask_to_join(user: User, edit db: State, name: HouseholdName, cartons: Cartons) {
  if access.own_household(db, user) is not none {
    fail calls.invalid("You've already asked to join the round.")
  }

  number = db.households.size()
  db.households.insert(user.id, Household { name, number, status: :waiting, has_account: true })
  db.orders.insert(user.id, Private(user.id, Order { cartons }))
}

export mutation update(
  user: User,
  edit db: State,
  edit tx: Tx,
  id: Text,
  change: Edit<Details>,
) -> Details {
  household = access.household_to_change(db, user, id)
  var order = access.order(db, user, id)
  details = change.over(Details(household, order))
  if details.cartons != order.cartons { order.revision += 1 }
  order.cartons = details.cartons
  order.wants_mail = details.wants_mail
  db.households.put(id, Household { ..household, name: details.name })
  db.orders.put(id, Private(id, order))
  if not details.wants_mail { notices.cancel_for(edit tx, id) }
  details
}

export mutation set_skip(
  user: User,
  edit db: State,
  now: Now,
  id: Text,
  monday: Date,
  is_skipped: Bool,
) {
  _ = access.household_to_change(db, user, id)
  round.check_is_open(db, now, monday)
  if not calendar.weeks_from(db.open_week(now)).has(monday) {
    fail calls.invalid("Choose one of the next {calendar.weeks_to_plan} weeks.")
  }

  var order = access.order(db, user, id)
  if order.skips.has(monday) == is_skipped { return }
  order.set_skip(monday, is_skipped)
  db.orders.put(id, Private(id, order))
}
