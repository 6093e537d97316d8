// What a household does: it asks to join the round, and keeps its order up to date.
import calls { Edit }
import time { Date }
import server/backend { Now, Tx, User }
import server/private_rows { Private }
import ../share/calendar
import ../share/cartons { Cartons, WeekChoice }
import ./access
import ./notices
import ./round
import ./state { Household, Order, State }

pub type HouseholdName = state.HouseholdName
pub type Status = state.Status

pub data Details { name: HouseholdName, cartons: Cartons, wants_mail: Bool = true }

pub fn Details.new(household: Household, order: Order) -> Details {
  Details { name: household.name, cartons: order.cartons, wants_mail: order.wants_mail }
}

export mutation ask_to_join(user: User, edit db: State, name: HouseholdName, cartons: Cartons) {
  // A keeper could change the order of a household that was saved as having no account.
  claim if succeeds {
    db.households.row(user.id)?.has_account == true and saved_order(db, user.id)?.cartons == cartons
  }

  if access.own_household(db, user) is not none {
    fail calls.invalid("You've already asked to join the round.")
  }

  sign_up(edit db, user.id, name, cartons, has_account: true)
}

// A household with an account waits to be let in. One that a keeper adds has none, and doesn't.
pub fn sign_up(edit db: State, id: Str, name: HouseholdName, cartons: Cartons, has_account: Bool) {
  status: Status = if has_account { :waiting } else { :on_round }
  db.households.insert(id, Household { name, number: db.households.size(), status, has_account })
  db.orders.insert(id, Private(id, Order { cartons }))
}

export mutation update(
  user: User,
  edit db: State,
  edit tx: Tx,
  id: Text,
  change: Edit<Details>,
) -> Details {
  // The order that the form then shows is the one that's saved, and no skip or own number is lost.
  claim if succeeds {
    saved_order(db, id)?.cartons == result.cartons
      and saved_order(db, id)?.skips == saved_order(old db, id)?.skips
      and identical(saved_order(db, id)?.own_numbers, saved_order(old db, id)?.own_numbers)
  }

  household = access.household_to_change(db, user, id)
  var order = access.order(db, user, id)
  details = change.over(Details(household, order))
  order.set_cartons(details.cartons)
  order.wants_mail = details.wants_mail
  db.households.put(id, Household { ..household, name: details.name })
  db.orders.put(id, Private(id, order))
  if not details.wants_mail { notices.cancel_for(edit tx, id) }
  details
}

export mutation set_skip(
  user: User,
  edit db: State,
  now: Now,
  id: Text,
  monday: Date,
  is_skipped: Bool,
) {
  // A skip that's accepted is saved, so it can't go on to count as a short week.
  claim if succeeds {
    saved_order(old db, id) is some(before)
      and saved_order(db, id) is some(after)
      and after.cartons == before.cartons
      and identical(after.own_numbers, before.own_numbers)
      and every day: Date {
        after.skips.has(day) == if day == monday { is_skipped } else { before.skips.has(day) }
      }
  }

  order = order_to_plan(db, user, now, id, monday)
  save_choice(edit db, id, order, monday, WeekChoice { ..order.choice_for(monday), is_skipped })
}

// Gives a week its own number, or removes that. The `is_skipped` in `change` is only compared, so
// that a late save can't take back a skip that it didn't see.
export mutation set_own_number(
  user: User,
  edit db: State,
  now: Now,
  id: Text,
  monday: Date,
  change: Edit<WeekChoice>,
) -> WeekChoice {
  // The week then orders the number that was sent. With none, it's back on the standing order,
  // unless it's skipped.
  claim if succeeds {
    saved_order(old db, id) is some(before)
      and saved_order(db, id) is some(after)
      and change.over(before.choice_for(monday)) returns sent
      and after.own_numbers.get(monday) == sent.own_number
      and after.asked(monday)
        == (sent.own_number else if before.skips.has(monday) { 0 } else { before.cartons })
  }

  // It never changes the standing order, or what's ordered for another week or by anyone else.
  claim if succeeds {
    db.orders.differs_only_at(old db.orders, id)
      and saved_order(old db, id) is some(before)
      and saved_order(db, id) is some(after)
      and after.cartons == before.cartons
      and every day: Date {
        day == monday
          or (after.asked(day) == before.asked(day)
            and after.own_numbers.get(day) == before.own_numbers.get(day))
      }
  }

  // Nobody is told that a number is saved when it's too late to be dealt.
  claim if succeeds {
    db.weeks.row(monday) is none and monday >= db.flock.today(now).monday()
  }

  order = order_to_plan(db, user, now, id, monday)
  saved = order.choice_for(monday)
  choice = saved.with_own_number(change.over(saved).own_number)
  save_choice(edit db, id, order, monday, choice)
  prove saved_order(db, id)?.choice_for(monday) == choice
  choice
}

// Fails unless the user may change this household's order, and the week is one of those to come.
fn order_to_plan(db: State, user: User, now: Moment, id: Str, monday: Date) -> Order {
  _ = access.household_to_change(db, user, id)
  round.check_is_open(db, now, monday)
  if not calendar.weeks_from(db.open_week(now)).has(monday) {
    fail calls.invalid("Choose one of the next {calendar.weeks_to_plan} weeks.")
  }

  access.order(db, user, id)
}

fn save_choice(edit db: State, id: Str, take order: Order, monday: Date, choice: WeekChoice) {
  proved require saved_order(db, id) is some(saved) and identical(saved, order)
  claim db.orders.differs_only_at(old db.orders, id)

  claim saved_order(old db, id) is some(before)
    and saved_order(db, id) is some(after)
    and after.cartons == before.cartons
    and every day: Date {
      after.choice_for(day) == if day == monday { choice } else { before.choice_for(day) }
    }

  // The rule about revisions needs this.
  claim saved_order(old db, id) is some(before)
    and saved_order(db, id) is some(after)
    and (identical(after, before) or state.is_counted_in_every_week(before, after))

  is_changed = order.set_choice(monday, choice)
  if is_changed { db.orders.put(id, Private(id, order)) }
}

pub spec fn saved_order(db: State, id: Str) -> Order? {
  (try db.orders.row(id)).read(private_rows.read_as(id))
}
