// What a household does: it asks to join the round, and keeps its order up to date.
import calls { Edit }
import time { Date }
import server/backend { Now, Tx, User }
import server/private_rows { Private }
import ../share/calendar
import ../share/cartons { Cartons, OwnNumber }
import ./access
import ./notices
import ./round
import ./state { Household, Order, State }

pub type HouseholdName = state.HouseholdName
pub type Status = state.Status

pub data Details { name: HouseholdName, cartons: Cartons, wants_mail: Bool = true }

pub fn Details.new(household: Household, order: Order) -> Details {
  Details { name: household.name, cartons: order.cartons, wants_mail: order.wants_mail }
}

export mutation ask_to_join(user: User, edit db: State, name: HouseholdName, cartons: Cartons) {
  // A keeper could change the order of a household that was saved as having no account.
  claim if succeeds {
    db.households.row(user.id)?.has_account == true and saved_order(db, user.id)?.cartons == cartons
  }

  if access.own_household(db, user) is not none {
    fail calls.invalid("You've already asked to join the round.")
  }

  number = db.households.size()
  db.households.insert(user.id, Household { name, number, status: :waiting, has_account: true })
  db.orders.insert(user.id, Private(user.id, Order { cartons }))
}

export mutation update(
  user: User,
  edit db: State,
  edit tx: Tx,
  id: Text,
  change: Edit<Details>,
) -> Details {
  // The order that the form then shows is the one that's saved, and no skip or own number is lost.
  claim if succeeds {
    saved_order(db, id)?.cartons == result.cartons
      and saved_order(db, id)?.skips == saved_order(old db, id)?.skips
      and identical(saved_order(db, id)?.own_numbers, saved_order(old db, id)?.own_numbers)
  }

  household = access.household_to_change(db, user, id)
  var order = access.order(db, user, id)
  details = change.over(Details(household, order))
  if details.cartons != order.cartons { order.standing_changes += 1 }
  order.cartons = details.cartons
  order.wants_mail = details.wants_mail
  db.households.put(id, Household { ..household, name: details.name })
  db.orders.put(id, Private(id, order))
  if not details.wants_mail { notices.cancel_for(edit tx, id) }
  details
}

export mutation set_skip(
  user: User,
  edit db: State,
  now: Now,
  id: Text,
  monday: Date,
  is_skipped: Bool,
) {
  // A skip that's accepted is saved, so it can't go on to count as a short week.
  claim if succeeds {
    saved_order(old db, id) is some(earlier)
      and saved_order(db, id) is some(later)
      and later.cartons == earlier.cartons
      and identical(later.own_numbers, earlier.own_numbers)
      and every day: Date {
        later.skips.has(day) == if day == monday { is_skipped } else { earlier.skips.has(day) }
      }
  }

  // The rule about revisions needs this.
  claim if succeeds
      and saved_order(old db, id) is some(earlier)
      and saved_order(db, id) is some(later) {
    identical(later, earlier) or state.is_counted_in_every_week(earlier, later)
  }

  _ = access.household_to_change(db, user, id)
  check_is_to_come(db, now, monday)
  var order = access.order(db, user, id)
  if order.skips.has(monday) == is_skipped { return }
  order.set_skip(monday, is_skipped)
  db.orders.put(id, Private(id, order))
}

// `is_skipped` is only compared, so that a late save can't take back a skip that it didn't see.
pub data WeekChoice { own_number: OwnNumber? = none, is_skipped: Bool = false }

fn WeekChoice.new(order: Order, monday: Date) -> WeekChoice {
  WeekChoice { own_number: order.own_numbers.get(monday), is_skipped: order.skips.has(monday) }
}

// Gives a week its own number, or removes that.
export mutation set_own_number(
  user: User,
  edit db: State,
  now: Now,
  id: Text,
  monday: Date,
  change: Edit<WeekChoice>,
) -> WeekChoice {
  // The week then orders the number that was sent. With none, it's back on the standing order,
  // unless it's skipped.
  claim if succeeds {
    saved_order(old db, id) is some(before)
      and saved_order(db, id) is some(after)
      and change.over(WeekChoice(before, monday)) returns sent
      and after.own_numbers.get(monday) == sent.own_number
      and after.asked(monday)
        == (sent.own_number else if before.skips.has(monday) { 0 } else { before.cartons })
  }

  // It never changes the standing order, or what's ordered for another week or by anyone else.
  claim if succeeds {
    db.orders.differs_only_at(old db.orders, id)
      and saved_order(old db, id) is some(before)
      and saved_order(db, id) is some(after)
      and after.cartons == before.cartons
      and every day: Date {
        day == monday
          or (after.asked(day) == before.asked(day)
            and after.own_numbers.get(day) == before.own_numbers.get(day))
      }
  }

  // Nobody is told that a number is saved when it's too late to be dealt.
  claim if succeeds {
    db.weeks.row(monday) is none and monday >= db.flock.today(now).monday()
  }

  // The rule about revisions needs this.
  claim if succeeds
      and saved_order(old db, id) is some(before)
      and saved_order(db, id) is some(after) {
    identical(after, before) or state.is_counted_in_every_week(before, after)
  }

  _ = access.household_to_change(db, user, id)
  check_is_to_come(db, now, monday)
  var order = access.order(db, user, id)
  earlier = WeekChoice(order, monday)
  order.set_own_number(monday, change.over(earlier).own_number)
  later = WeekChoice(order, monday)

  // A save that changes nothing mustn't hold the keeper up.
  if later != earlier { db.orders.put(id, Private(id, order)) }
  later
}

fn check_is_to_come(db: State, now: Moment, monday: Date) {
  round.check_is_open(db, now, monday)
  if not calendar.weeks_from(db.open_week(now)).has(monday) {
    fail calls.invalid("Choose one of the next {calendar.weeks_to_plan} weeks.")
  }
}

pub spec fn saved_order(db: State, id: Str) -> Order? {
  (try db.orders.row(id)).read(private_rows.read_as(id))
}
