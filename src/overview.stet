// All that's shown about one household, to itself or to a keeper.
import fields
import time { Date }
import server/backend { Now, Staff, User }
import server/private_rows
import ../share/calendar
import ../share/cartons { Cartons, OwnNumber }
import ../share/dealing { Place }
import ./access
import ./households { Details, Status, saved_order }
import ./line_spec { empty_weeks_of, is_its_place, saved_share }
import ./money_spec { balance_of, price_of }
import ./state { State }
import ./statement { Statement }

pub data Overview {
  id: Text,
  details: Details,
  status: Status,
  has_account: Bool,
  may_change: Bool,
  pickup: Text,
  settled_week: Date?,  // This week, once it's confirmed.
  planned: List<PlannedWeek>,
  past: List<PastShare>,
  empty_weeks: Int,
  statement: Statement,
}

pub data PlannedWeek { key monday: Date, asked: Cartons, is_skipped: Bool, own_number: OwnNumber? }
pub data PastShare { monday: Date, asked: Int, got: Int, short: Int }

pub PastShare is fields.Fields

export query has_own(user: User, db: State) -> Bool { access.own_household(db, user) is not none }

// Gives none until the user has asked to join the round.
export query mine(user: User, db: State, now: Now) -> Overview? {
  if access.own_household(db, user) is none { return none }
  Overview(db, user, now, user.id)
}

export query of(user: User, db: State, now: Now, id: Text) -> Overview {
  Overview(db, user, now, id)
}

// A place depends on other households, so it's kept out of the Overview, which mustn't.
export query my_place(user: User, db: State, now: Now) -> Place? {
  claim succeeds and is_its_place(db, user.id, result)

  if access.own_household(db, user) is none { return none }
  access.place(db, user, user.id, db.open_week(now))
}

export query place_of(keeper: Staff, db: State, now: Now, id: Text) -> Place? {
  claim if succeeds { is_its_place(db, id, result) }

  access.place(db, User.of_staff(keeper), id, db.open_week(now))
}

fn Overview.new(db: State, user: User, now: Moment, id: Str) -> Overview {
  // Where to collect may be the keeper's home, so it's only for those with cartons this week.
  claim if succeeds and result.pickup != "" {
    any key: (Date, Int) {
      key.0 == db.settled_week(now)
        and db.shares.row(key) is some(stored)
        and stored.read(private_rows.read_as(id)) is some(share)
        and share.got > 0
    }
  }

  // A household is shown each share that it was dealt, as it was saved, and no other.
  claim if succeeds {
    every shown in result.past {
      any key: (Date, Int) { is_saved_at(db, key, id, shown) }
    }
  }

  claim if succeeds {
    every key: (Date, Int) {
      saved_share(db, key, id) is none
        or any shown in result.past { is_saved_at(db, key, id, shown) }
    }
  }

  // Each week to come is shown with what it would be dealt by, and with any own number.
  claim if succeeds {
    result.planned.size == 12
      and saved_order(db, id) is some(saved)
      and every week in result.planned {
        week.asked == saved.asked(week.monday)
          and week.own_number == saved.own_numbers.get(week.monday)
      }
  }

  claim if succeeds { result.empty_weeks == empty_weeks_of(db, id) }
  claim if succeeds {
    result.statement.price == price_of(db, id)
      and result.statement.balance.units == balance_of(db, id)
  }

  (household, order) = (access.household(db, user, id), access.order(db, user, id))
  (settled_week, open_week) = (db.settled_week(now), db.open_week(now))
  past = access.past_shares(db, user, id).map(((monday, share)) => {
    PastShare { monday, asked: share.request.asked, got: share.got, short: share.short() }
  })

  has_eggs = past.any(share => share.monday == settled_week and share.got > 0)

  Overview {
    id,
    details: Details(household, order),
    status: household.status,
    has_account: household.has_account,
    may_change: access.may_change(user, id, household),
    pickup: if has_eggs { db.flock.pickup } else { "" },
    settled_week,
    planned: calendar.weeks_from(open_week).map(monday => PlannedWeek {
      monday,
      asked: order.asked(monday),
      is_skipped: order.skips.has(monday),
      own_number: order.own_numbers.get(monday),
    }),
    past,
    empty_weeks: access.empty_weeks_of(db, user, id),
    statement: Statement(db, user, id),
  }
}

spec fn is_saved_at(db: State, key: (Date, Int), id: Str, shown: PastShare) -> Bool {
  saved_share(db, key, id) is some(share)
    and shown.monday == key.0
    and shown.asked == share.request.asked
    and shown.got == share.got
    and shown.short == shown.asked - shown.got
}
