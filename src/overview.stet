// All that's shown about one household, to itself or to a keeper.
import time { Date }
import server/backend { Now, User }
import ../share/calendar
import ./access
import ./households { Details, Status }
import ./state { State }

pub data Overview {
  id: Text,
  details: Details,
  status: Status,
  may_change: Bool,
  planned: List<PlannedWeek>,
}

pub data PlannedWeek { key monday: Date, is_skipped: Bool }

// Gives none until the user has asked to join the round.
export query mine(user: User, db: State, now: Now) -> Overview? {
  if access.own_household(db, user) is none { return none }
  Overview(db, user, now, user.id)
}

export query of(user: User, db: State, now: Now, id: Text) -> Overview {
  Overview(db, user, now, id)
}

fn Overview.new(db: State, user: User, now: Moment, id: Str) -> Overview {
  (household, order) = (access.household(db, user, id), access.order(db, user, id))
  Overview {
    id,
    details: Details { name: household.name, cartons: order.cartons },
    status: household.status,
    may_change: access.may_change(user, id, household),
    planned: calendar.weeks_from(db.open_week(now))
      .map(monday => { PlannedWeek { monday, is_skipped: order.skips.has(monday) } }),
  }
}
