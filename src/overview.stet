// All that's shown about one household, to itself or to a keeper.
import server/backend { User }
import ./access
import ./households { Details, Status }
import ./state { State }

pub data Overview { id: Text, details: Details, status: Status, may_change: Bool }

// Gives none until the user has asked to join the round.
export query mine(user: User, db: State) -> Overview? {
  if access.own_household(db, user) is none { return none }
  Overview(db, user, user.id)
}

export query of(user: User, db: State, id: Text) -> Overview { Overview(db, user, id) }

fn Overview.new(db: State, user: User, id: Str) -> Overview {
  (household, order) = (access.household(db, user, id), access.order(db, user, id))
  Overview {
    id,
    details: Details { name: household.name, cartons: order.cartons },
    status: household.status,
    may_change: access.may_change(user, id, household),
  }
}
