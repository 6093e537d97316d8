// Joining the round.
import calls
import server/backend { User }
import ./access
import ./state { Household, State }

pub type HouseholdName = state.HouseholdName
pub type Status = state.Status

export query my_status(user: User, db: State) -> Status? { access.own_household(db, user)?.status }

export mutation ask_to_join(user: User, edit db: State, name: HouseholdName) {
  if access.own_household(db, user) is not none {
    fail calls.invalid("You've already asked to join the round.")
  }

  number = db.households.size()
  db.households.insert(user.id, Household { name, number, status: :waiting, has_account: true })
}
