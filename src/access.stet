// Who may see and do what. Queries and mutations get their rows from these functions, and don't
// test the user themselves.
import calls
import server/backend { Staff, User }
import ./state { Household, State }

// Returns none until the user has asked to join the round.
pub fn own_household(db: State, user: User) -> Household? { db.households.get(user.id) }

// ## For keepers
// Only the server library can make a `Staff`, so no other caller can reach these.

pub fn any_household(db: State, _keeper: Staff, id: Str) -> Household {
  db.households.get(id) else fail calls.not_found("There's no such household.")
}

pub fn all_households(db: State, _keeper: Staff) -> List<(Text, Household)> {
  db.households.all().to_list()
}
