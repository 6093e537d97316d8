// Who may see and do what. Queries and mutations get their rows from these functions, and don't
// test the user themselves.
import server/backend { User }
import ./state { Household, State }

// Returns none until the user has asked to join the round.
pub fn own_household(db: State, user: User) -> Household? { db.households.get(user.id) }
