// The keeper's list of households, and who is on the round.
import calls { Seen }
import server/backend { Staff, Tx, User }
import ../share/cartons { Cartons }
import ./access
import ./households { HouseholdName, Status }
import ./notices
import ./state { Household, State }

// What a keeper goes by when they let a household in, or take it off.
pub data Listing { key id: Text, name: Text, number: Int, status: Status, cartons: Int }

fn Listing.new(db: State, keeper: Staff, id: Str, household: Household) -> Listing {
  order = access.order(db, User.of_staff(keeper), id)
  Listing {
    id,
    name: household.name,
    number: household.number,
    status: household.status,
    cartons: order.cartons,
  }
}

export query list(keeper: Staff, db: State) -> List<Listing> {
  access.all_households(db, keeper).map(((id, household)) => Listing(db, keeper, id, household))
}

// For a neighbor who would rather phone. Returns the household's id.
export mutation add(
  _keeper: Staff,
  edit db: State,
  edit tx: Tx,
  name: HouseholdName,
  cartons: Cartons,
) -> Text {
  id = tx.new_id()
  households.sign_up(edit db, id, name, cartons, has_account: false)
  id
}

export mutation let_in(keeper: Staff, edit db: State, edit tx: Tx, seen: Seen<Listing>) {
  if tx.members.get(seen.value.id)?.disabled == true {
    fail calls.invalid("Their account is disabled. Enable it under Accounts first.")
  }

  household = as_seen(db, keeper, seen)
  db.households.put(seen.value.id, Household { ..household, status: :on_round })
}

export mutation take_off(keeper: Staff, edit db: State, edit tx: Tx, seen: Seen<Listing>) {
  _ = as_seen(db, keeper, seen)
  leave_round(edit db, edit tx, seen.value.id)
}

// The id may be that of an account with no household, and then this does nothing.
pub fn leave_round(edit db: State, edit tx: Tx, id: Str) {
  _ = db.households.update(id, household => { household.status = :off_round })
  notices.cancel_for(edit tx, id)
}

// Fails if the household has changed since the keeper was shown it.
fn as_seen(db: State, keeper: Staff, seen: Seen<Listing>) -> Household {
  id = seen.value.id
  household = access.household(db, User.of_staff(keeper), id)
  seen.check_unchanged(Listing(db, keeper, id, household))
  household
}
