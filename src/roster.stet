// The keeper's list of households, and who is on the round.
import calls { Seen }
import server/backend { Staff, Tx, User }
import server/private_rows { Private }
import ../share/cartons { Cartons }
import ./access
import ./households { HouseholdName, Status }
import ./notices
import ./state { Household, Order, State }

// What a keeper goes by when they let a household in, or take it off.
pub data Listing { key id: Text, name: Text, number: Int, status: Status, cartons: Int }

fn Listing.new(db: State, keeper: Staff, id: Str, household: Household) -> Listing {
  order = access.order(db, User.of_staff(keeper), id)
  Listing {
    id,
    name: household.name,
    number: household.number,
    status: household.status,
    cartons: order.cartons,
  }
}

export query list(keeper: Staff, db: State) -> List<Listing> {
  access.all_households(db, keeper).map(((id, household)) => Listing(db, keeper, id, household))
}

// For a neighbor who would rather phone. Returns the household's id.
export mutation add(
  _keeper: Staff,
  edit db: State,
  edit tx: Tx,
  name: HouseholdName,
  cartons: Cartons,
) -> Text {
  (id, number) = (tx.new_id(), db.households.size())
  db.households.insert(id, Household { name, number, status: :on_round, has_account: false })
  db.orders.insert(id, Private(id, Order { cartons }))
  id
}

export mutation let_in(keeper: Staff, edit db: State, edit tx: Tx, seen: Seen<Listing>) {
  if tx.members.get(seen.value.id)?.disabled == true {
    fail calls.invalid("Their account is disabled. Enable it under Accounts first.")
  }

  set_status(edit db, keeper, seen, :on_round)
}

export mutation take_off(keeper: Staff, edit db: State, edit tx: Tx, seen: Seen<Listing>) {
  set_status(edit db, keeper, seen, :off_round)
  notices.cancel_for(edit tx, seen.value.id)
}

fn set_status(edit db: State, keeper: Staff, seen: Seen<Listing>, status: Status) {
  id = seen.value.id
  household = access.household(db, User.of_staff(keeper), id)
  seen.check_unchanged(Listing(db, keeper, id, household))
  db.households.put(id, Household { ..household, status })
}
