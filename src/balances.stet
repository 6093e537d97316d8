// Who owes and who is in credit, as a keeper sees it.
import fields
import server/backend { Staff, User }
import ../share/money { Money }
import ./access
import ./money_spec { balance_of }
import ./state { State }

// Both totals are 0 or more.
pub data Balances { sign: Text, households: List<Balance>, owed: Money, in_credit: Money }
pub data Balance { id: Text, name: Text, number: Int, amount: Money }

pub Balance is fields.Fields

export query list(keeper: Staff, db: State) -> Balances {
  claim if succeeds {
    every shown in result.households {
      shown.amount != 0
        and shown.amount.units == balance_of(db, shown.id)
        and db.households.row(shown.id)?.number == shown.number
    }
  }

  // No debt or credit is left out, whether or not its household is on the round, or listed twice.
  claim if succeeds {
    result.households.all_distinct(shown => shown.id) and every id: Text {
      if db.households.row(id) is not none and balance_of(db, id) != 0 {
        any shown in result.households { shown.id == id }
      }
    }
  }

  claim if succeeds {
    every at in 1..result.households.size {
      (above, below) = (result.households[at - 1], result.households[at])
      above.amount > below.amount or (above.amount == below.amount and above.number <= below.number)
    }
  }

  user = User.of_staff(keeper)
  everyone = access.all_households(db, keeper).map(((id, household)) => {
    Balance {
      id,
      name: household.name,
      number: household.number,
      amount: access.balance(db, user, id),
    }
  })

  households = everyone.filter(it => it.amount != 0).sorted_by(it => (-it.amount, it.number))
  owed = households.sum(it => max(it.amount, 0))
  in_credit = households.sum(it => max(-it.amount, 0))
  Balances { sign: db.flock.sign, households, owed, in_credit }
}
