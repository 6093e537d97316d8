// Who owes and who is in credit, as a keeper sees it.
import fields
import server/backend { Staff, User }
import ../share/money { Money }
import ./access
import ./state { State }

// Both totals are 0 or more.
pub data Balances { sign: Text, households: List<Balance>, owed: Money, in_credit: Money }
pub data Balance { id: Text, name: Text, number: Int, amount: Money }

pub Balance is fields.Fields

export query list(keeper: Staff, db: State) -> Balances {
  user = User.of_staff(keeper)
  everyone = access.all_households(db, keeper).map(((id, household)) => {
    Balance {
      id,
      name: household.name,
      number: household.number,
      amount: access.balance(db, user, id),
    }
  })

  households = everyone.filter(it => it.amount != 0).sorted_by(it => (-it.amount, it.number))
  owed = households.sum(it => max(it.amount, 0))
  in_credit = households.sum(it => max(-it.amount, 0))
  Balances { sign: db.flock.sign, households, owed, in_credit }
}
