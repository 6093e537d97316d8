// What's shown of one household's money, to itself or to a keeper.
import server/backend { User }
import ../share/money { Money, Price }
import ./access
import ./ledger { OwnPrice }
import ./state { State }

pub data Statement { sign: Text, price: Price, own_price: OwnPrice, balance: Money }

pub fn Statement.new(db: State, user: User, id: Str) -> Statement {
  own_price = access.own_price(db, user, id)
  Statement {
    sign: db.flock.sign,
    price: own_price else db.flock.price,
    own_price: OwnPrice { price: own_price },
    balance: access.balance(db, user, id),
  }
}
