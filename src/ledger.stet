// What a keeper does about a household's money.
import calls { Edit }
import server/backend { Staff, User }
import server/private_rows { Private }
import ../share/money { Price }
import ./access
import ./state { State }

// With none, the household pays the flock's price.
pub data OwnPrice { price: Price? }

export mutation set_own_price(
  keeper: Staff,
  edit db: State,
  id: Text,
  change: Edit<OwnPrice>,
) -> OwnPrice {
  user = User.of_staff(keeper)
  _ = access.household(db, user, id)
  edited = change.over(OwnPrice { price: access.own_price(db, user, id) })
  if edited.price is some(price) {
    db.own_prices.put(id, Private(id, price))
  } else {
    db.own_prices.remove(id)
  }

  edited
}
