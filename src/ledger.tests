import test_tabs { css }
import server/scenarios { TestClient }
import ../share/refusals { orders_changed }
import ./charges { Neighbors }
import ./flock { set_price }
import ./history
import ./households { skip_week }
import ./main { play }
import ./overview
import ./round { confirming }

with scenarios

// The call that the household's screen would make, if a keeper drew it now.
pub fn pricing(keeper: TestClient, id: Str, price: Price?) -> calls.ExportCall<OwnPrice> {
  saved = keeper.send(Server.overview.of(id)).statement.own_price
  Server.ledger.set_own_price(id, Edit.of(saved, OwnPrice { price }))
}

pub fn give_price(keeper: TestClient, id: Str, price: Price?) {
  _ = keeper.send(pricing(keeper, id, price))
}

test "a keeper gives a household its own price, and removes it" with test_tabs {
  play(() => {
    Neighbors { keeper, cy, .. } = Neighbors()
    tab = keeper.open_tab("/households/{cy.id}")
    for (typed, shown) in [("0", "$0.00"), ("4.505", "$0.00"), ("1000", "$0.00"), ("", "$4.50")] {
      tab.type("Own price", typed)
      tab.click("Save price")
      expect tab.is_visible("{shown} a carton")
    }

    give_price(keeper, cy.id, 3.75)
    own = cy.client.open_tab("/")
    expect own.is_visible("$3.75 a carton") and not own.is_visible("Save price")
    tab.visit("/week")
    expect tab.texts(css(".dues")) == ["$4.50 a carton", "$4.50 a carton", "$3.75 a carton"]
    expect cy.client.send(pricing(keeper, cy.id, 0)) fails e and e.kind is :forbidden
  })
}

test "a new own price stops a confirmation, even if its household is skipping" {
  play(() => {
    Neighbors { keeper, cy, .. } = Neighbors()
    cy.client.send(skip_week(cy.id, 0))
    stale = confirming(keeper, 5)
    give_price(keeper, cy.id, 4)
    expect keeper.send(stale) fails e and e.message == orders_changed
  })
}

test "a confirmation goes through if nobody in the line ends up with a different price" {
  play(() => {
    Neighbors { keeper, ann, bo, cy } = Neighbors()
    drawn = confirming(keeper, 5)
    for neighbor in [ann, bo, cy] { give_price(keeper, neighbor.id, 4.5) }
    set_price(keeper, 9)
    keeper.send(drawn)
    expect keeper.send(Server.history.current())?.totals.charged == 22.5
  })
}
