// What confirming a week charges. The other tests about money start from `Neighbors` too.
import test_tabs { css }
import server/scenarios { TestClient, wait }
import ../share/money { Money }
import ../share/refusals { orders_changed }
import ./account { signed_in }
import ./deal_screen { press_confirm }
import ./flock { set_price }
import ./history
import ./households { skip_week }
import ./main { pass_weeks, play, week }
import ./overview
import ./roster { regular }
import ./round { confirm_week }

with scenarios, test_tabs

pub data Neighbor { client: TestClient, id: Text }
pub data Neighbors { keeper: TestClient, ann: Neighbor, bo: Neighbor, cy: Neighbor }

// They order 3, 3 and 1, at $4.50.
pub fn Neighbors.new() -> Neighbors {
  keeper = signed_in("admin")
  set_price(keeper, 4.5)
  (ann, bo, cy) = (regular(keeper, "ann", 3), regular(keeper, "bo", 3), regular(keeper, "cy", 1))
  Neighbors {
    keeper,
    ann: Neighbor { client: ann.0, id: ann.1 },
    bo: Neighbor { client: bo.0, id: bo.1 },
    cy: Neighbor { client: cy.0, id: cy.1 },
  }
}

// Ann gets 2, Bo 2 and Cy 1.
pub fn after_first_week() -> Neighbors {
  neighbors = Neighbors()
  confirm_week(neighbors.keeper, 5)
  neighbors
}

pub fn Neighbors.balances(self) -> List<Money> {
  [@ann.id, @bo.id, @cy.id].map(id => @keeper.send(Server.overview.of(id)).statement.balance)
}

test "a week's total is shown before it's confirmed, and a later price leaves it alone" {
  play(() => {
    neighbors = Neighbors()
    Neighbors { keeper, bo, .. } = neighbors
    var tab = keeper.open_tab("/week")
    tab.type("Cartons on hand", "5")
    expect tab.texts(css(".total dd")) == ["$22.50"]
    tab.click("Confirm the week")
    expect tab.has_text(css("dialog"), "That comes to $22.50.")
    tab.click("Confirm")
    tab.close()
    expect neighbors.balances() == [9, 9, 4.5]

    set_price(keeper, 5)
    bo.client.send(skip_week(bo.id, 1))
    pass_weeks(1)
    confirm_week(keeper, 9)
    expect neighbors.balances() == [24, 9, 9.5]
    tab = keeper.open_tab("/history")
    expect tab.texts(css("td:last-child")) == ["$20.00", "$22.50"]

    set_price(keeper, 5, sign: "£")
    tab.visit("/history/{week(0)}")
    expect tab.texts(css(".total dd")) == ["£22.50"]
  })
}

test "a price that changes while the keeper is being asked stops their answer" {
  play(() => {
    keeper = Neighbors().keeper
    tab = keeper.open_tab("/week")
    tab.type("Cartons on hand", "5")
    tab.click("Confirm the week")
    set_price(keeper, 5)
    wait(5s)
    tab.click("Confirm")
    expect tab.is_visible(orders_changed) and tab.texts(css(".total dd")) == ["$25.00"]
    expect keeper.send(Server.history.current()) is none
    press_confirm(tab)
    expect keeper.send(Server.history.current())?.totals.charged == 25
  })
}

test "a price that's changed back stops one press, if the screen has shown the other" {
  play(() => {
    keeper = Neighbors().keeper
    tab = keeper.open_tab("/week")
    tab.type("Cartons on hand", "5")
    set_price(keeper, 5)
    wait(5s)
    set_price(keeper, 4.5)
    wait(5s)
    press_confirm(tab)
    expect tab.is_visible(orders_changed)
    press_confirm(tab)
    expect keeper.send(Server.history.current())?.totals.charged == 22.5
  })
}
