// What confirming a week charges.
import test_tabs { css }
import server/scenarios { wait }
import ../share/refusals { orders_changed }
import ./helpers { Neighbors, confirm_week, press_confirm, set_price }
import ./history
import ./main { pass_weeks, play, week }

with scenarios, test_tabs

test "a week's total is shown before it's confirmed, and a later price leaves it alone" {
  play(() => {
    neighbors = Neighbors()
    Neighbors { keeper, bo, .. } = neighbors
    var tab = keeper.open_tab("/week")
    tab.type("Cartons on hand", "5")
    expect tab.texts(css(".total dd")) == ["$22.50"]
    tab.click("Confirm the week")
    expect tab.has_text(css("dialog"), "That comes to $22.50.")
    tab.click("Confirm")
    tab.close()
    expect neighbors.balances() == [9, 9, 4.5]

    set_price(keeper, 5)
    bo.skip_week(1)
    pass_weeks(1)
    confirm_week(keeper, 9)
    expect neighbors.balances() == [24, 9, 9.5]
    tab = keeper.open_tab("/history")
    expect tab.texts(css("td:last-child")) == ["$20.00", "$22.50"]

    set_price(keeper, 5, sign: "£")
    tab.visit("/history/{week(0)}")
    expect tab.texts(css(".total dd")) == ["£22.50"]
  })
}

test "a price that changes while the keeper is being asked stops their answer" {
  play(() => {
    keeper = Neighbors().keeper
    tab = keeper.open_tab("/week")
    tab.type("Cartons on hand", "5")
    tab.click("Confirm the week")
    set_price(keeper, 5)
    wait(5s)
    tab.click("Confirm")
    expect tab.is_visible(orders_changed) and tab.texts(css(".total dd")) == ["$25.00"]
    expect keeper.send(Server.history.current()) is none
    press_confirm(tab)
    expect keeper.send(Server.history.current())?.totals.charged == 25
  })
}

test "a price that's changed back stops one press, if the screen has shown the other" {
  play(() => {
    keeper = Neighbors().keeper
    tab = keeper.open_tab("/week")
    tab.type("Cartons on hand", "5")
    set_price(keeper, 5)
    wait(5s)
    set_price(keeper, 4.5)
    wait(5s)
    press_confirm(tab)
    expect tab.is_visible(orders_changed)
    press_confirm(tab)
    expect keeper.send(Server.history.current())?.totals.charged == 22.5
  })
}
