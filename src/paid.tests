// Money on the packing list.
import tasks
import test_tabs { css }
import server/scenarios { wait }
import ./helpers { Neighbors, after_first_week, confirm_week, give_price, invited, recording }
import ./ledger
import ./main { pass_weeks, play, week }

with scenarios

test "a packing list has that week's charges and today's balances" with test_tabs {
  play(() => {
    neighbors = after_first_week()
    Neighbors { keeper, bo, cy, .. } = neighbors
    pass_weeks(1)
    confirm_week(keeper, 1)
    keeper.send(recording(bo.id, :payment, 10))
    tab = keeper.open_tab("/history/{week(0)}")
    expect tab.texts(css(".dues span")) == ["$9.00 charged", "$9.00 charged", "$4.50 charged"]
    expect tab.texts(css(".dues strong")) == ["$13.50 owed", "$1.00 in credit", "$4.50 owed"]
    expect not tab.is_visible("Paid by Household 2 (bo)")

    tab.click("Collected by Household 1 (ann)")
    keeper.send(recording(cy.id, :extra_charge, 2))
    wait(5s)
    tab.click("Paid by Household 3 (cy)")
    expect tab.is_visible("Recorded $6.50 from Household 3 (cy).")
    expect neighbors.balances() == [13.5, -1, 0]
  })
}

test "if two keepers both press Paid, one is told that the balance has changed" with test_tabs {
  play(() => {
    neighbors = after_first_week()
    (first, second) =
      (neighbors.keeper.open_tab("/week"), invited("helper", :staff).0.open_tab("/week"))
    second.set_network(:late_request(1s))
    second.click("Paid by Household 1 (ann)")
    first.click("Paid by Household 1 (ann)")
    wait(5s)
    expect second.has_text(css("body"), "The balance has changed")
    expect neighbors.balances() == [0, 9, 4.5]
    for tab in [first, second] {
      expect tab.texts(css(".dues strong"))[0] == "Nothing owed"
      expect not tab.is_visible("Paid by Household 1 (ann)")
      expect not tab.is_checked("Collected by Household 1 (ann)")
    }
  })
}

test "of two presses of Paid that arrive at once, one is recorded" {
  play(() => {
    neighbors = after_first_week()
    keepers = [copy neighbors.keeper, invited("helper", :staff).0]
    simulate(only: [], () => {
      is_done = tasks.map_index(
        2,
        i => keepers[i].post_call(Server.ledger.pay_off(neighbors.ann.id, 9)).status() == 200,
      )
      expect is_done[0] != is_done[1] and neighbors.balances() == [0, 9, 4.5]
    })
  })
}

test "Paid counts once, whatever the network does" with test_tabs {
  play(() => {
    neighbors = after_first_week()
    tab = neighbors.keeper.open_tab("/week")
    tab.set_network(each(:lost_request(1), :lost_reply(1), :repeat(5s)))
    tab.click("Paid by Household 1 (ann)")
    wait(45s)
    expect neighbors.balances() == [0, 9, 4.5] and not tab.screen().contains("has changed")
  })
}

test "Paid clears more than can be typed" with test_tabs {
  play(() => {
    neighbors = Neighbors()
    Neighbors { keeper, ann, .. } = neighbors
    ann.reorder(from: 3, to: 12)
    give_price(keeper, ann.id, 999.99)
    confirm_week(keeper, 16)
    tab = keeper.open_tab("/week")
    expect tab.is_visible("$11,999.88 owed")
    tab.click("Paid by Household 1 (ann)")
    expect neighbors.balances() == [0, 13.5, 4.5]
  })
}

test "Paid is refused for credit, for nothing, for the wrong amount, and to a household" {
  play(() => {
    neighbors = after_first_week()
    Neighbors { keeper, ann, bo, cy } = neighbors
    keeper.send(recording(ann.id, :payment, 10))
    keeper.send(recording(bo.id, :payment, 9))
    for call in [
      Server.ledger.pay_off(ann.id, -1),
      Server.ledger.pay_off(bo.id, 0),
      Server.ledger.pay_off(cy.id, 4),
      Server.ledger.pay_off("nobody", 0),
    ] {
      expect keeper.send(call) fails e and e.kind is :invalid
    }

    expect cy.client.send(Server.ledger.pay_off(cy.id, 4.5)) fails e and e.kind is :forbidden
    expect neighbors.balances() == [-1, 0, 4.5]
  })
}
