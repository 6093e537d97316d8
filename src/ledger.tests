import tasks
import test_tabs { css }
import server/scenarios { kill, start, wait }
import ../share/refusals { orders_changed }
import ./helpers {
  Neighbors, after_first_week, confirming, give_price, invited, newcomer, press_confirm, pricing,
  recording, set_price, take_off,
}
import ./history
import ./main { play }
import ./overview
import ./people
import ./roster

with scenarios

test "a keeper gives a household its own price, and removes it" with test_tabs {
  play(() => {
    Neighbors { keeper, cy, .. } = Neighbors()
    tab = keeper.open_tab("/households/{cy.id}")
    for (typed, shown) in [("0", "$0.00"), ("4.505", "$0.00"), ("1000", "$0.00"), ("", "$4.50")] {
      tab.type("Own price", typed)
      tab.click("Save price")
      expect tab.is_visible("{shown} a carton")
    }

    give_price(keeper, cy.id, 3.75)
    own = cy.client.open_tab("/")
    expect own.is_visible("$3.75 a carton") and not own.is_visible("Save price")
    tab.visit("/week")
    expect tab.texts(css(".dues")) == ["$4.50 a carton", "$4.50 a carton", "$3.75 a carton"]
    expect cy.client.send(pricing(keeper, cy.id, 0)) fails e and e.kind is :forbidden
  })
}

test "a new own price stops a confirmation, even if its household is skipping" {
  play(() => {
    Neighbors { keeper, cy, .. } = Neighbors()
    cy.skip_week(0)
    stale = confirming(keeper, 5)
    give_price(keeper, cy.id, 4)
    expect keeper.send(stale) fails e and e.message == orders_changed
  })
}

test "a confirmation goes through if nobody in the line ends up with a different price" {
  play(() => {
    Neighbors { keeper, ann, bo, cy } = Neighbors()
    drawn = confirming(keeper, 5)
    for neighbor in [ann, bo, cy] { give_price(keeper, neighbor.id, 4.5) }
    set_price(keeper, 9)
    keeper.send(drawn)
    expect keeper.send(Server.history.current())?.totals.charged == 22.5
  })
}

test "a new own price stops an older screen, and a payment doesn't" with test_tabs {
  play(() => {
    neighbors = Neighbors()
    Neighbors { keeper, ann, bo, cy } = neighbors
    give_price(keeper, cy.id, 0)
    tab = keeper.open_tab("/week")
    tab.type("Cartons on hand", "5")
    expect tab.texts(css(".total dd")) == ["$18.00"]
    stale = confirming(keeper, 5)
    give_price(invited("helper", :staff).0, bo.id, 4)
    expect keeper.send(stale) fails e and e.message == orders_changed
    expect neighbors.balances() == [0, 0, 0]

    tab.reload()
    tab.type("Cartons on hand", "5")
    expect tab.texts(css(".total dd")) == ["$17.00"]
    keeper.send(recording(ann.id, :payment, 1))
    keeper.send(recording(bo.id, :payment, 2))
    keeper.send(Server.ledger.void(bo.id, 0))
    wait(5s)
    press_confirm(tab)
    expect neighbors.balances() == [8, 8, 0]

    give_price(keeper, cy.id, none)
    expect cy.client.open_tab("/").texts(css(".account dd")) == ["$4.50 a carton", "Nothing owed"]
  })
}

test "an entry can be recorded for any household, and for nobody else" {
  play(() => {
    Neighbors { keeper, ann, bo, .. } = Neighbors()
    di = newcomer("di")
    take_off(keeper, "ann")
    keeper.send(Server.people.set_disabled(bo.id, true))
    for id in [ann.id, bo.id, di.id, keeper.send(Server.roster.add("Gran", 1))] {
      keeper.send(recording(id, :extra_charge, 0.01))
      expect keeper.send(Server.overview.of(id)).statement.balance == 0.01
    }

    expect keeper.send(recording("nobody", :payment, 1)) fails e and e.kind is :not_found
    expect keeper.send(Server.ledger.void(ann.id, 1)) fails e and e.kind is :not_found
  })
}

test "a household can't record or void an entry, even its own" {
  play(() => {
    Neighbors { keeper, ann, .. } = Neighbors()
    keeper.send(recording(ann.id, :extra_charge, 5))
    expect ann.client.send(recording(ann.id, :payment, 5)) fails e and e.kind is :forbidden
    expect ann.client.send(Server.ledger.void(ann.id, 0)) fails e and e.kind is :forbidden
  })
}

test "keepers who record and void at once lose nothing, and void an entry once" {
  play(() => {
    neighbors = after_first_week()
    (keepers, bo) = ([copy neighbors.keeper, invited("helper", :staff).0], neighbors.bo)
    keepers[0].send(recording(bo.id, :payment, 90))
    attempts = [Server.ledger.void(bo.id, 0), recording(bo.id, :payment, 4)]
    simulate(only: [], () => {
      statuses = tasks.map_index(4, i => keepers[i % 2].post_call(attempts[i / 2]).status())
      expect statuses == [200, 200, 200, 200] and neighbors.balances() == [9, 1, 4.5]
    })
  })
}

test "an entry is saved once, even if the server crashes or its disk fails" {
  set_time_limit(5m)
  play(() => {
    neighbors = after_first_week()
    same_call = neighbors.keeper.with_header("idempotency-key", "payment")
    call = recording(neighbors.bo.id, :payment, 4)
    _ = simulate(() => same_call.post_call(call))
    same_call.send(call)
    kill()
    start([])
    same_call.send(call)
    expect neighbors.balances() == [9, 5, 4.5]
  })
}
