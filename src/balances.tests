import test_tabs { BrowserTab, css }
import server/scenarios { TestClient, wait }
import ./helpers { Neighbors, after_first_week, confirm_week, give_price, recording, signed_in }
import ./ledger
import ./main { play }
import ./people
import ./roster

with scenarios, test_tabs

fn listed_in(tab: BrowserTab) -> List<Text> {
  tab.texts(css(".balances :is(.badge, .name, td:last-child)"))
    .chunks(3)
    .map(row => row.join(" | "))
}

test "most owed is first, and what's owed and what's in credit are totaled apart" {
  play(() => {
    Neighbors { keeper, ann, bo, cy } = after_first_week()
    keeper.send(recording(ann.id, :payment, 20))
    keeper.send(recording(bo.id, :write_off, 4.5, "Cracked box"))
    keeper.send(recording(cy.id, :extra_charge, 12))
    tab = keeper.open_tab("/week")
    tab.click("Money")
    expect listed_in(tab) == [
      "Household 3 | cy | $16.50 owed",
      "Household 2 | bo | $4.50 owed",
      "Household 1 | ann | $11.00 in credit",
    ]
    expect tab.texts(css(".amounts dd")) == ["$21.00", "$11.00"]

    keeper.send(recording(ann.id, :refund, 11))
    wait(5s)
    expect tab.texts(css(".balances .name")) == ["cy", "bo"]
    expect tab.texts(css(".amounts dd")) == ["$21.00", "$0.00"]
  })
}

test "a tie goes by sign-up number" {
  play(() => {
    Neighbors { keeper, ann, bo, cy } = Neighbors()
    give_price(keeper, cy.id, 0)
    give_price(keeper, bo.id, 4)
    keeper.send(recording(ann.id, :payment, 1))
    confirm_week(keeper, 5)
    keeper.send(recording(keeper.send(Server.roster.add("Ada", 1)), :extra_charge, 8))
    expect listed_in(keeper.open_tab("/money")) == [
      "Household 1 | ann | $8.00 owed",
      "Household 2 | bo | $8.00 owed",
      "Household 4 | Ada | $8.00 owed",
    ]
  })
}

test "a household that never collects and is disabled stays listed until it pays" {
  play(() => {
    Neighbors { keeper, ann, bo, cy } = after_first_week()
    for neighbor in [ann, bo] { keeper.send(Server.ledger.pay_off(neighbor.id, 9)) }
    keeper.send(Server.people.set_disabled(cy.id, true))
    tab = keeper.open_tab("/money")
    expect listed_in(tab) == ["Household 3 | cy | $4.50 owed"]
    tab.click("Household 3 cy")
    tab.type("Amount", "4.50")
    tab.click("Record")
    tab.click("Money")
    expect tab.is_visible("Nobody owes anything, and nobody is in credit.")
  })
}

test "a household can't open Money" {
  play(() => {
    ann = after_first_week().ann.client
    expect ann.send(Server.balances.list()) fails e and e.kind is :forbidden
    expect not ann.open_tab("/").is_visible("Money")
    expect not ann.open_tab("/money").screen().contains("$")
  })
}

// Each owes $1.00.
fn add_debtors(keeper: TestClient, count: Size) -> List<Text> {
  List.filled_by(count, number => {
    id = keeper.send(Server.roster.add("House {number}", 1))
    keeper.send(recording(id, :extra_charge, 1))
    id
  })
}

// Goes back to the table's first page, and then reads each up to the last.
fn names_on_every_page(tab: BrowserTab) -> List<Text> {
  while can_press(tab, "Previous page") { tab.click("Previous page") }
  var found = tab.texts(css(".balances .name"))
  while can_press(tab, "Next page") {
    tab.click("Next page")
    found += tab.texts(css(".balances .name"))
  }

  found
}

fn can_press(tab: BrowserTab, button: Str) -> Bool {
  tab.is_visible(button) and tab.is_enabled(button)
}

test "every household that owes can be reached as the list gets shorter" {
  play(() => {
    keeper = signed_in("admin")
    ids = add_debtors(keeper, 26)
    tab = keeper.open_tab("/money")
    tab.type("Rows per page", "10")
    for (paid, left) in [(1, 25), (14, 11)] {
      for id in ids[left..left + paid] { keeper.send(Server.ledger.pay_off(id, 1)) }
      wait(5s)
      expect tab.texts(css(".amounts dd"))[0] == "${left}.00"
      expect names_on_every_page(tab) == List.filled_by(left, it => Text("House {it}"))
    }
  })
}

type Owing = Int where 1 <= it <= 30

table PageSize | label: Str {
  small        | "10"
  usual        | "25"
  large        | "50"
}

test "all who owe can be reached, whatever the size of a page and however the list changes" (
  rounds: [(PageSize, Owing); 3],
) {
  set_time_limit(2m)
  play(() => {
    keeper = signed_in("admin")
    ids = add_debtors(keeper, 30)
    tab = keeper.open_tab("/money")
    var owed = ids.size
    for (size, owing) in rounds {
      if tab.is_visible("Rows per page") { tab.type("Rows per page", size.label) }
      for id in ids[min(owed, owing)..max(owed, owing)] {
        keeper.send(recording(id, if owing < owed { :payment } else { :extra_charge }, 1))
      }

      owed = owing
      wait(5s)
      expect names_on_every_page(tab) == List.filled_by(owing, it => Text("House {it}"))
    }
  })
}
