// A household's statement, and the keeper's forms beside it.
import test_tabs { BrowserTab, css }
import server/scenarios { kill, start, wait }
import ./helpers {
  Neighbors, after_first_week, confirm_week, give_price, invited, missed_in_line, recording,
  set_price, set_zone, statement_in,
}
import ./main { pass_weeks, play }

with scenarios, test_tabs

fn balance_in(tab: BrowserTab) -> Text { copy tab.texts(css(".account dd"))[1] }

fn record_by_form(tab: BrowserTab, kind: EntryKind, amount: Str, note: Str = "") {
  tab.type("Kind", kind.name)
  tab.type("Amount", amount)
  tab.type("Note", note)
  tab.click("Record")
}

test "a statement has each week's charge at that week's price, and none of nothing" {
  play(() => {
    Neighbors { keeper, ann, bo, cy } = after_first_week()
    set_price(keeper, 5)
    bo.skip_week(1)
    give_price(keeper, cy.id, 0)
    pass_weeks(1)
    confirm_week(keeper, 9)
    tab = ann.client.open_tab("/")
    expect tab.texts(css(".account dd")) == ["$5.00 a carton", "$24.00 owed"]
    expect statement_in(tab) == [
      "3 cartons at $5.00 | Week of Mar 8, 2027 | $15.00",
      "2 cartons at $4.50 | Week of Mar 1, 2027 | $9.00",
    ]
    expect statement_in(bo.client.open_tab("/")).size == 1
    expect statement_in(cy.client.open_tab("/"))
      == ["1 carton at $4.50 | Week of Mar 1, 2027 | $4.50"]
  })
}

test "each kind of entry moves the balance its own way, and only its household reads the note" {
  play(() => {
    neighbors = after_first_week()
    Neighbors { keeper, ann, bo, cy } = neighbors
    tab = keeper.open_tab("/households/{ann.id}")
    expect tab.is_visible("The note is optional, and the household can read it.")
    record_by_form(tab, :payment, "20")
    expect balance_in(tab) == "$11.00 in credit"
    tab.visit("/households/{bo.id}")
    record_by_form(tab, :write_off, "4.5", "Cracked box")
    tab.visit("/households/{cy.id}")
    record_by_form(tab, :extra_charge, "12.00")
    expect neighbors.balances() == [-11, 4.5, 16.5]
    expect missed_in_line(keeper) == ["ann 1", "bo 1", "cy 0"]

    own = bo.client.open_tab("/")
    expect own.is_visible("Cracked box") and own.is_visible("−$4.50")
    expect not own.is_visible("Record") and own.count(css(".statement button")) == 0
    for other in [ann, cy] {
      expect not other.client.open_tab("/").received_text().contains("Cracked")
    }

    tab.visit("/households/{ann.id}")
    record_by_form(tab, :refund, "11")
    expect balance_in(tab) == "Nothing owed"
  })
}

test "an amount or a note that doesn't fit is refused" {
  play(() => {
    Neighbors { keeper, ann, .. } = Neighbors()
    tab = keeper.open_tab("/households/{ann.id}")
    for amount in ["0", "10000", "4.505", "-1", "four", ""] {
      record_by_form(tab, :payment, amount)
      expect tab.count(css(".field-error")) == 1
    }

    record_by_form(tab, :payment, "1", "é".repeat(101))
    expect tab.is_visible("Keep it to 100 characters.") and statement_in(tab).is_empty()
    record_by_form(tab, :payment, "9999.99", "é".repeat(100))
    expect balance_in(tab) == "$9,999.99 in credit"
  })
}

test "a mistake is voided once, a lost reply counts once, and a second payment counts" {
  play(() => {
    Neighbors { keeper, bo, .. } = after_first_week()
    (tab, other) = (
      keeper.open_tab("/households/{bo.id}"),
      invited("helper", :staff).0.open_tab("/households/{bo.id}"),
    )
    record_by_form(tab, :payment, "90")
    expect balance_in(tab) == "$81.00 in credit"
    wait(5s)
    other.set_network(:late_request(1s))
    for asking in [other, tab] {
      asking.click("Void the payment of $90.00")
      asking.click("Void it")
    }

    wait(5s)
    expect balance_in(other) == "$9.00 owed" and other.count(css(".form-error, #notices *")) == 0

    tab.set_network(:lost_reply(1))
    record_by_form(tab, :payment, "4")
    wait(45s)
    expect balance_in(tab) == "$5.00 owed"
    record_by_form(tab, :payment, "4")
    expect balance_in(tab) == "$1.00 owed"

    kill()
    start([])
    own = bo.client.open_tab("/")
    expect balance_in(own) == "$1.00 owed"
    expect statement_in(own) == [
      "Payment | Mar 1, 2027 | −$4.00",
      "Payment | Mar 1, 2027 | −$4.00",
      "Payment Void | Mar 1, 2027 | −$90.00",
      "2 cartons at $4.50 | Week of Mar 1, 2027 | $9.00",
    ]
  })
}

test "an entry whose reply is lost isn't recorded again after a reload" {
  play(() => {
    neighbors = after_first_week()
    tab = neighbors.keeper.open_tab("/households/{neighbors.bo.id}")
    tab.set_network(:lost_reply(1000))
    record_by_form(tab, :payment, "4")
    wait(each(1s, 2m))
    tab.reload()
    tab.set_network(:ok)
    wait(15s)
    expect tab.is_visible("The form that you sent before this page loaded was saved.")
    tab.click("Record")
    wait(15s)
    expect neighbors.balances() == [9, 5, 4.5]
  })
}

test "an entry has the keeper's date, and keeps its place among the weeks if the date goes back" {
  play(() => {
    Neighbors { keeper, ann, .. } = Neighbors()
    wait(24h)
    keeper.send(recording(ann.id, :payment, 1))
    confirm_week(keeper, 5)
    set_zone(keeper, "Pacific/Honolulu")
    keeper.send(recording(ann.id, :payment, 2))
    pass_weeks(1)
    confirm_week(keeper, 1)
    expect statement_in(ann.client.open_tab("/")) == [
      "1 carton at $4.50 | Week of Mar 8, 2027 | $4.50",
      "Payment | Mar 1, 2027 | −$2.00",
      "2 cartons at $4.50 | Week of Mar 1, 2027 | $9.00",
      "Payment | Mar 2, 2027 | −$1.00",
    ]
  })
}
