// Short stories that each cross several features, with answers from the owner or from README.md.
import test_tabs { css, open_tab }
import server/scenarios { checkpoint, wait }
import ./helpers {
  Neighbors, after_first_week, confirm_week, give_price, let_in, listing_of, mailed_to,
  missed_in_line, newcomer, press_confirm, recording, save_details, sign_in_by_form, signed_in,
  statement_in,
}
import ./history
import ./households { Details }
import ./main { pass_weeks, play, week }
import ./overview
import ./people
import ./roster
import ./round

with scenarios, test_tabs

test "the first week in README.md goes as it says" {
  play(() => {
    tab = open_tab("/")
    sign_in_by_form(tab, "admin", "a-password")
    tab.click("Flock")
    tab.type("Price of a carton", "4.50")
    tab.click("Save")
    tab.click("Households")
    for (name, cartons) in [("Ann", 3), ("Bo", 3), ("Cy", 1)] {
      tab.type("Household name", name)
      tab.type("Cartons a week", "{cartons}")
      tab.click("Add to the round")
    }

    tab.click("This week")
    tab.type("Cartons on hand", "5")
    expect tab.texts(css(".total dd")) == ["$22.50"]
    press_confirm(tab)
    expect tab.texts(css(".packing :is(.name, .portion, .dues span)"))
        .chunks(3)
        .map(it => it.join(" | "))
      == [
        "Ann | 2 of 3 | $9.00 charged",
        "Bo | 2 of 3 | $9.00 charged",
        "Cy | 1 of 1 | $4.50 charged",
      ]
    expect tab.texts(css(".next small"))
      == ["1 missed before", "1 missed before", "None missed before"]

    tab.click("Paid by Household 1 (Ann)")
    tab.click("Money")
    expect tab.texts(css(".balances .name")) == ["Bo", "Cy"]
    expect tab.texts(css(".amounts dd"))[0] == "$13.50"
  })
}

test "a household plans its weeks while it's waiting, and they count once it's let in" {
  play(() => {
    keeper = Neighbors().keeper
    _ = keeper.send(Server.roster.add("Gran", 2))
    di = newcomer("di", 2)
    di.set_own_number(week(0), 4)
    di.skip_week(1)
    expect keeper.send(Server.round.sheet()).line.map(it => copy it.name)
      == ["ann", "bo", "cy", "Gran"]

    let_in(keeper, "di")
    confirm_week(keeper, 20)
    tab = keeper.open_tab("/week")
    expect tab.texts(css(".packing .household"))[3..] == ["Household 4 Gran", "Household 5 di"]
    expect tab.texts(css(".packing .portion"))[3..] == ["2 of 2", "4 of 4"]
    expect tab.texts(css(".dues strong"))[4] == "$18.00 owed"
    expect tab.texts(css(".figures dd")) == ["13", "13", "0", "7"]
    expect tab.texts(css(".total dd")) == ["$58.50"]
    expect tab.texts(css(".next .name"))[4] == "di"
    expect tab.texts(css(".next .portion"))[4] == "Skipped"
  })
}

test "a confirmed week keeps a household's old name, and the other lists have its new one" {
  play(() => {
    Neighbors { keeper, bo, .. } = after_first_week()
    save_details(bo.client, bo.id, Details { name: "The Birches", cartons: 3 })
    tab = keeper.open_tab("/week")
    for screen in ["/history/2027-03-01", "/week"] {
      tab.visit(screen)
      expect tab.texts(css(".packing .household"))[1] == "Household 2 bo"
    }

    renamed = "Household 2 The Birches"
    expect tab.texts(css(".next .household"))[1] == renamed
    tab.visit("/households")
    expect tab.texts(css(".on_round .household"))[2] == renamed
    tab.visit("/money")
    expect tab.texts(css(".balances .household"))[1] == renamed
    expect tab.texts(css(".balances td:last-child"))[1] == "$9.00 owed"
  })
}

test "voiding what Paid recorded brings Paid back, and leaves the tick" {
  play(() => {
    Neighbors { keeper, ann, .. } = after_first_week()
    tab = keeper.open_tab("/week")
    tab.click("Collected by Household 1 (ann)")
    tab.click("Paid by Household 1 (ann)")
    tab.visit("/households/{ann.id}")
    tab.click("Void the payment of $9.00")
    tab.click("Void it")

    tab.visit("/week")
    expect tab.is_checked("Collected by Household 1 (ann)")
    expect tab.texts(css(".dues strong"))[0] == "$9.00 owed"
    tab.click("Paid by Household 1 (ann)")
    expect tab.texts(css(".dues strong"))[0] == "Nothing owed"
    expect statement_in(ann.client.open_tab("/")) == [
      "Payment | Mar 1, 2027 | −$9.00",
      "Payment Void | Mar 1, 2027 | −$9.00",
      "2 cartons at $4.50 | Week of Mar 1, 2027 | $9.00",
    ]
  })
}

test "a household with free eggs is still emailed what it owes" {
  play(() => {
    Neighbors { keeper, cy, .. } = Neighbors()
    give_price(keeper, cy.id, 0)
    keeper.send(recording(cy.id, :extra_charge, 2))
    since = checkpoint()
    confirm_week(keeper, 7)
    wait(1m)
    expect mailed_to("cy", since) == [
      "You have 1 carton for the week of March 1, which is your whole order.",
      "As of March 1, you owe $2.00.",
      "You're number 3 of 3 in line for the week of March 8.",
    ]
  })
}

test "a week that's never confirmed leaves nothing behind, even with an own number" {
  play(() => {
    neighbors = Neighbors()
    neighbors.ann.set_own_number(week(0), 5)
    pass_weeks(1)
    tab = neighbors.keeper.open_tab("/week")
    expect tab.texts(css(".line .portion")) == ["Wants 3", "Wants 3", "Wants 1"]
    expect missed_in_line(neighbors.keeper) == ["ann 0", "bo 0", "cy 0"]
    expect neighbors.keeper.send(Server.history.summaries()).is_empty()
    expect neighbors.balances() == [0, 0, 0]
  })
}

test "a household that's disabled and comes back keeps its number, place, price and plans" {
  play(() => {
    Neighbors { keeper, bo, .. } = Neighbors()
    give_price(keeper, bo.id, 4)
    bo.set_own_number(week(2), 5)
    confirm_week(keeper, 4)
    keeper.send(Server.people.set_disabled(bo.id, true))
    pass_weeks(1)
    confirm_week(keeper, 20)
    keeper.send(Server.people.set_disabled(bo.id, false))
    expect listing_of(keeper, "bo").status == :off_round

    let_in(keeper, "bo")
    pass_weeks(1)
    confirm_week(keeper, 20)
    tab = keeper.open_tab("/week")
    first =
      css(".packing li:first-child :is(.household, small, .portion, .dues span, .dues strong)")
    expect tab.texts(first)
      == ["Household 2 bo", "2 missed before", "5 of 5", "$20.00 charged", "$24.00 owed"]
  })
}

test "one large order in a lean week buys a lasting lead" {
  set_time_limit(2m)
  play(() => {
    Neighbors { keeper, ann, bo, cy } = Neighbors()
    is_large = each(true, false)
    if is_large { bo.set_own_number(week(0), 12) }
    confirm_week(keeper, 3)
    for _ in 0..10 {
      pass_weeks(1)
      confirm_week(signed_in("admin"), 4)  // A session doesn't last this long.
    }

    got = [ann, bo, cy].map(neighbor => {
      signed_in("admin").send(Server.overview.of(neighbor.id)).past[1..].sum(it => it.got)
    })

    expect got == if is_large { [11, 19, 10] } else { [15, 15, 10] }
  })
}
