import test_tabs { css, open_blank_tab, open_tab }
import server/scenarios { anonymous }
import ./helpers {
  invited, join_by_form, joined, regular, reordering, sign_in_by_form, signed_in, skipping,
}
import ./main { play, week }
import ./overview
import ./roles { Role }
import ./roster

with scenarios

test "a newcomer creates an account, and asks to join the round" with test_tabs {
  play(() => {
    tab = open_tab("/")
    expect tab.has_text(css(".masthead"), "Egg Round")
    join_by_form(tab, "ann")
    tab.type("Household name", " ")
    tab.click("Ask to join")
    expect tab.is_visible("Enter a name of up to 60 characters.")
    tab.type("Household name", "The Ashes")
    tab.click("Ask to join")
    expect tab.is_visible("Waiting for the keeper to let this household in.")
  })
}

test "whatever their role, someone can ask to join the round, and then keep their order"
    with test_tabs {
  play(() => {
    tab = invited("ann", Role.all[each(0..Role.all.size)]).0.open_tab("/")
    tab.click("Your account")
    tab.click("Ask to join the round")
    tab.type("Household name", "The Ashes")
    tab.click("Ask to join")
    expect tab.is_visible("Waiting for the keeper to let this household in.")

    tab.click("Your account")
    expect not tab.is_visible("Ask to join the round")
    tab.click("Back to the round")
    tab.type("Cartons a week", "3")
    tab.click("Save order")
    tab.click("Skip Mar 1 – 7")
    expect tab.texts(css(".planner span"))[..2] == ["Skipped", "3 cartons"]
  })
}

test "an account has one household, and a visitor has none" {
  play(() => {
    (ann, asking) = (joined("ann"), Server.households.ask_to_join("The Ashes", 2))
    ann.send(asking)
    expect ann.send(asking) fails e and e.message == "You've already asked to join the round."
    expect anonymous().send(asking) fails e and e.kind is :signed_out
  })
}

test "a household changes its order, but not to more than the limit" with test_tabs {
  play(() => {
    ann = regular(signed_in("admin"), "ann", 2)
    tab = ann.client.open_tab("/")
    tab.type("Cartons a week", "13")
    tab.click("Save order")
    expect tab.is_visible("Choose from 0 to 12 cartons.")
    tab.type("Cartons a week", "3")
    tab.type("Household name", "The Ashes")
    tab.click("Save order")
    expect ann.client.send(Server.overview.mine())?.details
      == Details { name: "The Ashes", cartons: 3 }
  })
}

test "an order from one device doesn't overwrite a newer one from another" {
  play(() => {
    ann = regular(signed_in("admin"), "ann", 2)
    ann.reorder(from: 2, to: 4)
    expect ann.reorder(from: 2, to: 1) fails e and e.code == "changed_elsewhere"
    expect ann.client.send(Server.overview.of(ann.id)).details.cartons == 4
  })
}

test "the keeper orders only for a household that has no account" with test_tabs {
  play(() => {
    keeper = signed_in("admin")
    (ann, gran_id) = (regular(keeper, "ann", 2), keeper.send(Server.roster.add("Gran", 1)))
    tab = keeper.open_tab("/households")
    tab.click(css(".name", text: "Gran"))
    tab.type("Cartons a week", "3")
    tab.click("Save order")
    expect keeper.send(Server.overview.of(gran_id)).details.cartons == 3

    tab.visit("/households/{ann.id}")
    expect tab.has_text(css(".order"), "2 cartons a week") and not tab.is_visible("Save order")
    expect keeper.send(reordering(ann.id, "ann", from: 2, to: 0)) fails e and e.kind is :forbidden
    expect tab.is_disabled("Skip Mar 1 – 7")
    expect keeper.send(skipping(ann.id, 0)) fails e and e.kind is :forbidden
  })
}

test "a household can't see or change another's order" {
  play(() => {
    keeper = signed_in("admin")
    (ann, bo) = (regular(keeper, "ann", 2), regular(keeper, "bo", 2))
    for id in [ann.id, keeper.send(Server.roster.add("ann", 2))] {
      expect bo.client.send(Server.overview.of(id)) fails e and e.kind is :not_found
      expect bo.client.send(reordering(id, "ann", from: 2, to: 0)) fails e and e.kind is :not_found
      expect bo.client.send(skipping(id, 0)) fails e and e.kind is :not_found
    }
  })
}

test "a household skips two weeks, and takes one of them back" with test_tabs {
  play(() => {
    tab = regular(signed_in("admin"), "ann", 2).client.open_tab("/")
    tab.click("Skip Mar 8 – 14")
    tab.click("Skip Mar 29 – Apr 4")
    expect tab.texts(css(".planner span"))[..3] == ["2 cartons", "Skipped", "2 cartons"]
    tab.click("Skip Mar 8 – 14")
    expect tab.texts(css(".planner [aria-pressed=true] small")) == ["Mar 29 – Apr 4"]
  })
}

test "a week's name reads properly however the reader writes dates" with test_tabs {
  play(() => {
    (language, in_one_month, in_two) = each(
      ("en-US", "Mar 1 – 7", "Mar 29 – Apr 4"),
      ("en-CA", "Mar 1 – 7", "Mar 29 – Apr 4"),
      ("en-GB", "1 Mar – 7 Mar", "29 Mar – 4 Apr"),
      ("en-AU", "1 Mar – 7 Mar", "29 Mar – 4 Apr"),
      ("en-ZA", "01 Mar – 07 Mar", "29 Mar – 04 Apr"),
    )
    _ = regular(signed_in("admin"), "ann", 2)
    tab = open_blank_tab()
    tab.set_language(language)
    tab.visit("/")
    sign_in_by_form(tab, "ann", "a-password")
    names = tab.texts(css(".planner small"))
    expect (names[0], names[4]) == (in_one_month, in_two)
  })
}

test "only the next twelve weeks can be skipped" {
  play(() => {
    ann = regular(signed_in("admin"), "ann", 2)
    ann.skip_week(11)
    expect ann.skip_week(-1) fails e and e.message == "That week is over."
    for day in [week(12), calendar.days_after(week(0), 1)] {
      expect ann.client.send(Server.households.set_skip(ann.id, day, true)) fails e
        and e.message == "Choose one of the next 12 weeks."
    }
  })
}
