import test_tabs { BrowserTab, css }
import server/scenarios
import ./helpers { Neighbors, confirm_week, let_in, listing_of, newcomer, save_details, signed_in }
import ./households { Details }
import ./main { play, week }
import ./overview
import ./people

with scenarios

test "the keeper lets one household in, turns one down, and adds one" with test_tabs {
  play(() => {
    (cy, bo, _) = (newcomer("cy", 3), newcomer("bo"), newcomer("di"))
    tab = signed_in("admin").open_tab("/households")
    tab.click("Let in Household 1 (cy)")
    tab.click("Turn down Household 2 (bo)")
    tab.click("Leave them off")
    tab.type("Household name", "Ada")
    tab.click("Add to the round")

    expect tab.texts(css(".wide h2"))
      == ["Waiting to join (1)", "On the round (2)", "Off the round (1)"]
    expect tab.texts(css(".on_round .name")) == ["Ada", "cy"]
    expect tab.texts(css(".on_round small"))
      == ["1 carton a week · you order for them", "3 cartons a week · cy@example.com"]
    expect cy.client.send(Server.overview.mine())?.status == :on_round
    expect bo.client.send(Server.overview.mine())?.status == :off_round
  })
}

test "a household can't let itself in, add another or see the list" {
  play(() => {
    ann = newcomer("ann")
    seen = Seen.of(listing_of(signed_in("admin"), "ann"))
    expect ann.client.send(Server.roster.let_in(seen)) fails e and e.kind is :forbidden
    expect ann.client.send(Server.roster.add("Ann again", 1)) fails e and e.kind is :forbidden
    expect ann.client.send(Server.roster.list()) fails e and e.kind is :forbidden
  })
}

test "a screen that's out of date can't turn down a household that has been let in" {
  play(() => {
    (keeper, _) = (signed_in("admin"), newcomer("ann"))
    seen = Seen.of(listing_of(keeper, "ann"))
    keeper.send(Server.roster.let_in(seen))
    expect keeper.send(Server.roster.take_off(seen)) fails e and e.code == "changed_elsewhere"
  })
}

test "a household is off the round while its account is disabled" {
  play(() => {
    (keeper, _) = (signed_in("admin"), newcomer("ann"))
    let_in(keeper, "ann")
    keeper.send(Server.people.set_disabled(listing_of(keeper, "ann").id, true))
    listing = listing_of(keeper, "ann")
    expect listing.status == :off_round
    expect keeper.send(Server.roster.let_in(Seen.of(listing))) fails e
      and e.message.starts_with("Their account is disabled.")
  })
}

test "each of the keeper's lists tells two of the same name apart, by a number that stays"
    with test_tabs {
  play(() => {
    Neighbors { keeper, bo, .. } = Neighbors()
    save_details(bo.client, bo.id, Details { name: "ann", cartons: 3 })
    (first, second, third) = ("Household 1 ann", "Household 2 ann", "Household 3 cy")
    tab = keeper.open_tab("/week")
    expect listed(tab, ".line") == [first, second, third]
    confirm_week(keeper, 4)

    tab.visit("/households")
    expect listed(tab, ".on_round") == [first, second, third]
    tab.click("Take off Household 1 (ann)")
    expect tab.is_visible("Leave Household 1 (ann) off the round?")
    tab.click("Cancel")
    tab.visit("/week")
    expect listed(tab, ".packing") == [first, second, third]
    expect listed(tab, ".next") == [second, first, third]

    tab.visit("/households")
    tab.click("Take off Household 1 (ann)")
    tab.click("Leave them off")
    expect listed(tab, ".on_round") == [second, third] and listed(tab, ".off_round") == [first]
    tab.visit("/week")
    expect listed(tab, ".next") == [second, third]
    tab.visit("/history/{week(0)}")
    expect listed(tab, ".packing") == [first, second, third]
  })
}

fn listed(tab: BrowserTab, list: Str) -> List<Text> { tab.texts(css("{list} .household")) }
