import test_tabs { open_tab }
import server/scenarios { anonymous }
import ./account { join_by_form, joined }
import ./main { play }

with scenarios

test "a newcomer creates an account, and asks to join the round" with test_tabs {
  play(() => {
    tab = open_tab("/")
    join_by_form(tab, "ann")
    tab.type("Household name", " ")
    tab.click("Ask to join")
    expect tab.is_visible("Enter a name of up to 60 characters.")
    tab.type("Household name", "The Ashes")
    tab.click("Ask to join")
    expect tab.is_visible("You've asked to join. The keeper hasn't let you in yet.")
  })
}

test "an account has one household, and a visitor has none" {
  play(() => {
    (ann, asking) = (joined("ann"), Server.households.ask_to_join("The Ashes"))
    ann.send(asking)
    expect ann.send(asking) fails e and e.message == "You've already asked to join the round."
    expect anonymous().send(asking) fails e and e.kind is :signed_out
  })
}
