import test_tabs { css }
import server/scenarios
import ./account { signed_in }
import ./households { reorder }
import ./main { play, week }
import ./roster { regular }
import ./round { confirm_week }

with scenarios

test "a confirmed week stays as it was dealt, while the next week's line moves on" with test_tabs {
  play(() => {
    keeper = signed_in("admin")
    ((ann, id), _) = (regular(keeper, "ann", 2), regular(keeper, "bo", 3))
    confirm_week(keeper, 3)
    _ = ann.send(reorder(id, "ann", from: 2, to: 5))

    tab = keeper.open_tab("/week")
    expect tab.is_visible("Confirmed") and not tab.is_visible("Confirm the week")
    expect tab.texts(css(".figures dd")) == ["5", "3", "2", "0"]
    expect tab.texts(css(".packing a")) == ["ann", "bo"]
    expect tab.texts(css(".packing .portion")) == ["2 of 2", "1 of 3"]
    expect tab.is_visible("The line for Mar 8 – 14")
    expect tab.texts(css(".next a")) == ["bo", "ann"]
    expect tab.texts(css(".next .portion")) == ["Wants 3", "Wants 5"]
  })
}

test "the keeper ticks off the households that had something to collect" with test_tabs {
  play(() => {
    keeper = signed_in("admin")
    ((ann, _), _, _) =
      (regular(keeper, "ann", 2), regular(keeper, "bo", 3), regular(keeper, "cy", 1))
    confirm_week(keeper, 2)
    tab = keeper.open_tab("/week")
    tab.click("Collected by bo")
    tab.reload()
    expect tab.is_visible("Collected by 1 of 2 households")
    expect tab.is_checked("Collected by bo") and not tab.is_checked("Collected by ann")
    tab.click("Collected by bo")
    expect tab.is_visible("Collected by 0 of 2 households")

    expect not tab.is_visible("Collected by cy")
    expect keeper.send(Server.history.set_collected(3, week(0), true)) fails e
      and e.message == "There's nothing to collect."
    expect ann.send(Server.history.set_collected(1, week(0), true)) fails e and e.kind is :forbidden
  })
}
