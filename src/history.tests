import test_tabs { css }
import server/scenarios
import ./helpers { confirm_week, regular, signed_in }
import ./main { pass_weeks, play, week }

with scenarios

test "a confirmed week stays as it was dealt, while the next week's line moves on" with test_tabs {
  play(() => {
    keeper = signed_in("admin")
    (ann, _) = (regular(keeper, "ann", 2), regular(keeper, "bo", 3))
    confirm_week(keeper, 3)
    ann.reorder(from: 2, to: 5)

    tab = keeper.open_tab("/week")
    expect tab.is_visible("Confirmed") and not tab.is_visible("Confirm the week")
    expect tab.texts(css(".figures dd")) == ["5", "3", "2", "0"]
    expect tab.texts(css(".packing .name")) == ["ann", "bo"]
    expect tab.texts(css(".packing .portion")) == ["2 of 2", "1 of 3"]
    expect tab.is_visible("The line for Mar 8 – 14")
    expect tab.texts(css(".next .name")) == ["bo", "ann"]
    expect tab.texts(css(".next .portion")) == ["Wants 3", "Wants 5"]
  })
}

test "the keeper ticks off the households that had something to collect" with test_tabs {
  play(() => {
    keeper = signed_in("admin")
    (ann, _, _) = (regular(keeper, "ann", 2), regular(keeper, "bo", 3), regular(keeper, "cy", 1))
    confirm_week(keeper, 2)
    tab = keeper.open_tab("/week")
    tab.click("Collected by Household 2 (bo)")
    tab.reload()
    expect tab.is_visible("Collected by 1 of 2 households")
    expect tab.is_checked("Collected by Household 2 (bo)")
      and not tab.is_checked("Collected by Household 1 (ann)")
    tab.click("Collected by Household 2 (bo)")
    expect tab.is_visible("Collected by 0 of 2 households")

    expect not tab.is_visible("Collected by Household 3 (cy)")
    expect keeper.send(Server.history.set_collected(3, week(0), true)) fails e
      and e.message == "There's nothing to collect."
    expect ann.client.send(Server.history.set_collected(1, week(0), true)) fails e
      and e.kind is :forbidden
  })
}

test "the history has each confirmed week in a chart and a table" with test_tabs {
  play(() => {
    keeper = signed_in("admin")
    at_first = keeper.open_tab("/history")
    expect at_first.is_visible("Each week that you confirm will be kept here.")
    at_first.close()
    _ = (regular(keeper, "ann", 3), regular(keeper, "bo", 4))
    confirm_week(keeper, 10)
    pass_weeks(2)
    confirm_week(keeper, 5)

    var tab = keeper.open_tab("/history")
    expect tab.texts(css("td")).chunks(6).map(row => row.join(" | "))
      == ["Mar 15, 2027 | 7 | 5 | 2 | 0 | $0.00", "Mar 1, 2027 | 7 | 7 | 0 | 3 | $0.00"]
    expect tab.texts(css(".chart small")) == ["Mar 1", "Mar 15"]
    expect tab.texts(css(".bar .bar-dealt")) == ["7", "5"]
    expect tab.attribute(css(".bar .bar-spare"), "style") == "height: 30%;"
    expect tab.attribute(css(".bar .bar-short"), "style") == "height: 20%;"

    // A lean week can be the tallest bar too.
    _ = regular(keeper, "cy", 9)
    tab.close()
    pass_weeks(1)
    confirm_week(keeper, 0)
    tab = keeper.open_tab("/history")
    expect tab.attribute(css(".bar .bar-short", text: "16"), "style") == "height: 100%;"

    tab.click("Mar 1, 2027")
    expect tab.texts(css(".portion")) == ["3 of 3", "4 of 4"]
    tab.visit("/history/2027-03-08")
    expect tab.is_visible("That week hasn't been confirmed.")
  })
}
