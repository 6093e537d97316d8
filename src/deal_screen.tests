// The keeper's screen for the week that's being dealt.
import test_tabs { css }
import server/scenarios { becomes_true, wait }
import ./helpers { confirm_week, missed_in_line, newcomer, press_confirm, regular, signed_in }
import ./main { pass_weeks, play }

with scenarios, test_tabs

test "the keeper sees how the cartons would be dealt, and confirms just that" {
  play(() => {
    keeper = signed_in("admin")
    _ = (
      regular(keeper, "ann", 1),
      regular(keeper, "bo", 3),
      regular(keeper, "cy", 4),
      newcomer("ed"),
    )
    di = regular(keeper, "di", 2)
    di.skip_week(1)
    confirm_week(keeper, 4)
    pass_weeks(1)

    tab = keeper.open_tab("/")
    expect tab.is_visible("1 household is waiting to join")
    expect tab.texts(css(".line .name")) == ["cy", "bo", "di", "ann"]
    expect tab.texts(css(".line .place")) == ["1", "2", "3", "4"]
    expect tab.texts(css(".line small"))
      == ["3 missed before", "2 missed before", "1 missed before", "None missed before"]
    expect tab.texts(css(".portion")) == ["Wants 4", "Wants 3", "Skipped", "Wants 1"]
    expect tab.has_text(css(".counter"), "8 cartons ordered.")

    tab.type("Cartons on hand", "11")
    expect tab.texts(css(".figures dd")) == ["8", "8", "0", "3"]
    tab.type("Cartons on hand", "5")
    tab.click("One more")
    expect tab.texts(css(".figures dd")) == ["8", "6", "2", "0"]
    expect tab.texts(css(".portion")) == ["3 of 4", "2 of 3", "Skipped", "1 of 1"]
    expect tab.count(css(".carton.dealt")) == 6 and tab.count(css(".carton.missing")) == 2

    tab.click("Confirm the week")
    expect tab.has_text(css("dialog"), "You'll deal 6 cartons, which is 2 short.")
    tab.click("Confirm")
    expect missed_in_line(keeper) == ["cy 4", "bo 3", "di 1", "ann 0"]
  })
}

test "nothing is confirmed without a sensible count, or if the keeper backs out" {
  play(() => {
    keeper = signed_in("admin")
    _ = regular(keeper, "ann", 2)
    tab = keeper.open_tab("/week")
    tab.click("Confirm the week")
    expect tab.is_visible("Enter the cartons on hand, from 0 to 9,999.")
    tab.type("Cartons on hand", "-1")
    tab.click("Confirm the week")
    expect tab.is_visible("Enter the cartons on hand, from 0 to 9,999.")
    tab.type("Cartons on hand", "0")
    tab.click("One fewer")
    expect tab.value("Cartons on hand") == "0"
    tab.click("Confirm the week")
    tab.click("Cancel")
    expect missed_in_line(keeper) == ["ann 0"]
  })
}

test "an order that changes under the keeper's eyes is marked, and stops their first press" {
  play(() => {
    keeper = signed_in("admin")
    (ann, _) = (regular(keeper, "ann", 2), regular(keeper, "bo", 1))
    tab = keeper.open_tab("/week")
    tab.type("Cartons on hand", "2")
    tab.click("Confirm the week")
    ann.reorder(from: 2, to: 4)
    wait(5s)
    tab.click("Confirm")
    expect tab.has_text(
      css("body"),
      "The orders or prices have changed since this screen was drawn",
    )
    expect tab.texts(css(".line li:has(.badge.warning) .name")) == ["ann"]
    expect missed_in_line(keeper) == ["ann 0", "bo 0"]
    press_confirm(tab)
    expect missed_in_line(keeper) == ["ann 3", "bo 0"]
  })
}

test "an order that overtakes the keeper's confirmation has it refused" {
  play(() => {
    keeper = signed_in("admin")
    ann = regular(keeper, "ann", 2)
    tab = keeper.open_tab("/week")
    tab.type("Cartons on hand", "1")
    tab.set_network(:late_request(2s))
    press_confirm(tab)
    ann.skip_week(0)
    expect becomes_true(10s, () => tab.has_text(css("body"), "so nothing was confirmed"))
    expect becomes_true(10s, () => tab.texts(css(".portion")) == ["Skipped"])
    expect missed_in_line(keeper) == ["ann 0"]
  })
}
