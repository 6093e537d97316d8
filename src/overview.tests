import test_tabs { css }
import server/scenarios { becomes_true }
import ./helpers { confirm_week, newcomer, regular, set_pickup, signed_in, take_off }
import ./main { pass_weeks, play }

with scenarios, test_tabs

test "a household sees its share and its new place as soon as the week is confirmed" {
  play(() => {
    keeper = signed_in("admin")
    set_pickup(keeper, "On the porch")
    (ann, _, cy) = (regular(keeper, "ann", 1), regular(keeper, "bo", 2), regular(keeper, "cy", 3))
    _ = newcomer("di")
    tab = cy.client.open_tab("/")
    expect tab.texts(css(".headline")) == ["3 cartons ordered", "3rd of 3"]
    expect tab.is_visible("Place in line this week")

    confirm_week(keeper, 3)
    expect becomes_true(5s, () => tab.texts(css(".headline")) == ["1 of 3 cartons", "1st of 3"])
    expect tab.is_visible("Place in line next week") and tab.is_visible("On the porch")
    expect tab.count(css(".carton.dealt")) == 1 and tab.count(css(".carton.missing")) == 2
    expect tab.has_text(css(".share"), "The 2 cartons missed")
    expect tab.texts(css(".queue .place")) == ["1", "", ""]
    expect tab.texts(css(".planner small"))[0] == "Mar 8 – 14"
    expect ann.client.open_tab("/").texts(css(".headline")) == ["1 of 1 carton", "3rd of 3"]
  })
}

test "past weeks are listed newest first, and a skipped one adds nothing to what's missed" {
  play(() => {
    keeper = signed_in("admin")
    ann = regular(keeper, "ann", 3)
    ann.skip_week(2)
    for on_hand in [1, 0] {
      confirm_week(keeper, on_hand)
      pass_weeks(1)
    }

    expect ann.client.open_tab("/").texts(css(".headline")) == ["Skipped", "1st of 1"]
    confirm_week(keeper, 0)
    tab = ann.client.open_tab("/")
    expect tab.texts(css(".headline")) == ["Skipped", "1st of 1"]
    expect tab.is_visible("5 cartons missed so far.")
    expect tab.texts(css("td")).chunks(4).map(row => row.join(" | "))
      == ["Mar 15, 2027 | Skipped | 0 | 0", "Mar 8, 2027 | 3 | 0 | 3", "Mar 1, 2027 | 3 | 1 | 2"]
  })
}

test "a household that's let in after the week is confirmed starts next week" {
  play(() => {
    keeper = signed_in("admin")
    _ = regular(keeper, "ann", 1)
    confirm_week(keeper, 9)
    expect regular(keeper, "bo", 2).client.open_tab("/").texts(css(".headline"))
      == ["None this week", "2nd of 2"]
  })
}

test "someone who hasn't been let in has no place, and isn't told where the eggs are" {
  play(() => {
    set_pickup(signed_in("admin"), "On the porch")
    stranger = newcomer("mal")
    expect stranger.client.send(Server.overview.my_place()) is none
    expect stranger.client.send(Server.overview.mine())?.pickup == ""
  })
}

test "a household that's taken off can still collect that week's share, but no later" {
  play(() => {
    keeper = signed_in("admin")
    set_pickup(keeper, "On the porch")
    ann = regular(keeper, "ann", 2)
    confirm_week(keeper, 2)
    take_off(keeper, "ann")
    tab = ann.client.open_tab("/")
    expect tab.texts(css(".headline")) == ["2 of 2 cartons"] and tab.is_visible("On the porch")
    tab.close()

    pass_weeks(1)
    expect ann.client.send(Server.overview.mine())?.pickup == ""
    expect ann.client.open_tab("/").count(css(".headline")) == 0
  })
}
