// Households that have gone without eggs, and their head start in the line.
import test_tabs { css }
import server/scenarios { TestClient, anonymous, checkpoint }
import ../share/cartons { Stock }
import ./helpers {
  Neighbor, Neighbors, confirm_week, let_in, mailed_to, regular, signed_in, take_off,
}
import ./history
import ./main { pass_weeks, play, week }
import ./round

with scenarios

// Confirms this week and moves on to the next. Returns what each got, in the line's order.
fn deal_week(keeper: TestClient, on_hand: Stock) -> List<Text> {
  confirm_week(keeper, on_hand)
  confirmed = keeper.send(Server.history.current()) else panic("it was just confirmed")
  pass_weeks(1)
  confirmed.parcels.map(parcel => "{parcel.request.name} {parcel.got}")
}

// Each household in line, with its empty weeks and its missed cartons.
fn line(keeper: TestClient) -> List<(Text, Int, Int)> {
  keeper.send(Server.round.sheet()).line.map(it => (copy it.name, it.empty_weeks, it.missed))
}

test "a small order goes first after two empty weeks, and to the back once it has a carton" {
  play(() => {
    keeper = Neighbors().keeper
    for _ in 0..2 { expect deal_week(keeper, 2) == ["ann 1", "bo 1", "cy 0"] }
    expect line(keeper) == [("cy", 2, 2), ("ann", 0, 4), ("bo", 0, 4)]
    expect deal_week(keeper, 2) == ["cy 1", "ann 1", "bo 0"]
    expect line(keeper) == [("bo", 1, 7), ("ann", 0, 6), ("cy", 0, 2)]
    expect deal_week(keeper, 2) == ["bo 1", "ann 1", "cy 0"]
    expect line(keeper)[2] == ("cy", 1, 3)
  })
}

type Absence = skips | pauses | is_taken_off

test "a week that's skipped, paused, spent off the round or never confirmed leaves the count alone" {
  play(() => {
    cy = Neighbors().cy
    absence = Absence.all[each(0..Absence.all.size)]
    expect deal_week(signed_in("admin"), 2) == ["ann 1", "bo 1", "cy 0"]
    deal_without(cy, 1, absence)
    pass_weeks(1)

    keeper = signed_in("admin")
    expect line(keeper)[2] == ("cy", 1, 1)
    expect deal_week(keeper, 2) == ["ann 1", "bo 1", "cy 0"]
    expect line(keeper)[0] == ("cy", 2, 2)
    deal_without(cy, 4, absence)
    expect line(keeper)[0] == ("cy", 2, 2)
    expect deal_week(keeper, 2) == ["cy 1", "ann 1", "bo 0"]
  })
}

// Both sign in again, since a session doesn't last for all these weeks.
fn deal_without(neighbor: Neighbor, week_number: Int, absence: Absence) {
  (keeper, absent) = (signed_in("admin"), Neighbor { ..neighbor, client: signed_in(neighbor.name) })
  match absence {
    :skips => absent.skip_week(week_number)
    :pauses => absent.reorder(from: 1, to: 0)
    :is_taken_off => take_off(keeper, absent.name)
  }

  expect deal_week(keeper, 2).filter(it => it != "{absent.name} 0") == ["ann 1", "bo 1"]
  match absence {
    :skips => {}
    :pauses => absent.reorder(from: 0, to: 1)
    :is_taken_off => let_in(keeper, absent.name)
  }
}

test "a week with no cartons is empty for everyone, and the most empty weeks go first" {
  play(() => {
    keeper = Neighbors().keeper
    for on_hand in [2, 0, 0] { _ = deal_week(keeper, on_hand) }
    expect line(keeper) == [("cy", 3, 3), ("ann", 2, 8), ("bo", 2, 8)]
    expect deal_week(keeper, 1) == ["cy 1", "ann 0", "bo 0"]
    expect line(keeper) == [("ann", 3, 11), ("bo", 3, 11), ("cy", 0, 3)]
  })
}

test "a short week isn't an empty one" with test_tabs {
  play(() => {
    keeper = Neighbors().keeper
    for _ in 0..3 { expect deal_week(keeper, 3) == ["ann 1", "bo 1", "cy 1"] }
    expect line(keeper) == [("ann", 0, 6), ("bo", 0, 6), ("cy", 0, 0)]
    expect not keeper.open_tab("/week").screen().contains("without eggs")
  })
}

test "a head start lasts for each time round, and then the large order is in front again" {
  play(() => {
    keeper = signed_in("admin")
    _ = (regular(keeper, "ann", 12), regular(keeper, "bo", 3))
    for _ in 0..2 { expect deal_week(keeper, 1) == ["ann 1", "bo 0"] }
    expect deal_week(keeper, 3) == ["bo 2", "ann 1"]
    expect line(keeper) == [("ann", 0, 33), ("bo", 0, 7)]
  })
}

test "from two empty weeks, the keeper and that household are shown them, with its new place"
    with test_tabs {
  play(() => {
    Neighbors { keeper, cy, .. } = Neighbors()
    _ = deal_week(keeper, 2)
    for tab in [keeper.open_tab("/week"), cy.client.open_tab("/")] {
      expect not tab.screen().contains("without eggs")
      tab.close()
    }

    since = checkpoint()
    _ = deal_week(keeper, 2)
    expect keeper.open_tab("/week").texts(css(".line small"))
      == ["2 missed before · 2 weeks without eggs", "4 missed before", "4 missed before"]
    own = cy.client.open_tab("/")
    expect own.is_visible("1st of 3")
      and own.is_visible("2 cartons missed so far. 2 weeks without eggs.")
    expect mailed_to("cy", since)[1].contains("number 1 of 3")
    other = signed_in("ann").open_tab("/")
    expect other.is_visible("2nd of 3") and not other.screen().contains("without eggs")
  })
}

test "each screen that explains the line gives the exception" with test_tabs {
  play(() => {
    keeper = signed_in("admin")
    ann = regular(keeper, "ann", 1)
    for client in [keeper, ann.client, anonymous()] {
      expect client.open_tab("/").has_text(css("main"), "anyone left with no eggs twice running")
    }
  })
}
