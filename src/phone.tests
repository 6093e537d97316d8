// How the screens fit a phone. This needs layout, so it runs in Chromium.
import test_tabs { BrowserTab, css }
import server/scenarios { becomes_true }
import ./helpers {
  Neighbors, change_flock, confirm_week, recording, regular, save_details, set_price, signed_in,
}
import ./households { Details }
import ./main { play, week }
import ./people
import ./roster

// A link to a map has no spaces either.
fn word(letters: Size) -> Text { "w".repeat(letters) }

test "every screen fits a phone, with the longest word that each field takes"
    with scenarios, test_tabs {
  set_time_limit(2m)
  play(() => {
    keeper = signed_in("admin")
    change_flock(keeper, it => { (it.name, it.pickup) = (word(30), word(500)) })
    set_price(keeper, 999.99, sign: "WWW")
    keeper.send(Server.people.invite(word(100), "{word(60)}@example.com", :member))
    ann = regular(keeper, "ann", 12)
    save_details(ann.client, ann.id, Details { name: word(60), cartons: 12 })

    keeper.send(recording(ann.id, :extra_charge, 9_999.99, word(100)))

    tab = keeper.open_tab("/week")
    tab.resize(390, 800)
    tab.type("Cartons on hand", "12")
    var too_wide = List<Text>()
    if tab.overflows_horizontally(css("html")) { too_wide.push("the deal") }
    confirm_week(keeper, 2)
    screens: List<Text> = [
      "/week", "/households", "/people", "/history", "/history/{week(0)}", "/flock", "/account",
      "/join", "/money", "/households/{ann.id}",
    ]
    for screen in screens {
      tab.visit(screen)
      if tab.overflows_horizontally(css("html")) { too_wide.push(screen) }
    }

    expect tab.count(css(".pickup")) == 1
    tab.visit("/households")
    tab.click("Take off Household 1 ({word(60)})")
    if tab.overflows_horizontally(css("dialog")) { too_wide.push("the question") }
    expect too_wide == []
  })
}

test "the largest amounts fit a small phone, and Paid and Void can be reached"
    with scenarios, test_tabs {
  set_time_limit(2m)
  play(() => {
    keeper = signed_in("admin")
    keeper.send(Server.households.ask_to_join("The keeper", 1))  // This adds a link to the nav.
    set_price(keeper, 999.99, sign: "WWW")
    id = keeper.send(Server.roster.add(word(60), 12))
    confirm_week(keeper, 12)
    keeper.send(recording(id, :extra_charge, 9_999.99, word(100)))

    tab = keeper.open_tab("/")
    tab.resize(320, 700)
    screens: List<Text> = ["/money", "/history", "/households/{id}", "/week"]
    for screen in screens {
      tab.visit(screen)
      parts = css("nav a, .amounts dd, .dues > *, :is(.statement, .balances) :is(td, button)")
      expect not tab.overflows_horizontally(css("html")) and not tab.overflows_horizontally(parts)
      expect tab.bounding_boxes(parts).all(box => box.x >= 0.0 and box.x + box.width <= 320.0)
    }

    tab.click("Paid by Household 2 ({word(60)})")
    expect not tab.overflows_horizontally(css("html, .toast"))
    tab.visit("/households/{id}")
    tab.click("Void the payment of WWW21,999.87")
    expect not tab.overflows_horizontally(css("dialog"))
  })
}

test "the weeks to come fit a phone, and so does choosing an own number" with scenarios, test_tabs {
  set_time_limit(2m)
  play(() => {
    ann = regular(signed_in("admin"), "ann", 12)
    for monday in [week(0), week(4)] { ann.set_own_number(monday, 12) }
    ann.skip_week(4)
    tab = ann.client.open_tab("/")
    tab.resize(each(320, 360, 390), 700)
    expect not tab.overflows_horizontally(css("html, .week, .week > *"))
    pencils = tab.bounding_boxes(css(".week footer button"))
    expect pencils.size == 12 and pencils.all(box => box.width >= 44.0 and box.height >= 44.0)
    for box in tab.bounding_boxes(css(".week :is(small, span, .badge)")) {
      expect not pencils.any(pencil => pencil.overlaps(box))
    }

    tab.click("Change cartons for Mar 29 – Apr 4")
    expect not tab.overflows_horizontally(css("html, dialog"))
    tab.click("Remove")
    tab.click("Skip Mar 1 – 7")
    expect tab.texts(css(".skipped small")) == ["Mar 1 – 7", "Mar 29 – Apr 4"]
    expect tab.texts(css(".one-off small")) == ["Mar 1 – 7"]
  })
}

test "on a phone, Money has each balance beside its name" with scenarios, test_tabs {
  set_time_limit(2m)
  play(() => {
    keeper = signed_in("admin")
    set_price(keeper, 4.5)
    for number in 0..6 { _ = keeper.send(Server.roster.add("House {number}", 3)) }
    confirm_week(keeper, 18)
    tab = keeper.open_tab("/money")
    tab.resize(each(320, 390), 800)
    names = tab.bounding_boxes(css(".balances .household"))
    balances = tab.bounding_boxes(css(".balances td:last-child"))
    expect names.size == 6
    for row, name in names {
      expect balances[row].x >= name.x + name.width and balances[row].y <= name.y
    }

    // All six are above the links at the foot of the screen.
    expect names[5].y + names[5].height <= tab.bounding_boxes(css("nav"))[0].y
  })
}

test "a household's number can be read on a phone, whatever its name is" with scenarios, test_tabs {
  set_time_limit(2m)
  play(() => {
    keeper = signed_in("admin")
    set_price(keeper, 999.99)

    // The second is forced right to left, and the third is a tower of accents.
    names: List<Text> = [word(60), "\u{202e}{word(59)}", "a{"\u{30d}".repeat(59)}", "Household 1"]
    tab = keeper.open_tab("/week")
    for name in names { _ = keeper.send(Server.roster.add(name, 12)) }

    // Each row is marked "Just changed", which leaves it the least room.
    expect becomes_true(10s, () => tab.count(css(".line .badge.warning")) == 4)
    width = each(320, 390)
    tab.resize(width, 800)
    check_numbers(tab, ".line", width)
    confirm_week(keeper, 9)
    for (screen, list) in lists_once_confirmed() {
      tab.visit(screen)
      check_numbers(tab, list, width)
    }
  })
}

// Each of the four is whole, on the screen, and clear of everything else in the list.
fn check_numbers(tab: BrowserTab, list: Str, width: Int) {
  numbers = css("{list} .household .badge")
  expect tab.texts(numbers).sorted() == ["Household 1", "Household 2", "Household 3", "Household 4"]
  expect not tab.overflows_horizontally(css("html, {list} .household, {list} .badge"))
  others = tab.bounding_boxes(css("{list} :is(.name, small, button, .place, .portion)"))
  for box in tab.bounding_boxes(numbers) {
    expect box.x >= 0.0 and box.x + box.width <= F64(width)
    expect not others.any(other => other.overlaps(box))
  }
}

test "a household whose name can't be seen is opened by its number, and can pay"
    with scenarios, test_tabs {
  set_time_limit(2m)
  play(() => {
    Neighbors { keeper, cy, .. } = Neighbors()
    save_details(cy.client, cy.id, Details { name: each("\u{200e}", "\u{301}", "."), cartons: 1 })
    confirm_week(keeper, 7)
    tab = keeper.open_tab("/")
    tab.resize(390, 800)
    for (screen, list) in lists_once_confirmed() {
      tab.visit(screen)
      tab.tap(css("{list} .badge", text: "Household 3"))
      expect tab.address() == "/households/{cy.id}"
    }

    tab.type("Amount", "2")
    tab.click("Record")
    expect tab.is_visible("$2.50 owed")
  })
}

test "in every list, a tap on a number opens that household, whatever anyone's name is"
    with scenarios, test_tabs {
  set_time_limit(3m)
  play(() => {
    keeper = signed_in("admin")
    set_price(keeper, 1)

    // One of each kind: plain, of no width, blank to the eye, a lone accent, reaching over the rows
    // above and below, right to left, the longest, and another household's number.
    names: List<Text> = [
      "Ada",
      "\u{200f}",
      "\u{2800}",
      "\u{301}",
      "a{"\u{30d}".repeat(59)}",
      "a{"\u{329}".repeat(59)}",
      "\u{202e}{word(59)}",
      word(60),
      "Household 1",
    ]
    ids = names.map(name => keeper.send(Server.roster.add(name, 1)))
    tab = keeper.open_tab("/week")
    tab.resize(390, 800)
    var missed = missed_taps(tab, "/week", ".line", ids)
    confirm_week(keeper, 20)
    for (screen, list) in lists_once_confirmed() { missed += missed_taps(tab, screen, list, ids) }
    expect missed == []
  })
}

// The numbers in this list that don't open their own households. `ids` are in order of signing up.
fn missed_taps(tab: BrowserTab, screen: Str, list: Str, ids: [Text]) -> List<Text> {
  var missed = List<Text>()
  tab.visit(screen)
  for index, id in ids {
    tab.tap(css("{list} .badge", text: "Household {index + 1}"))
    if tab.address() != "/households/{id}" { missed.push("{screen} {list} {index + 1}") }
    if tab.address() != screen { tab.back() }
  }

  missed
}

// Each of the keeper's lists of households, and the screen that it's on.
fn lists_once_confirmed() -> List<(Text, Text)> {
  [
    ("/week", ".packing"),
    ("/week", ".next"),
    ("/households", ".roster"),
    ("/money", ".balances"),
    ("/history/{week(0)}", ".packing"),
  ]
}
