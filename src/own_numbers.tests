// A week's own number of cartons, in place of the standing order.
import calls { Edit }
import test_tabs { BrowserTab, css }
import server/scenarios { checkpoint, kill, start, wait }
import ../share/calendar
import ../share/cartons { OwnNumber, WeekChoice }
import ./helpers {
  Neighbor, Neighbors, confirm_week, mailed_to, numbering, press_confirm, skipping,
}
import ./households
import ./main { pass_weeks, play, week }
import ./overview { Overview }
import ./roster

with scenarios, test_tabs

fn overview_of(neighbor: Neighbor) -> Overview {
  neighbor.client.send(Server.overview.of(neighbor.id))
}

// What the first four of the weeks to come show.
fn first_weeks(tab: BrowserTab) -> List<Text> {
  List.filled_by(4, index => {
    tab.texts(css(".week:nth-child({index + 1}) :is(span, .badge)")).join(", ")
  })
}

fn save_number(tab: BrowserTab, week_name: Str, typed: Str) {
  tab.click("Change cartons for {week_name}")
  tab.type("Cartons", typed)
  tab.click("Save")
}

fn remove_number(tab: BrowserTab, week_name: Str) {
  tab.click("Change cartons for {week_name}")
  tab.click("Remove")
}

test "a week's own number is dealt, charged and emailed, and the weeks around it are as usual" {
  play(() => {
    Neighbors { keeper, cy, .. } = Neighbors()
    cy.set_own_number(week(1), 4)
    var news = List<Text>()
    for _ in 0..3 {
      since = checkpoint()
      confirm_week(keeper, 20)
      pass_weeks(1)
      news.push(mailed_to("cy", since)[0])
      expect overview_of(cy).details.cartons == 1
    }

    expect news[1] == "You have 4 cartons for the week of March 8, which is your whole order."
    expect overview_of(cy).past.map(it => it.got) == [1, 4, 1]
    expect overview_of(cy).statement.balance == 27
  })
}

test "the keeper's screen and a lean deal go by each week's own number" {
  play(() => {
    Neighbors { keeper, ann, bo, cy } = Neighbors()
    ann.set_own_number(week(0), 1)
    cy.set_own_number(week(0), 4)
    tab = keeper.open_tab("/week")
    expect tab.has_text(css(".counter"), "8 cartons ordered.")
    tab.type("Cartons on hand", "6")
    press_confirm(tab)
    expect tab.texts(css(".packing .portion")) == ["1 of 1", "3 of 3", "2 of 4"]
    expect tab.texts(css(".total dd")) == ["$27.00"]
    expect [ann, bo, cy].map(it => overview_of(it).past[0].short) == [0, 0, 2]
    expect tab.texts(css(".next .name")) == ["cy", "ann", "bo"]
    expect tab.texts(css(".next .portion")) == ["Wants 1", "Wants 3", "Wants 3"]
  })
}

test "a paused household orders for a single week, which counts like any other" {
  play(() => {
    Neighbors { keeper, ann, bo, cy } = Neighbors()
    cy.reorder(from: 1, to: 0)
    cy.set_own_number(week(0), 2)
    tab = cy.client.open_tab("/")
    expect tab.texts(css(".share .headline")) == ["2 cartons ordered"]
    expect first_weeks(tab) == ["2 cartons, One-off", "Paused", "Paused", "Paused"]
    tab.close()

    since = checkpoint()
    for on_hand in [2, 0] {
      confirm_week(keeper, on_hand)
      pass_weeks(1)
      shown = overview_of(cy)
      expect shown.past.sum(it => it.short) == 2 and shown.empty_weeks == 1
      expect shown.statement.balance == 0

      // This also fails if there's a second email.
      expect mailed_to("cy", since)[0]
        == "The hens laid too few, and there are none for you for the week of March 1."
    }

    expect [ann, bo].map(it => overview_of(it).past[0].got) == [1, 1]
  })
}

test "a new standing order leaves own numbers alone, and a week goes back to it when one is removed" {
  play(() => {
    tab = Neighbors().bo.client.open_tab("/")
    save_number(tab, "Mar 8 – 14", "5")
    save_number(tab, "Mar 15 – 21", "3")
    tab.type("Cartons a week", "2")
    tab.click("Save order")
    expect first_weeks(tab)
      == ["2 cartons", "5 cartons, One-off", "3 cartons, One-off", "2 cartons"]

    remove_number(tab, "Mar 8 – 14")
    if each(false, true) {
      kill()
      start([])
      tab.reload()
    }

    expect first_weeks(tab) == ["2 cartons", "2 cartons", "3 cartons, One-off", "2 cartons"]
    expect tab.count(css(".planner .badge")) == 1 and tab.count(css("dialog")) == 0
  })
}

test "an own number is a whole number from 1 to 12" {
  play(() => {
    tab = Neighbors().ann.client.open_tab("/")
    save_number(tab, "Mar 1 – 7", "1")
    expect first_weeks(tab)[0] == "1 carton, One-off"
    save_number(tab, "Mar 1 – 7", "12")
    for typed in ["0", "13", "-1", "2.5", ""] {
      save_number(tab, "Mar 1 – 7", typed)
      expect tab.count(css("dialog .field-error")) == 1
      expect tab.is_visible("Choose from 1 to 12 cartons.") == (typed is "0" | "13" | "-1")
      tab.click("Cancel")
      expect first_weeks(tab)[0] == "12 cartons, One-off"
    }

    tab.click("Change cartons for Mar 1 – 7")
    expect tab.value("Cartons") == "12"
  })
}

test "the keeper gives an own number only to a household that has no account" {
  play(() => {
    Neighbors { keeper, ann, bo, .. } = Neighbors()
    gran_id = keeper.send(Server.roster.add("Gran", 2))
    tab = keeper.open_tab("/households/{gran_id}")
    save_number(tab, "Mar 1 – 7", "6")
    confirm_week(keeper, 20)
    gran = keeper.send(Server.overview.of(gran_id))
    expect gran.past[0].got == 6 and gran.statement.balance == 27

    ann.set_own_number(week(1), 5)
    tab.visit("/households/{ann.id}")
    expect first_weeks(tab)[0] == "5 cartons, One-off"
    expect not tab.is_visible("Change cartons for Mar 8 – 14")
    expect bo.client.send(Server.overview.of(ann.id)) fails e and e.kind is :not_found
    for call in [
      numbering(ann.id, week(1), 4, from: 5),
      numbering(ann.id, week(1), none, from: 5),
    ] {
      expect keeper.send(call) fails e and e.kind is :forbidden
      expect bo.client.send(call) fails e and e.kind is :not_found
    }
  })
}

test "one press skips a week that has its own number, and the later of the two decides" {
  play(() => {
    tab = Neighbors().ann.client.open_tab("/")
    save_number(tab, "Mar 1 – 7", "5")
    tab.click("Skip Mar 1 – 7")
    expect first_weeks(tab)[0] == "Skipped, One-off"
      and tab.texts(css(".share .headline")) == ["Skipped"]
    tab.click("Skip Mar 1 – 7")
    expect first_weeks(tab)[0] == "5 cartons, One-off"

    // Even the number that it already has takes the skip back.
    tab.click("Skip Mar 1 – 7")
    tab.click("Change cartons for Mar 1 – 7")
    expect tab.has_text(css("dialog"), "Saving a number takes the skip back.")
    tab.click("Save")
    expect first_weeks(tab)[0] == "5 cartons, One-off"

    tab.click("Skip Mar 1 – 7")
    remove_number(tab, "Mar 1 – 7")
    expect first_weeks(tab)[0] == "Skipped"
  })
}

test "a household is told if the week is confirmed while it's choosing a number" {
  play(() => {
    Neighbors { keeper, ann, .. } = Neighbors()
    tab = ann.client.open_tab("/")
    tab.click("Change cartons for Mar 1 – 7")
    tab.type("Cartons", "5")
    confirm_week(keeper, 20)
    wait(5s)
    expect tab.is_visible("That week has been confirmed or is over, so it can't be changed.")
    tab.click("Close")
    expect tab.texts(css(".share .headline")) == ["3 of 3 cartons"]
    expect tab.count(css(".planner .badge, dialog")) == 0
  })
}

test "a number is saved and removed without complaint, whatever the network does" {
  play(() => {
    tab = Neighbors().ann.client.open_tab("/")
    trouble = each(0..3)
    for is_removing in [false, true] {
      tab.set_network(match trouble {
        0 => :lost_request(1)
        1 => :lost_reply(1)
        else => :repeat(5s)
      })

      if is_removing { remove_number(tab, "Mar 1 – 7") } else { save_number(tab, "Mar 1 – 7", "5") }
      wait(45s)
      expect first_weeks(tab)[0] == if is_removing { "3 cartons" } else { "5 cartons, One-off" }
      expect tab.count(css("dialog")) == 0
    }
  })
}

test "only the twelve weeks to come can have their own numbers" {
  play(() => {
    Neighbors { keeper, ann, .. } = Neighbors()
    ann.set_own_number(week(11), 5)
    expect ann.set_own_number(week(-1), 5) fails e and e.message == "That week is over."
    for day in [week(12), calendar.days_after(week(0), 1)] {
      expect ann.set_own_number(day, 5) fails e and e.message == "Choose one of the next 12 weeks."
    }

    ann.set_own_number(week(0), 2)
    confirm_week(keeper, 20)
    ann.set_own_number(week(12), 5)
    for call in [
      numbering(ann.id, week(0), 5, from: 2),
      numbering(ann.id, week(0), none, from: 2),
    ] {
      expect ann.client.send(call) fails e and e.message.contains("already been confirmed")
    }
  })
}

test "a late save doesn't undo a newer number or a newer skip" {
  play(() => {
    ann = Neighbors().ann
    late = numbering(ann.id, week(0), 5)
    is_skipped = each(true, false)
    if is_skipped { ann.skip_week(0) } else { ann.set_own_number(week(0), 1) }

    expect ann.client.send(late) fails e and e.code == "changed_elsewhere"
    expect overview_of(ann).planned[0].asked == if is_skipped { 0 } else { 1 }
  })
}

test "a skipped week isn't dealt, charged or missed, whatever its own number is" {
  play(() => {
    Neighbors { keeper, ann, .. } = Neighbors()
    ann.set_own_number(week(0), 5)
    ann.skip_week(0)
    confirm_week(keeper, each(0, 20))
    shown = overview_of(ann)
    expect shown.past.map(it => (it.asked, it.got, it.short)) == [(0, 0, 0)]
    expect shown.empty_weeks == 0 and shown.statement.balance == 0
  })
}

test "Remove is refused if a newer number was saved behind the dialog" {
  play(() => {
    ann = Neighbors().ann
    (tab, other) = (ann.client.open_tab("/"), ann.client.open_tab("/"))
    save_number(tab, "Mar 1 – 7", "5")
    tab.click("Change cartons for Mar 1 – 7")
    tab.type("Cartons", "6")
    wait(5s)
    save_number(other, "Mar 1 – 7", "7")
    wait(5s)
    for _ in 0..2 {
      tab.click("Remove")
      expect overview_of(ann).planned[0].asked == 7
      expect tab.has_text(css("dialog .form-error"), "nothing was removed")
    }

    tab.click("Cancel")
    tab.click("Change cartons for Mar 1 – 7")
    expect tab.value("Cartons") == "7"
    tab.click("Remove")
    expect first_weeks(tab)[0] == "3 cartons"
  })
}

test "Remove is refused if a newer number overtakes it" {
  play(() => {
    ann = Neighbors().ann
    ann.set_own_number(week(0), 5)
    tab = ann.client.open_tab("/")
    tab.click("Change cartons for Mar 1 – 7")
    tab.set_network(:late_request(2s))
    tab.click("Remove")
    ann.set_own_number(week(0), 7, from: 5)
    wait(5s)
    expect overview_of(ann).planned[0].asked == 7
    expect tab.has_text(css("dialog .form-error"), "nothing was removed")
  })
}

test "Remove works at the first press, whatever has been typed" {
  play(() => {
    tab = Neighbors().ann.client.open_tab("/")
    save_number(tab, "Mar 1 – 7", "5")
    tab.click("Change cartons for Mar 1 – 7")
    tab.type("Cartons", each("6", "13", ""))
    tab.click("Remove")
    expect first_weeks(tab)[0] == "3 cartons" and tab.count(css("dialog")) == 0
  })
}

test "Remove deletes a newer number once the dialog shows it" {
  play(() => {
    ann = Neighbors().ann
    tab = ann.client.open_tab("/")
    save_number(tab, "Mar 1 – 7", "5")
    tab.click("Change cartons for Mar 1 – 7")
    ann.set_own_number(week(0), 7, from: 5)
    wait(5s)
    expect tab.value("Cartons") == "7"
    if each(false, true) { tab.type("Cartons", "6") }
    tab.click("Remove")
    expect first_weeks(tab)[0] == "3 cartons" and tab.count(css("dialog")) == 0
  })
}

// What can happen while the dialog is open. There are few numbers, so that they often coincide.
type Few = Int where 4 <= it <= 6
type Meanwhile = typing(Few) | number_elsewhere(Few?) | skip_elsewhere(Bool)

fn choice_of(neighbor: Neighbor) -> WeekChoice {
  planned = copy overview_of(neighbor).planned[0]
  WeekChoice { own_number: planned.own_number, is_skipped: planned.is_skipped }
}

test "the dialog changes only a week that it has shown, and says so if it changes nothing" (
  steps: [Meanwhile; 3],
  is_removing: Bool,
) {
  play(() => {
    ann = Neighbors().ann
    tab = ann.client.open_tab("/")
    save_number(tab, "Mar 1 – 7", "5")
    tab.click("Change cartons for Mar 1 – 7")
    var shown: List<Text> = ["5"]
    var is_disturbed = false
    for step in steps {
      from = choice_of(ann)
      match step {
        :typing(number) => tab.type("Cartons", "{number}")
        :number_elsewhere(number) => {
          change = Edit.of(from, WeekChoice { own_number: number.map(it => OwnNumber(it)) })
          _ = ann.client.send(Server.households.set_own_number(ann.id, week(0), change))
        }
        :skip_elsewhere(is_skipped) => ann.client.send(skipping(ann.id, 0, is_skipped))
      }

      wait(5s)
      shown.push(tab.value("Cartons"))
      if choice_of(ann) != from { is_disturbed = true }
    }

    (before, typed) = (choice_of(ann), tab.value("Cartons"))
    removes = is_removing and before.own_number is not none
    tab.click(if removes { "Remove" } else { "Save" })
    after = choice_of(ann)
    if tab.count(css("dialog")) == 1 {
      expect is_disturbed and after == before
      expect tab.count(css("dialog :is(.form-error, .field-error)")) > 0
    } else {
      expect after.own_number == if removes { none } else { typed.to_int() }
      if before.own_number is some(replaced) { expect shown.has("{replaced}") }
    }
  })
}
