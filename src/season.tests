// A whole season through the server, compared with a plain model that shares no code with it.
import random
import test_tabs { css }
import server/scenarios
import ./account { signed_in }
import ./history
import ./households { skip_week }
import ./main { pass_weeks, play, week }
import ./roster
import ./round { confirm_week }

data Modeled { id: Text, number: Int, cartons: Int, missed: Int = 0, asked: Int = 0, got: Int = 0 }

// Each carton goes to the first in line of those who still want one and have had the fewest.
fn deal_by_hand(edit line: List<Modeled>, on_hand: Int) {
  line.sort_with((a, b) => a.missed > b.missed or (a.missed == b.missed and a.number < b.number))
  for edit member in line { member.got = 0 }
  for _ in 0..on_hand {
    fewest = line.filter(it => it.got < it.asked).map(it => it.got).min() else break
    place = line.find_where(it => it.got < it.asked and it.got == fewest) else break
    line[place].got += 1
  }

  for edit member in line { member.missed += member.asked - member.got }
}

test "thirty weeks of good and lean laying are dealt as the model deals them"
    with scenarios, test_tabs {
  set_time_limit(5m)
  play(() => {
    var chance = random.new(each(1, 2)), line = List<Modeled>(), keeper = signed_in("admin")
    for number in 0..12 {
      cartons = 1 + chance.below(4)
      id = keeper.send(Server.roster.add("House {number}", cartons))
      line.push(Modeled { id, number, cartons })
    }

    for number in 0..30 {
      for edit member in line {
        member.asked = if chance.below(5) == 0 { 0 } else { member.cartons }
        if member.asked == 0 { keeper.send(skip_week(member.id, number)) }
      }

      on_hand = chance.below(36)
      confirm_week(keeper, on_hand)
      deal_by_hand(edit line, on_hand)
      parcels = keeper.send(Server.history.week_of(week(number))).parcels
      expect parcels.map(it => (it.request.number, it.got)) == line.map(it => (it.number, it.got))
      pass_weeks(1)
      keeper = signed_in("admin")  // A session doesn't last a whole season.
    }

    tab = keeper.open_tab("/history")
    bars = tab.texts(css(".chart small"))
    expect bars.size == 12 and bars[0] == "Jul 5" and bars[11] == "Sep 20"
    tab.click("Next page")
    expect tab.is_visible("Mar 1, 2027")
  })
}
