// People who act at once, networks that lose things, and servers that crash.
import calls { Seen }
import tasks
import test_tabs
import server/scenarios { kill, move_clock, start, wait }
import ../share/refusals { orders_changed }
import ./helpers {
  confirm_week, confirming, invited, listing_of, missed_in_line, newcomer, numbering, press_confirm,
  regular, set_zone, signed_in, skipping,
}
import ./history
import ./main { pass_weeks, play, week }
import ./overview
import ./people
import ./roster
import ./round

with scenarios

test "of two keepers who confirm at once, one does, and the week is as they dealt it" {
  play(() => {
    (first, (second, _)) = (signed_in("admin"), invited("helper", :staff))
    _ = regular(first, "ann", 5)
    attempts = [(copy first, confirming(first, 1)), (copy second, confirming(second, 2))]
    simulate(only: [], () => {
      is_done = tasks.map_index(2, i => attempts[i].0.post_call(attempts[i].1).status() == 200)
      expect is_done[0] != is_done[1]
      expect missed_in_line(first) == [if is_done[0] { "ann 4" } else { "ann 3" }]
    })
  })
}

test "if a skip races the confirmation, just one of them goes through" {
  play(() => {
    keeper = signed_in("admin")
    ann = regular(keeper, "ann", 5)
    attempts = [(copy keeper, confirming(keeper, 1)), (copy ann.client, skipping(ann.id, 0))]
    simulate(only: [], () => {
      is_done = tasks.map_index(2, i => attempts[i].0.post_call(attempts[i].1).status() == 200)
      expect is_done[0] != is_done[1]
      expect missed_in_line(keeper) == [if is_done[0] { "ann 4" } else { "ann 0" }]
    })
  })
}

test "if an own number races the confirmation, just one of them goes through" {
  play(() => {
    keeper = signed_in("admin")
    ann = regular(keeper, "ann", 5)
    (confirmation, change) = (confirming(keeper, 1), numbering(ann.id, week(0), 2))
    simulate(only: [], () => {
      statuses = tasks.map_index(2, i => {
        if i == 0 {
          keeper.post_call(confirmation).status()
        } else {
          ann.client.post_call(change).status()
        }
      })

      expect statuses == [200, 400] or statuses == [400, 200]
      expect missed_in_line(keeper) == [if statuses[0] == 200 { "ann 4" } else { "ann 0" }]
    })
  })
}

test "of own numbers that are saved at once, each week keeps one" {
  play(() => {
    ann = regular(signed_in("admin"), "ann", 2)
    attempts = [
      numbering(ann.id, week(0), 4),
      numbering(ann.id, week(0), 5),
      numbering(ann.id, week(1), 6),
    ]
    simulate(only: [], () => {
      statuses = tasks.map_index(3, i => ann.client.post_call(attempts[i]).status())
      expect statuses == [200, 400, 200] or statuses == [400, 200, 200]
      expect ann.client.send(Server.overview.of(ann.id)).planned[..3].map(it => Int(it.asked))
        == [if statuses[0] == 200 { 4 } else { 5 }, 6, 2]
    })
  })
}

test "if letting a household in races disabling its account, it ends up off the round" {
  play(() => {
    (keeper, _) = (signed_in("admin"), newcomer("ann"))
    listing = listing_of(keeper, "ann")
    attempts = [
      Server.roster.let_in(Seen.of(listing)),
      Server.people.set_disabled(listing.id, true),
    ]
    simulate(only: [], () => {
      statuses = tasks.map_index(2, i => keeper.post_call(attempts[i]).status())
      expect statuses == [200, 200] or statuses == [400, 200]
      expect listing_of(keeper, "ann").status == :off_round
    })
  })
}

test "a week is confirmed once, whatever the network does" with test_tabs {
  play(() => {
    keeper = signed_in("admin")
    _ = regular(keeper, "ann", 5)
    tab = keeper.open_tab("/week")
    tab.type("Cartons on hand", "2")
    tab.set_network(each(:lost_request(1), :lost_reply(1), :repeat(5s)))
    press_confirm(tab)
    wait(45s)
    expect tab.is_visible("Confirmed") and not tab.screen().contains("already been confirmed")
    expect missed_in_line(keeper) == ["ann 3"]
  })
}

test "a week is saved whole and once, even if the server crashes or its disk fails" {
  set_time_limit(5m)
  play(() => {
    keeper = signed_in("admin")
    _ = (regular(keeper, "ann", 2), regular(keeper, "bo", 4))
    (same_call, call) = (keeper.with_header("idempotency-key", "week"), confirming(keeper, 2))
    _ = simulate(() => same_call.post_call(call))
    same_call.send(call)
    kill()
    start([])
    expect missed_in_line(keeper) == ["bo 3", "ann 1"]
  })
}

test "a week ends at the keeper's midnight, and a change of zone doesn't reopen an earlier one" {
  play(() => {
    keeper = signed_in("admin")

    // It's 11 on Sunday night there.
    set_zone(keeper, "Pacific/Honolulu")
    expect keeper.send(Server.round.sheet()).monday == week(-1)
    earlier = confirming(keeper, 1)
    set_zone(keeper, "UTC")
    if each(true, false) { confirm_week(keeper, 1) } else { wait(1h) }
    set_zone(keeper, "Pacific/Honolulu")
    expect keeper.send(earlier) fails e and e.message == "That week is over."
  })
}

test "a skip that's made and undone is noticed, even if the date has slipped back into last week" {
  play(() => {
    keeper = signed_in("admin")
    ann = regular(keeper, "ann", 2)
    stale = confirming(keeper, 1)

    // Either way, it's 11 on Sunday night.
    if each(true, false) { set_zone(keeper, "Pacific/Honolulu") } else { move_clock(-10h) }

    ann.skip_week(0)
    ann.unskip_week(0)
    wait(2h)
    expect keeper.send(stale) fails e and e.message == orders_changed
    confirm_week(keeper, 1)
  })
}

test "a week still ends at the keeper's midnight when the clocks have just gone forward" {
  play(() => {
    pass_weeks(3)
    keeper = signed_in("admin")
    set_zone(keeper, "Europe/London")
    drawn = confirming(keeper, 1)

    // Summer time begins on Sunday March 28, so that day ends at 23:00 UTC.
    wait(week(4).start_of_day() - 1h - 1s - Clock.now())
    if each(true, false) {
      keeper.send(drawn)
      expect keeper.send(Server.history.current())?.monday == week(3)
    } else {
      wait(2s)
      expect keeper.send(drawn) fails e and e.message == "That week is over."
    }
  })
}
