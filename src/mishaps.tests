// People who act at once, networks that lose things, and servers that crash.
import calls { Edit }
import tasks
import test_tabs
import server/scenarios { kill, start, wait }
import ./account { signed_in }
import ./deal_screen { press_confirm }
import ./flock { FlockDetails }
import ./households { skip_week }
import ./main { play, week }
import ./people { invited }
import ./roster { regular }
import ./round { confirm_week, confirming, standings }

with scenarios

test "of two keepers who confirm at once, one does, and the week is as they dealt it" {
  play(() => {
    (first, (second, _)) = (signed_in("admin"), invited("helper", :staff))
    _ = regular(first, "ann", 5)
    attempts = [(copy first, confirming(first, 1)), (copy second, confirming(second, 2))]
    simulate(only: [], () => {
      is_done = tasks.map_index(2, i => attempts[i].0.post_call(attempts[i].1).status() == 200)
      expect is_done[0] != is_done[1]
      expect standings(first) == [if is_done[0] { "ann 4" } else { "ann 3" }]
    })
  })
}

test "if a skip races the confirmation, just one of them goes through" {
  play(() => {
    keeper = signed_in("admin")
    (ann, id) = regular(keeper, "ann", 5)
    attempts = [(copy keeper, confirming(keeper, 1)), (ann, skip_week(id, 0))]
    simulate(only: [], () => {
      is_done = tasks.map_index(2, i => attempts[i].0.post_call(attempts[i].1).status() == 200)
      expect is_done[0] != is_done[1]
      expect standings(keeper) == [if is_done[0] { "ann 4" } else { "ann 0" }]
    })
  })
}

test "a week is confirmed once, whatever the network does" with test_tabs {
  play(() => {
    keeper = signed_in("admin")
    _ = regular(keeper, "ann", 5)
    tab = keeper.open_tab("/week")
    tab.type("Cartons on hand", "2")
    tab.set_network(each(:lost_request(1), :lost_reply(1), :repeat(5s)))
    press_confirm(tab)
    wait(45s)
    expect tab.is_visible("Confirmed") and not tab.screen().contains("already been confirmed")
    expect standings(keeper) == ["ann 3"]
  })
}

test "a week is saved whole and once, even if the server crashes or its disk fails" {
  set_time_limit(5m)
  play(() => {
    keeper = signed_in("admin")
    _ = (regular(keeper, "ann", 2), regular(keeper, "bo", 4))
    (same_call, call) = (keeper.with_header("idempotency-key", "week"), confirming(keeper, 2))
    _ = simulate(() => same_call.post_call(call))
    same_call.send(call)
    kill()
    start([])
    expect standings(keeper) == ["bo 3", "ann 1"]
  })
}

test "a week ends at the keeper's midnight, and a change of zone doesn't reopen an earlier one" {
  play(() => {
    keeper = signed_in("admin")
    in_utc = keeper.send(Server.flock.details())
    in_hawaii = FlockDetails { ..in_utc, zone: "Pacific/Honolulu" }

    // It's 11 on Sunday night there.
    _ = keeper.send(Server.flock.update(Edit.of(in_utc, in_hawaii)))
    expect keeper.send(Server.round.sheet()).monday == week(-1)
    earlier = confirming(keeper, 1)
    _ = keeper.send(Server.flock.update(Edit.of(in_hawaii, in_utc)))
    if each(true, false) { confirm_week(keeper, 1) } else { wait(1h) }
    _ = keeper.send(Server.flock.update(Edit.of(in_utc, in_hawaii)))
    expect keeper.send(earlier) fails e and e.message == "That week is over."
  })
}
