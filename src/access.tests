import calls { Edit }
import server/access_test { Customer }
import server/scenarios { anonymous }
import server/two_worlds
import ../share/cartons { Cartons, WeekChoice }
import ./helpers {
  Neighbor, changing_flock, confirm_week, confirming, give_price, invited, joined, let_in, newcomer,
  numbering, recording, regular, save_details, set_price, signed_in,
}
import ./history
import ./households { Details }
import ./ledger
import ./main { pass_weeks, play, week }
import ./people
import ./roster

// This fails if a user can see or change what's another's, or use what's only for staff. It finds
// each export by itself.
test "each route keeps users apart" with scenarios {
  set_time_limit(5m)
  access_test.run(play_after_a_week, set_up_users, [
    :shared("/_calls/account/join"),
    :shared("/_calls/reset/*"),
    :shared_reply("/_calls/overview/my_place"),  // A place in line counts the other households.
  ])
}

// The test above lets a `:shared` route send anything. Those below play a scene twice, changing
// only a secret, and fail if any route then sends an outsider something different.
test "only staff can tell what a member's email address is" with scenarios {
  set_time_limit(5m)
  two_worlds.run(play, worlds => {
    admin = signed_in("admin")
    (bo, _) = (regular(admin, "bo", 2), invited("cy"))
    _ = worlds.secretly_either(
      owner: admin,
      outsiders: [bo.client, anonymous()],
      () => admin.post_call(Server.people.invite("Ann", "ann@example.com", :member)),
      () => admin.post_call(Server.people.invite("Ann", "amy@example.com", :member)),
    )
    send_unguessable_calls(bo, week_to_skip: 1, debtor: bo)
  })
}

test "a household can't tell what another is called, orders, or skips" with scenarios {
  set_time_limit(5m)
  two_worlds.run(play, worlds => {
    (keeper, _) = invited("helper", :staff)
    (ann, bo) = (regular(keeper, "ann", 2), regular(keeper, "bo", 2))
    _ = worlds.secretly(owner: ann.client, outsiders: [bo.client, anonymous()], () => {
      for week_number in [0, 3] { ann.skip_week(week_number) }
      change = Edit.of(Details { name: "ann", cartons: 2 }, Details { name: "Ashes", cartons: 5 })
      ann.client.post_call(Server.households.update(ann.id, change))
    })

    // These are good weeks. In a lean one, Bo's own share has to depend on what others order.
    for _ in 0..2 {
      confirm_week(keeper, 9)
      pass_weeks(1)
    }

    send_unguessable_calls(bo, week_to_skip: 3, debtor: bo)
  })
}

test "a household can't tell which weeks another has given their own numbers" with scenarios {
  set_time_limit(5m)
  two_worlds.run(play, worlds => {
    (keeper, _) = invited("helper", :staff)
    (ann, bo) = (regular(keeper, "ann", 2), regular(keeper, "bo", 2))
    _ = worlds.secretly(owner: ann.client, outsiders: [bo.client, anonymous()], () => {
      ann.set_own_number(week(0), 7)
      ann.client.post_call(numbering(ann.id, week(1), 5))
    })

    confirm_week(keeper, 9)

    // A right guess at her number mustn't be refused differently from a wrong one.
    expect bo.client.send(numbering(ann.id, week(1), 1, from: 5)) fails e and e.kind is :not_found
    send_unguessable_calls(bo, week_to_skip: 3, debtor: bo)
  })
}

test "a household can't tell what another was dealt, or how many it has missed" with scenarios {
  set_time_limit(5m)
  two_worlds.run(play, worlds => {
    (keeper, _) = invited("helper", :staff)
    (_, bo) = (regular(keeper, "ann", 6), regular(keeper, "bo", 1))

    // Either way, Bo gets his carton and is second in line.
    (lean, leaner) = (confirming(keeper, 5), confirming(keeper, 3))
    _ = worlds.secretly_either(
      owner: keeper,
      outsiders: [bo.client, anonymous()],
      () => keeper.post_call(lean),
      () => keeper.post_call(leaner),
    )
    send_unguessable_calls(bo, week_to_skip: 1, debtor: bo)
  })
}

test "a household can't tell how many empty weeks another has" with scenarios {
  set_time_limit(5m)
  two_worlds.run(play, worlds => {
    (keeper, _) = invited("helper", :staff)
    (_, bo) = (regular(keeper, "ann", 2), regular(keeper, "bo", 0))
    confirm_week(keeper, 0)
    pass_weeks(1)

    // Ann ends up with two empty weeks or with none, and either way Bo is second in line.
    (empty, lean) = (confirming(keeper, 0), confirming(keeper, 1))
    _ = worlds.secretly_either(
      owner: keeper,
      outsiders: [bo.client, anonymous()],
      () => keeper.post_call(empty),
      () => keeper.post_call(lean),
    )
    send_unguessable_calls(bo, week_to_skip: 2, debtor: bo)
  })
}

test "only a household with cartons to collect can tell where they are" with scenarios {
  set_time_limit(5m)
  two_worlds.run(play, worlds => {
    (keeper, _) = invited("helper", :staff)
    (_, bo) = (regular(keeper, "ann", 1), regular(keeper, "bo", 1))
    change = changing_flock(keeper, it => { it.pickup = "On the porch" })
    mal = newcomer("mal")
    _ = worlds.secretly(owner: keeper, outsiders: [bo.client, mal.client, anonymous()], () => {
      keeper.post_call(change)
    })

    try_paying_off(mal, bo)
    confirm_week(keeper, 1)
    send_unguessable_calls(bo, week_to_skip: 1, debtor: bo)
  })
}

test "a household can't tell another's price, charges, entries or balance" with scenarios {
  set_time_limit(5m)
  two_worlds.run(play, worlds => {
    (keeper, _) = invited("helper", :staff)
    set_price(keeper, 4.5)
    (ann, bo) = (regular(keeper, "ann", 2), regular(keeper, "bo", 2))
    _ = worlds.secretly(owner: keeper, outsiders: [bo.client, anonymous()], () => {
      give_price(keeper, ann.id, 7)
      keeper.send(recording(ann.id, :extra_charge, 12, "A new box"))
      keeper.send(recording(ann.id, :payment, 3))
      keeper.post_call(Server.ledger.void(ann.id, 1))
    })

    confirm_week(keeper, 3)
    keeper.send(recording(bo.id, :payment, 1))
    send_unguessable_calls(bo, week_to_skip: 1, debtor: ann)
  })
}

// two_worlds has each outsider try every mutation, with made-up arguments. Those of an order, a
// skip, an own number and Paid have to agree with what's saved, so it may find none, or only get a
// refusal. Each scene ends with real ones, so that their replies are compared too.
fn send_unguessable_calls(outsider: Neighbor, week_to_skip: Int, debtor: Neighbor) {
  save_details(outsider.client, outsider.id, Details { name: outsider.name, cartons: 3 })
  outsider.skip_week(week_to_skip)
  outsider.set_own_number(week(4), 5)
  try_paying_off(outsider, debtor)
}

fn try_paying_off(outsider: Neighbor, debtor: Neighbor) {
  expect outsider.client.send(Server.ledger.pay_off(debtor.id, 26)) fails e and e.kind is :forbidden
}

test "weeks that were dealt with no head start count toward one" {
  var db = State {}
  orders: List<(state.HouseholdName, Cartons)> = [("ann", 3), ("bo", 3), ("cy", 1)]
  for number, (name, cartons) in orders {
    db.households.insert(name, Household { name, number, status: :on_round, has_account: true })
    db.orders.insert(name, Private(name, Order { cartons }))
  }

  // An earlier release saved no count of empty weeks, so each of its rows is read with 0.
  shares = dealing.deal(whole_line(db, week(0)), 2)
  for number in 0..3 {
    for index, share in shares {
      db.shares.insert((week(number), index + 1), Private(share.request.id, share))
    }
  }

  next = dealing.deal(whole_line(db, week(3)), 2)
  expect next.map(it => "{it.request.name} {it.got}") == ["cy 1", "ann 1", "bo 0"]
  expect next.map(it => it.request.empty_weeks) == [3, 0, 0]
}

// List what a lower role may use after `except`, so that a route that's added later is refused too.
const only_for_admins = """
  /_calls/people/* except /_calls/people/list /_calls/people/invite /_calls/people/withdraw
  /_calls/people/set_disabled
  """

fn play_after_a_week(scene: fn()) {
  play(() => {
    keeper = signed_in("admin")
    _ = keeper.send(Server.roster.add("Gran", 2))
    confirm_week(keeper, 1)
    pass_weeks(1)
    scene()
  })
}

// This is called for each of two users, on one server. If the test can't make an export work, it
// prints a line to add here, and a release waits for that.
fn set_up_users(name: Str) -> Customer {
  (signed_out, admin) = (joined("old-{name}"), signed_in("admin"))
  user = newcomer(name, 2)
  user.skip_week(3)
  skipped = WeekChoice { is_skipped: true }
  change = Edit.of(skipped, WeekChoice { ..skipped, own_number: 5 })
  user.skip_week(4)
  _ = user.client.send(Server.households.set_own_number(user.id, week(4), change))
  admin.send(recording(user.id, :extra_charge, 5, "A box for {name}"))
  admin.send(recording(user.id, :payment, 2))
  admin.send(Server.ledger.void(user.id, 1))
  _ = admin.send(Server.history.week_of(week(0)))
  expect signed_out.post("/_calls/sign_out", "").status() == 204
  ((clerk, _), (leaver, leaver_id)) =
    (invited("clerk-{name}", :staff), invited("left-{name}", :staff))
  let_in(admin, name)
  Customer {
    people: [copy user.client],
    staff: [copy admin, copy clerk],  // They may see every user's data.
    staff_only: [
      "/_calls/people/*",
      "/_calls/roster/*",
      "/_calls/round/*",
      "/_calls/history/*",
      "/_calls/ledger/*",
      "/_calls/balances/*",
      "/_calls/overview/place_of",
      "/_calls/flock/* except /_calls/flock/name",
    ],
    refused: [(signed_out, "/_calls/account/my_name"), (clerk, only_for_admins)],
    leavers: [(leaver, admin.new_call(Server.people.set_disabled(leaver_id, true)))],
  }
}
