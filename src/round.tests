import server/scenarios
import ./helpers {
  confirm_week, confirming, invited, let_in, missed_in_line, newcomer, regular, save_details,
  set_price, signed_in, take_off,
}
import ./households { Details }
import ./main { pass_weeks, play, week }
import ./people
import ./roster

with scenarios

test "those who went short move to the front, and what they miss adds up" {
  play(() => {
    keeper = signed_in("admin")
    _ = (regular(keeper, "ann", 1), regular(keeper, "bo", 2), regular(keeper, "cy", 3))
    confirm_week(keeper, 2)
    expect missed_in_line(keeper) == ["cy 3", "bo 1", "ann 0"]
    pass_weeks(1)
    confirm_week(keeper, 4)
    expect missed_in_line(keeper) == ["cy 4", "bo 2", "ann 0"]
  })
}

test "nobody goes short by skipping, pausing or waiting, or in a week that's never confirmed" {
  play(() => {
    keeper = signed_in("admin")
    (ann, _, _) = (regular(keeper, "ann", 3), regular(keeper, "bo", 0), newcomer("cy", 3))
    _ = regular(keeper, "di", 1)
    ann.skip_week(1)
    pass_weeks(1)
    confirm_week(keeper, 0)
    let_in(keeper, "cy")
    expect missed_in_line(keeper) == ["di 1", "ann 0", "bo 0", "cy 0"]
  })
}

test "a household that comes back to the round still has its missed cartons" {
  play(() => {
    keeper = signed_in("admin")
    _ = regular(keeper, "ann", 3)
    confirm_week(keeper, 1)
    take_off(keeper, "ann")
    pass_weeks(1)
    confirm_week(keeper, 0)
    let_in(keeper, "ann")
    expect missed_in_line(keeper) == ["ann 2"]
  })
}

type Change =
  | more
  | more_and_back
  | skip
  | skip_and_back
  | own_number
  | own_number_and_back
  | renamed
  | let_in
  | added
  | taken_off
  | disabled
  | repriced

test "confirming is refused if an order, a price or the round changed after the screen was drawn" {
  play(() => {
    keeper = signed_in("admin")
    (ann, _) = (regular(keeper, "ann", 2), newcomer("bo"))
    stale = confirming(keeper, 5)
    change = Change.all[each(0..Change.all.size)]
    match change {
      :more | :more_and_back => ann.reorder(from: 2, to: 3)
      :skip | :skip_and_back => ann.skip_week(0)
      :own_number | :own_number_and_back => ann.set_own_number(week(0), 3)
      :renamed => save_details(ann.client, ann.id, Details { name: "The Ashes", cartons: 2 })
      :let_in => let_in(keeper, "bo")
      :added => _ = keeper.send(Server.roster.add("Gran", 1))
      :taken_off => take_off(keeper, "ann")
      :disabled => keeper.send(Server.people.set_disabled(ann.id, true))
      :repriced => set_price(keeper, 0.01)
    }

    if change == :more_and_back { ann.reorder(from: 3, to: 2) }
    if change == :skip_and_back { ann.unskip_week(0) }
    if change == :own_number_and_back { ann.set_own_number(week(0), none, from: 3) }
    expect keeper.send(stale) fails e and e.message == orders_changed
    confirm_week(keeper, 5)
  })
}

test "a change that leaves this week's orders alone doesn't hold the keeper up" {
  play(() => {
    keeper = signed_in("admin")
    ann = regular(keeper, "ann", 2)
    ann.set_own_number(week(0), 4)
    drawn = confirming(keeper, 5)
    ann.skip_week(1)
    ann.set_own_number(week(2), 5)
    ann.set_own_number(week(0), 4, from: 4)
    ann.unskip_week(0)
    ann.reorder(from: 2, to: 2)
    save_details(ann.client, ann.id, Details { name: "ann", cartons: 2, wants_mail: false })
    _ = newcomer("bo")
    set_price(keeper, 9)
    set_price(keeper, 0, sign: "€")
    keeper.send(drawn)
  })
}

test "a keeper who is disabled or demoted can't confirm from the screen that they still have" {
  play(() => {
    (head, (helper, id)) = (signed_in("admin"), invited("helper", :staff))
    _ = regular(head, "ann", 2)
    drawn = confirming(helper, 0)
    if each(true, false) {
      head.send(Server.people.set_disabled(id, true))
      expect helper.send(drawn) fails e and e.kind is :signed_out
    } else {
      head.send(Server.people.set_role(id, :member))
      expect helper.send(drawn) fails e and e.kind is :forbidden
    }

    expect missed_in_line(head) == ["ann 0"]
  })
}

test "a keeper can't favor a household by sending a line of their own" {
  play(() => {
    keeper = signed_in("admin")
    for name in ["Gran", "Tom"] { _ = keeper.send(Server.roster.add(name, 1)) }
    drawn = keeper.send(Server.round.sheet())
    (gran, tom) = (drawn.line[0], drawn.line[1])
    forgeries: List<List<Request>> = [
      [tom, gran],
      [tom],
      [gran, tom, tom],
      [Request { ..tom, missed: 9 }, gran],
      [Request { ..gran, price: 1 }, tom],
    ]
    for line in forgeries {
      forged = Seen.of(Sheet { monday: drawn.monday, line })
      expect keeper.send(Server.round.confirm(forged, 1)) fails e and e.message == orders_changed
    }
  })
}

test "a confirmed week can't be confirmed again or skipped, and a new order leaves it alone" {
  play(() => {
    keeper = signed_in("admin")
    ann = regular(keeper, "ann", 3)
    again = confirming(keeper, 3)
    confirm_week(keeper, 1)
    expect keeper.send(again) fails e and e.message.contains("already been confirmed")
    expect ann.skip_week(0) fails e and e.message.contains("already been confirmed")
    ann.reorder(from: 3, to: 12)
    expect missed_in_line(keeper) == ["ann 2"]
  })
}

test "a week can't be confirmed before it begins, or once it's over" {
  play(() => {
    keeper = signed_in("admin")
    confirm_week(keeper, 1)
    next = confirming(keeper, 1)
    expect keeper.send(next) fails e and e.message == "That week hasn't begun yet."
    pass_weeks(2)
    expect keeper.send(next) fails e and e.message == "That week is over."
  })
}

test "a household can't see the line or confirm a week" {
  play(() => {
    keeper = signed_in("admin")
    ann = regular(keeper, "ann", 3)
    expect ann.client.send(Server.round.sheet()) fails e and e.kind is :forbidden
    expect ann.client.send(confirming(keeper, 3)) fails e and e.kind is :forbidden
  })
}
