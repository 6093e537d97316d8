import test_tabs
import server/saved_state
import server/scenarios { checkpoint, set_peer, start, wait }
import ./balances
import ./helpers {
  Neighbors, confirm_week, let_in, mailed_to, recording, regular, save_details, set_pickup,
  set_price, set_zone, signed_in, take_off,
}
import ./history
import ./households { Details }
import ./main { pass_weeks, play, week }
import ./people
import ./roster

with scenarios

test "each household is mailed its own share and its next place" {
  play(() => {
    keeper = signed_in("admin")
    set_pickup(keeper, "On the porch")
    _ = (regular(keeper, "ann", 1), regular(keeper, "bo", 4), regular(keeper, "cy", 2))
    since = checkpoint()
    confirm_week(keeper, 2)
    wait(1m)
    expect mailed_to("ann", since) == [
      "You have 1 carton for the week of March 1, which is your whole order.",
      "On the porch",
      "You're number 3 of 3 in line for the week of March 8.",
    ]
    expect mailed_to("bo", since)[0]
      == "You have 1 carton for the week of March 1, which is 3 fewer than you ordered."
    expect mailed_to("cy", since) == [
      "The hens laid too few, and there are none for you for the week of March 1.",
      "You're number 2 of 3 in line for the week of March 8.",
    ]
  })
}

test "nobody is mailed who skipped, has no account, or asked not to be" with test_tabs {
  play(() => {
    keeper = signed_in("admin")
    (ann, bo) = (regular(keeper, "ann", 1), regular(keeper, "bo", 1))
    _ = keeper.send(Server.roster.add("Gran", 1))
    bo.skip_week(0)
    tab = ann.client.open_tab("/")
    tab.click("Email me my share")
    tab.click("Save order")
    since = checkpoint()
    confirm_week(keeper, 9)
    wait(1m)
    expect since.outgoing_calls("MAIL").is_empty()
  })
}

test "turning emails off stops one that's waiting for the relay" {
  play(() => {
    keeper = signed_in("admin")
    (ann, _) = (regular(keeper, "ann", 1), regular(keeper, "bo", 1))
    set_peer("smtp", :down)
    confirm_week(keeper, 9)
    wait(1m)
    save_details(ann.client, ann.id, Details { name: "ann", cartons: 1, wants_mail: false })
    since = checkpoint()
    set_peer("smtp", :ok)
    wait(1h)
    expect since.outgoing_calls("MAIL ann@example.com").is_empty()
    expect since.outgoing_calls("MAIL bo@example.com").size == 1
  })
}

test "an email that's two weeks late is still true, and isn't sent to someone who was taken off" {
  set_time_limit(2m)
  play(() => {
    keeper = signed_in("admin")
    set_pickup(keeper, "On the porch")
    _ = (regular(keeper, "ann", 1), regular(keeper, "bo", 1))
    is_relay_down = each(true, false)
    if is_relay_down { set_peer("smtp", :down) } else { start(["MAIL_FROM=nonsense"]) }
    since = checkpoint()
    confirm_week(keeper, 9)
    take_off(keeper, "ann")
    let_in(keeper, "ann")
    pass_weeks(2)

    if is_relay_down { set_peer("smtp", :ok) } else { start(["MAIL_FROM=app@example.com"]) }
    wait(15m)
    expect since.outgoing_calls("MAIL ann@example.com").is_empty()
    expect mailed_to("bo", since) == [
      "You have 1 carton for the week of March 1, which is your whole order.",
      "On the porch",
      "You're number 2 of 2 in line for the week of March 8.",
    ]
  })
}

test "an email gives the charge, and the balance on the day of confirming, however late it goes" {
  set_time_limit(2m)
  play(() => {
    Neighbors { keeper, ann, bo, cy } = Neighbors()
    keeper.send(recording(ann.id, :payment, 2))
    keeper.send(recording(bo.id, :payment, 9))
    keeper.send(recording(cy.id, :payment, 10))
    wait(48h)
    set_peer("smtp", :down)
    (since, on_hand) = (checkpoint(), each(5, 2))
    confirm_week(keeper, on_hand)
    keeper.send(recording(ann.id, :payment, 7))
    pass_weeks(2)
    set_peer("smtp", :ok)
    wait(15m)

    if on_hand == 5 {
      expect ["ann", "bo", "cy"].map(name => copy mailed_to(name, since)[1]) == [
        "That comes to $9.00. As of March 3, you owe $7.00.",
        "That comes to $9.00. As of March 3, you owe nothing.",
        "That comes to $4.50. As of March 3, you're $5.50 in credit.",
      ]
    } else {
      expect mailed_to("cy", since)[1] == "As of March 3, you're $10.00 in credit."
    }
  })
}

test "money comes just before the place in line, with the keeper's date and sign" {
  play(() => {
    keeper = Neighbors().keeper
    wait(48h)
    set_pickup(keeper, "On the porch")
    set_zone(keeper, "Pacific/Honolulu")
    set_price(keeper, 4.5, sign: "€")
    since = checkpoint()
    confirm_week(keeper, 1)
    wait(1m)
    expect mailed_to("ann", since) == [
      "You have 1 carton for the week of March 1, which is 2 fewer than you ordered.",
      "On the porch",
      "That comes to €4.50. As of March 2, you owe €4.50.",
      "You're number 2 of 3 in line for the week of March 8.",
    ]
    expect mailed_to("cy", since).size == 2
  })
}

test "weeks with no price say nothing of money, and cost nothing once there is one" {
  play(() => {
    keeper = Neighbors(price: 0).keeper
    for _ in 0..4 {
      since = checkpoint()
      confirm_week(keeper, 5)
      pass_weeks(1)
      expect mailed_to("ann", since).size == 2
    }

    set_price(keeper, 4.5)
    expect keeper.send(Server.balances.list()).households.is_empty()
    expect keeper.send(Server.history.summaries()).all(it => it.dealt == 5 and it.charged == 0)
  })
}

test "an email that the relay refuses for good isn't offered again" {
  play(() => {
    keeper = signed_in("admin")
    _ = regular(keeper, "ann", 1)
    set_peer("smtp", :status(550))
    confirm_week(keeper, 9)
    wait(1m)
    since = checkpoint()
    set_peer("smtp", :ok)
    wait(1h)
    expect since.outgoing_calls("MAIL").is_empty()
  })
}

type Who = ann | bo

type Happening =
  | saves_order(who: Who, wants_mail: Bool)
  | disabled(Who)
  | disabled_and_enabled(Who)
  | taken_off(Who)
  | let_in(Who)
  | week_passes
  | restart

type Happenings = List<Happening> where it.size <= 5
type Laid = Int where 0 <= it <= 2

test "an email that's held up goes once, with its dates, to just those who stayed and still want it" (
  is_relay_down: Bool,
  on_hand: Laid,
  happenings: Happenings,
) {
  set_time_limit(5m)
  play(() => {
    var keeper = signed_in("admin")
    homes = Map.of(Who.all, who => (who, regular(keeper, who.name, 1)))
    if is_relay_down { set_peer("smtp", :down) } else { start(["MAIL_FROM=nonsense"]) }
    since = checkpoint()
    confirm_week(keeper, on_hand)
    wait(1m)

    var canceled = Set<Who>(), disabled = Set<Who>()
    for happening in happenings {
      match happening {
        :restart => start([])
        :disabled(who) => {
          keeper.send(Server.people.set_disabled(homes[who].id, true))
          disabled.add(who)
        }
        :disabled_and_enabled(who) => {
          for is_disabled in [true, false] {
            keeper.send(Server.people.set_disabled(homes[who].id, is_disabled))
          }

          disabled.swap_remove(who)
          canceled.add(who)
        }
        :taken_off(who) => {
          take_off(keeper, who.name)
          canceled.add(who)
        }
        :let_in(who) => if not disabled.has(who) { let_in(keeper, who.name) }
        :week_passes => {
          pass_weeks(1)
          keeper = signed_in("admin")
        }
        :saves_order(who, wants_mail) => {
          if disabled.has(who) { continue }
          save_details(signed_in(who.name), homes[who].id, Details {
            name: who.name,
            cartons: 2,
            wants_mail,
          })

          if not wants_mail { canceled.add(who) }
        }
      }
    }

    if is_relay_down { set_peer("smtp", :ok) } else { start(["MAIL_FROM=app@example.com"]) }
    wait(15m)
    for who in Who.all {
      if canceled.has(who) or disabled.has(who) {
        expect since.outgoing_calls("MAIL {who.name}@example.com").is_empty()
        continue
      }

      [share, place] = mailed_to(who.name, since) else panic("a notice has two paragraphs")
      expect share.contains("the week of March 1") and place.contains("the week of March 8")
      expect not "{share} {place}".replace("the week of March", "").contains("week")
    }
  })
}

test "no change can take a household off, and leave its email waiting" {
  var before = State {}, tx = saved_state.fake_tx("keeper", Moment.epoch(), Role.staff.rank())
  ann = state.Household { name: "ann", number: 0, status: :on_round, has_account: true }
  before.households.insert("ann", ann)
  var after = copy before
  after.households.put("ann", state.Household { ..ann, status: :off_round })

  owner: Text = each("ann", "bo")
  Notices {}.add(edit tx, owner, Notice { household_id: owner, subject: "", text: "" })
  saved_state.run_rules(before, after, edit tx)
  expect (tx.broken_rule is none) == (owner == "bo")
}
