// These tests break each rule in `State.rules` on purpose. The mutations never do, so nothing else
// would notice if a rule were weakened or removed.

const this_week = time.date(Moment.epoch()).monday()
const last_week = calendar.days_after(this_week, -7)

// Ann is on the round, and so is Gran, who has no account and missed 2 cartons last week. Bo is
// waiting, and Di skips this week. Ann has two payments, and the second is void.
fn sample_state() -> State {
  var sample = State {}
  sample.households.insert("ann", household(:on_round))
  sample.households.insert("bo", household(:waiting))
  sample.households.insert("gran", Household { ..household(:on_round), has_account: false })
  for id in ["ann", "bo", "gran"] { set_order(edit sample, id, 2) }
  sample.households.insert("di", household(:on_round))
  sample.orders.insert("di", Private("di", Order { cartons: 2, skips: [this_week] }))
  confirm(edit sample, last_week, [share("ann", 2, 2), share("gran", 2, 0)])
  save_entry(edit sample, 0, payment)
  save_entry(edit sample, 1, Entry { ..payment, is_void: true })
  sample
}

// How 2 cartons are dealt this week.
const gran_share = share("gran", 2, 1, missed: 2, empty_weeks: 1)
const ann_share = share("ann", 2, 1)
const di_share = share("di", 0, 0)
const fair_shares: List<Share> = [gran_share, ann_share, di_share]

// Saves a week with no checks.
fn confirm(edit db: State, monday: Date, shares: [Share], on_hand: Stock = 2) {
  db.weeks.put(monday, Week { on_hand })
  for index, dealt in shares {
    db.shares.put((monday, index + 1), Private(dealt.request.id, dealt))
  }
}

fn share(
  id: Str,
  asked: Cartons,
  got: Cartons,
  missed: Int = 0,
  empty_weeks: Int = 0,
  number: Int = 0,
) -> Share {
  Share { request: dealing.Request { id, name: id, number, missed, empty_weeks, asked }, got }
}

fn set_order(edit db: State, id: Str, cartons: Cartons) {
  standing_changes = if db.orders.has(id) { 2 } else { 1 }
  db.orders.put(id, Private(id, Order { cartons, standing_changes }))
}

fn household(status: Status, number: Int = 0) -> Household {
  Household { name: "A household", number, status, has_account: true }
}

fn is_allowed(user_id: Str, make_edit: fn(edit State)) -> Bool {
  broken_rule(user_id, make_edit) is none
}

// The rules about weeks overlap, so their tests name the one that has to refuse.
fn rule_against(shares: [Share], on_hand: Stock = 2) -> Text? {
  broken_rule("keeper", db => confirm(edit db, this_week, shares, on_hand))
}

// Returns the first rule that `user_id` breaks by this edit to the sample. Only "keeper" is a
// keeper.
fn broken_rule(user_id: Str, make_edit: fn(edit State)) -> Text? {
  before = sample_state()
  role: Role = if user_id == "keeper" { :staff } else { :member }
  var after = copy before, tx = saved_state.fake_tx(user_id, Moment.epoch(), role.rank())
  make_edit(edit after)
  saved_state.run_rules(before, after, edit tx)
  Text((try tx.broken_rule).text())
}

test "only a keeper can set someone else's name" {
  expect is_allowed(each("ann", "keeper"), db => db.names.put("ann", "Ann"))
  expect not is_allowed("bo", db => db.names.put("ann", "Ann"))
}

test "only a keeper decides who is on the round" {
  expect is_allowed("cy", db => db.households.put("cy", household(:waiting, number: 4)))
  expect is_allowed("keeper", db => db.households.put("bo", household(:on_round)))
  expect not is_allowed("cy", db => db.households.put("cy", household(:on_round, number: 4)))
  expect not is_allowed(each("ann", "bo"), db => db.households.put("bo", household(:on_round)))
  expect not is_allowed("bo", db => db.households.remove("ann"))
}

test "a household keeps its seniority and its account" {
  ann = household(:on_round)
  expect is_allowed("ann", db => db.households.put("ann", Household { ..ann, name: "The Ashes" }))
  expect not is_allowed("ann", db => db.households.put("ann", Household { ..ann, number: -1 }))
  expect not is_allowed("keeper", db => db.households.put("ann", Household {
    ..ann,
    has_account: false,
  }))

  expect not is_allowed("keeper", db => db.households.remove("ann"))
}

test "a new household gets the next number" {
  number = each(0, 3, 4, 5)
  expect is_allowed("keeper", db => db.households.put("cy", household(:waiting, number)))
    == (number == 4)
  expect not is_allowed("keeper", db => {
    for id in ["cy", "ed"] { db.households.put(id, household(:waiting, number)) }
  })
}

test "only a household changes its order, if it has an account" {
  expect is_allowed("ann", db => set_order(edit db, "ann", 5))
  expect is_allowed("keeper", db => set_order(edit db, "gran", 5))
  expect not is_allowed(each("bo", "keeper"), db => set_order(edit db, "ann", 5))
  expect not is_allowed("ann", db => set_order(edit db, "gran", 5))
  expect not is_allowed("ann", db => db.orders.put("ann", Private("bo", Order { cartons: 2 })))
}

test "a change to a week's order raises its revision" {
  saved = Order { cartons: 2, standing_changes: 1 }
  next_week = calendar.days_after(this_week, 7)
  for changed in [
    Order { ..saved, cartons: 3 },
    Order { ..saved, skips: [this_week] },
    Order { ..saved, skips: [next_week] },
    Order { ..saved, own_numbers: Map.of_pairs([(next_week, 2)]) },
  ] {
    expect not may_save("ann", changed)
      and may_save("ann", Order { ..changed, standing_changes: 2 })
  }

  expect not may_save("di", Order { cartons: 2 })
  expect not may_save("ann", Order { ..saved, standing_changes: 0 })
  expect may_save("ann", Order { ..saved, wants_mail: false })
}

test "a skip is counted for its own week alone, and the count outlasts the skip" {
  saved = Order { cartons: 2, standing_changes: 1 }
  var changed = copy saved
  changed.set_choice(last_week, WeekChoice { is_skipped: true })
  expect may_save("ann", changed)
  changed.set_choice(last_week, WeekChoice {})
  expect changed.revision_in(last_week) == 3 and changed.revision_in(this_week) == 1
  expect not is_counted_in_every_week(changed, saved)
}

test "a save that changes nothing isn't counted" {
  var saved = Order { cartons: 2 }
  choice = WeekChoice { own_number: 5, is_skipped: true }
  expect saved.set_choice(this_week, choice)
  var again = copy saved
  again.set_cartons(2)
  expect not again.set_choice(this_week, choice) and not again.set_choice(last_week, WeekChoice {})
  expect again == saved
}

test "changing or removing a week's own number has to be counted too" {
  var saved = Order { cartons: 2 }
  saved.set_choice(this_week, WeekChoice { own_number: 5 })
  var changed = copy saved
  changed.set_choice(this_week, WeekChoice { own_number: if each(true, false) { 4 } else { none } })
  expect is_counted_in_every_week(saved, changed)
  expect not is_counted_in_every_week(saved, Order { ..changed, week_changes: saved.week_changes })
}

fn may_save(id: Str, order: Order) -> Bool {
  is_allowed(id, db => db.orders.put(id, Private(id, order)))
}

test "only a keeper changes the flock's details" {
  expect is_allowed("keeper", db => { db.flock.pickup = "At the gate" })
  expect not is_allowed("ann", db => { db.flock.pickup = "At the gate" })
}

test "a confirmed week stays fixed" {
  rule = "a confirmed week stays fixed"
  expect broken_rule("keeper", db => db.weeks.remove(last_week)) == rule
  expect broken_rule("keeper", db => db.weeks.put(last_week, Week { on_hand: 3 })) == rule
  expect broken_rule("keeper", db => db.shares.remove((last_week, 1))) == rule
  for key in [(last_week, 1), (last_week, 3), (this_week, 1)] {
    expect broken_rule("keeper", db => db.shares.put(key, Private("ann", ann_share))) == rule
  }
}

test "only a keeper confirms a week, and only while it lasts" {
  rule = "only a keeper confirms a week, and only while it lasts"
  expect rule_against(fair_shares) is none
  expect broken_rule("ann", db => confirm(edit db, this_week, fair_shares)) == rule
  monday = calendar.days_after(this_week, each(-14, 1, 7))
  expect broken_rule("keeper", db => confirm(edit db, monday, fair_shares)) == rule
}

test "a share is for what its household ordered that week" {
  rule = "a share is for what its household ordered that week"
  expect rule_against([gran_share, ann_share, share("di", 2, 0)]) == rule
  expect rule_against([share("ann", 3, 3)], on_hand: 3) == rule
  expect rule_against([share("bo", 2, 2)]) == rule
}

test "a share is at its household's price" {
  rule = "a share is at its household's price"
  dearer = Share { ..ann_share, request: dealing.Request { ..ann_share.request, price: 1 } }
  expect rule_against([gran_share, dearer, di_share]) == rule

  var db = sample_state()
  db.flock.price = 4.5
  db.own_prices.put("ann", Private("ann", 0))
  (ann, gran) = (private_rows.read_as("ann"), private_rows.read_as("gran"))
  expect db.has_price(ann, 0) and not db.has_price(ann, 4.5)
  expect db.has_price(gran, 4.5) and not db.has_price(gran, 0)
}

test "only a keeper gives a household its own price" {
  expect is_allowed("keeper", db => db.own_prices.put("ann", Private("ann", 1)))
  expect not is_allowed("ann", db => db.own_prices.put("ann", Private("ann", 1)))
  expect not is_allowed("keeper", db => db.own_prices.put("ann", Private("bo", 1)))
}

test "nobody has two shares in a week" {
  expect rule_against([ann_share, ann_share, di_share]) == "nobody has two shares in a week"
}

test "no carton is made up, or held back while someone is short" {
  expect rule_against(fair_shares, on_hand: each(1, 3))
    == "no carton is made up, or held back while someone is short"
}

test "a week is dealt along the whole line" {
  rule = "a week is dealt along the whole line"
  expect rule_against([ann_share, gran_share, di_share]) == rule
  expect rule_against([share("ann", 2, 2), di_share]) == rule
  expect rule_against([Share { ..gran_share, got: 2 }, share("ann", 2, 0), di_share]) == rule
  expect rule_against([share("ann", 2, 1, missed: 3), gran_share, di_share]) == rule
  expect rule_against([gran_share, share("di", 0, 0, number: -1), ann_share]) == rule
  expect rule_against([share("ann", 2, 1, empty_weeks: 2), gran_share, di_share]) == rule
  expect rule_against([share("gran", 2, 1, missed: 2), ann_share, di_share]) == rule

  // The last share is filed at the wrong place, or names another household.
  for (place, last) in [(4, di_share), (3, share("bo", 0, 0))] {
    expect broken_rule("keeper", db => {
      confirm(edit db, this_week, [gran_share, ann_share])
      db.shares.put((this_week, place), Private("di", last))
    }) == rule
  }
}

test "only a keeper ticks off a share" {
  expect is_allowed("keeper", db => db.collected.put((last_week, 1), true))
  expect not is_allowed("ann", db => db.collected.put((last_week, 1), true))
}

const payment = Entry { kind: :payment, amount: 9, day: last_week, note: "", after_week: none }

test "only a keeper records or voids an entry" {
  expect is_allowed("keeper", db => db.ledger.put(("bo", 0), Private("bo", payment)))
  expect not is_allowed("bo", db => db.ledger.put(("bo", 0), Private("bo", payment)))
  expect not is_allowed("keeper", db => db.ledger.put(("bo", 0), Private("ann", payment)))
  expect not is_allowed("ann", db => save_entry(edit db, 0, Entry { ..payment, is_void: true }))
}

test "an entry never changes, except to be voided" {
  voided = Entry { ..payment, is_void: true }
  expect is_allowed("keeper", db => save_entry(edit db, 0, voided))
  expect not is_allowed("keeper", db => db.ledger.remove(("ann", each(0, 1))))
  for (number, edited) in [
    (0, Entry { ..payment, amount: 8 }),
    (0, Entry { ..voided, note: "Never mind" }),
    (1, payment),
  ] {
    expect broken_rule("keeper", db => save_entry(edit db, number, edited))
      == "an entry never changes, except to be voided"
  }
}

fn save_entry(edit db: State, number: Int, entry: Entry) {
  db.ledger.put(("ann", number), Private("ann", entry))
}
