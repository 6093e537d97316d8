// These tests break each rule in `State.rules` on purpose. The mutations never do, so nothing else
// would notice if a rule were weakened or removed.

const this_week = time.date(Moment.epoch()).monday()
const last_week = calendar.days_after(this_week, -7)

// Ann is on the round, and so is Gran, who has no account. Bo is waiting, and Di skips this week.
fn sample_state() -> State {
  var sample = State {}
  sample.households.insert("ann", household(:on_round))
  sample.households.insert("bo", household(:waiting))
  sample.households.insert("gran", Household { ..household(:on_round), has_account: false })
  for id in ["ann", "bo", "gran"] { set_order(edit sample, id, 2) }
  sample.households.insert("di", household(:on_round))
  sample.orders.insert("di", Private("di", Order { cartons: 2, skips: [this_week] }))
  confirm(edit sample, last_week, [("ann", 2, 1), ("gran", 2, 1)])
  sample
}

// Saves a week with no checks. Each row has a household, what it asked for and what it got.
fn confirm(edit db: State, monday: Date, rows: [(Str, Cartons, Cartons)], on_hand: Stock = 2) {
  db.weeks.put(monday, Week { on_hand })
  for index, (id, asked, got) in rows { db.shares.put((monday, index + 1), share(id, asked, got)) }
}

fn share(id: Str, asked: Cartons, got: Cartons) -> Private<Share> {
  Private(id, Share { request: dealing.Request { id, name: id, number: 0, missed: 0, asked }, got })
}

fn set_order(edit db: State, id: Str, cartons: Cartons) {
  revision = if db.orders.has(id) { 2 } else { 1 }
  db.orders.put(id, Private(id, Order { cartons, revision }))
}

fn household(status: Status, number: Int = 0) -> Household {
  Household { name: "A household", number, status, has_account: true }
}

// Returns whether the rules let `user_id` make this edit to the sample. Only "keeper" is a keeper.
fn is_allowed(user_id: Str, make_edit: fn(edit State)) -> Bool {
  before = sample_state()
  role: Role = if user_id == "keeper" { :staff } else { :member }
  var after = copy before, tx = saved_state.fake_tx(user_id, Moment.epoch(), role.rank())
  make_edit(edit after)
  saved_state.run_rules(before, after, edit tx)
  tx.broken_rule is none
}

test "only a keeper can set someone else's name" {
  expect is_allowed(each("ann", "keeper"), db => db.names.put("ann", "Ann"))
  expect not is_allowed("bo", db => db.names.put("ann", "Ann"))
}

test "only a keeper decides who is on the round" {
  expect is_allowed("cy", db => db.households.put("cy", household(:waiting, number: 4)))
  expect is_allowed("keeper", db => db.households.put("bo", household(:on_round)))
  expect not is_allowed("cy", db => db.households.put("cy", household(:on_round, number: 4)))
  expect not is_allowed(each("ann", "bo"), db => db.households.put("bo", household(:on_round)))
  expect not is_allowed("bo", db => db.households.remove("ann"))
}

test "a household keeps its seniority and its account" {
  ann = household(:on_round)
  expect is_allowed("ann", db => db.households.put("ann", Household { ..ann, name: "The Ashes" }))
  expect not is_allowed("ann", db => db.households.put("ann", Household { ..ann, number: -1 }))
  expect not is_allowed("keeper", db => db.households.put("ann", Household {
    ..ann,
    has_account: false,
  }))

  expect not is_allowed("keeper", db => db.households.remove("ann"))
}

test "a new household gets the next number" {
  number = each(0, 3, 4, 5)
  expect is_allowed("keeper", db => db.households.put("cy", household(:waiting, number)))
    == (number == 4)
  expect not is_allowed("keeper", db => {
    for id in ["cy", "ed"] { db.households.put(id, household(:waiting, number)) }
  })
}

test "only a household changes its order, if it has an account" {
  expect is_allowed("ann", db => set_order(edit db, "ann", 5))
  expect is_allowed("keeper", db => set_order(edit db, "gran", 5))
  expect not is_allowed(each("bo", "keeper"), db => set_order(edit db, "ann", 5))
  expect not is_allowed("ann", db => set_order(edit db, "gran", 5))
  expect not is_allowed("ann", db => db.orders.put("ann", Private("bo", Order { cartons: 2 })))
}

test "a change to this week's order raises its revision" {
  saved = Order { cartons: 2, revision: 1 }
  next_week = calendar.days_after(this_week, 7)
  for changed in [Order { ..saved, cartons: 3 }, Order { ..saved, skips: [this_week] }] {
    expect not may_save("ann", changed) and may_save("ann", Order { ..changed, revision: 2 })
  }

  expect not may_save("di", Order { cartons: 2 })
  expect not may_save("ann", Order { ..saved, revision: 0 })
  expect may_save("ann", Order { ..saved, skips: [next_week], wants_mail: false })
}

fn may_save(id: Str, order: Order) -> Bool {
  is_allowed(id, db => db.orders.put(id, Private(id, order)))
}

test "only a keeper changes the flock's details" {
  expect is_allowed("keeper", db => { db.flock.pickup = "At the gate" })
  expect not is_allowed("ann", db => { db.flock.pickup = "At the gate" })
}

test "a confirmed week stays fixed" {
  expect is_allowed("keeper", db => confirm(edit db, this_week, [("ann", 2, 1), ("gran", 2, 1)]))
  expect not is_allowed("keeper", db => db.weeks.remove(last_week))
  expect not is_allowed("keeper", db => db.shares.remove((last_week, 1)))
  expect not is_allowed("keeper", db => db.shares.put((last_week, each(1, 3)), share("ann", 2, 2)))
  expect not is_allowed("keeper", db => db.shares.put((this_week, 1), share("ann", 2, 0)))
}

test "only a keeper confirms a week, and only while it lasts" {
  expect not is_allowed("ann", db => confirm(edit db, this_week, [("ann", 2, 1), ("gran", 2, 1)]))
  monday = calendar.days_after(this_week, each(-14, 1, 7))
  expect not is_allowed("keeper", db => confirm(edit db, monday, [("ann", 2, 1), ("gran", 2, 1)]))
}

test "a share is for what its household ordered that week" {
  expect is_allowed("keeper", db => confirm(edit db, this_week, [("ann", 2, 2), ("di", 0, 0)]))
  expect not is_allowed("keeper", db => confirm(edit db, this_week, [("ann", 2, 2), ("di", 2, 0)]))
  expect not is_allowed("keeper", db => confirm(edit db, this_week, [("ann", 3, 3)], on_hand: 3))
  expect not is_allowed("keeper", db => confirm(edit db, this_week, [("bo", 2, 2)]))
}

test "nobody has two shares in a week" {
  expect not is_allowed("keeper", db => confirm(edit db, this_week, [("ann", 2, 1), ("ann", 2, 1)]))
}

test "no carton is made up, or held back while someone is short" {
  on_hand: Stock = each(1, 3)
  expect not is_allowed(
    "keeper",
    db => confirm(edit db, this_week, [("ann", 2, 1), ("gran", 2, 1)], on_hand),
  )
}

test "only a keeper ticks off a share" {
  expect is_allowed("keeper", db => db.collected.put((last_week, 1), true))
  expect not is_allowed("ann", db => db.collected.put((last_week, 1), true))
}
