// These tests break each rule in `State.rules` on purpose. The mutations never do, so nothing else
// would notice if a rule were weakened or removed.

// Ann is on the round, and Bo is waiting.
fn sample_state() -> State {
  var sample = State {}
  sample.households.insert("ann", household(:on_round))
  sample.households.insert("bo", household(:waiting))
  sample
}

fn household(status: Status) -> Household {
  Household { name: "A household", number: 0, status, has_account: true }
}

// Returns whether the rules let `user_id` make this edit to the sample. Only "keeper" is a keeper.
fn is_allowed(user_id: Str, make_edit: fn(edit State)) -> Bool {
  before = sample_state()
  role: Role = if user_id == "keeper" { :staff } else { :member }
  var after = copy before, tx = saved_state.fake_tx(user_id, Moment.epoch(), role.rank())
  make_edit(edit after)
  saved_state.run_rules(before, after, edit tx)
  tx.broken_rule is none
}

test "only a keeper can set someone else's name" {
  expect is_allowed(each("ann", "keeper"), db => db.names.put("ann", "Ann"))
  expect not is_allowed("bo", db => db.names.put("ann", "Ann"))
}

test "only a keeper decides who is on the round" {
  expect is_allowed("cy", db => db.households.put("cy", household(:waiting)))
  expect is_allowed("keeper", db => db.households.put("bo", household(:on_round)))
  expect not is_allowed("cy", db => db.households.put("cy", household(:on_round)))
  expect not is_allowed(each("ann", "bo"), db => db.households.put("bo", household(:on_round)))
  expect not is_allowed("bo", db => db.households.remove("ann"))
}
