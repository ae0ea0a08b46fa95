fn with_answer() -> State {
  var state = State {}
  state.answers.put((1, 0), Answer { rejected: [3] })
  state
}

// The server never breaks its rules about what's saved, so only a test that does would notice if
// one were weakened.
fn is_allowed(before: State, make_edit: fn(edit State)) -> Bool {
  var after = copy before, tx = saved_state.fake_tx("", Moment.epoch())
  make_edit(edit after)
  saved_state.run_rules(before, after, edit tx)
  tx.broken_rule is none
}

test "a saved answer can't be changed or removed, though others can be added" {
  expect is_allowed(with_answer(), state => state.answers.put((1, 1), Answer { rejected: [] }))
  expect is_allowed(with_answer(), state => state.answers.put((2, 0), Answer { rejected: [] }))
  expect not is_allowed(with_answer(), state => state.answers.put((1, 0), Answer { rejected: [] }))
  expect not is_allowed(with_answer(), state => state.answers.remove((1, 0)))
}

test "in a whole round, a school that rejected nobody can't gain or lose an answer either" {
  var before = with_answer()
  before.whole_rounds.put(1, WholeRound {})
  expect is_allowed(before, state => state.answers.put((2, 1), Answer { rejected: [4] }))
  expect not is_allowed(before, state => state.answers.put((1, 1), Answer { rejected: [4] }))
  expect not is_allowed(before, state => state.whole_rounds.remove(1))
}

test "an order can be replaced by a later edition, but not otherwise, and not removed" {
  var before = with_answer()
  edition = each(none, some(1))
  before.orders.put(0, Frozen.of(Order { barred: Set.of([3]), edition }))
  expect is_allowed(before, state => state.orders.put(each(0, 1), Frozen.of(Order { edition: 2 })))
  expect not is_allowed(before, state => state.orders.put(0, Frozen.of(Order { edition })))
  expect not is_allowed(before, state => state.orders.remove(0))
}

test "once there's a sign-in or an answer, the district can't be replaced or set free" {
  var before = State { district_fingerprint: "first" }
  expect is_allowed(before, state => state.district_fingerprint = "second")

  if each(true, false) { before.has_sign_in = true } else { before = with_answer() }
  expect not is_allowed(before, state => state.district_fingerprint = "second")
  expect is_allowed(before, state => state.has_sign_in = true)
  expect is_allowed(before, state => state.has_sign_in = false) == not before.has_sign_in
}
