// The server never breaks its rule about saved answers, so only a test that does would notice if
// the rule were weakened.
fn is_allowed(make_edit: fn(edit State)) -> Bool {
  var before = State {}
  before.answers.put((1, 0), Answer { rejected: [3] })
  var after = copy before, tx = saved_state.fake_tx("", Moment.epoch())
  make_edit(edit after)
  saved_state.run_rules(before, after, edit tx)
  tx.broken_rule is none
}

test "a saved answer can't be changed or removed, though others can be added" {
  expect is_allowed(state => state.answers.put((1, 1), Answer { rejected: [] }))
  expect is_allowed(state => state.answers.put((2, 0), Answer { rejected: [] }))
  expect not is_allowed(state => state.answers.put((1, 0), Answer { rejected: [] }))
  expect not is_allowed(state => state.answers.remove((1, 0)))
}
