// These tests break each rule in `State.rules` on purpose, which the server never does.

// Returns whether the rules allow this edit to a gallery of one visitor, whose bias is 200.
fn is_allowed(make_edit: fn(edit State)) -> Bool {
  var before = State {}
  before.add_visitor(200)

  var after = copy before, tx = saved_state.fake_tx("", Moment.epoch())
  make_edit(edit after)
  saved_state.run_rules(before, after, edit tx)
  tx.broken_rule is none
}

test "a change can add one visitor, but not two" {
  bias = each<Bias>(200, -400)
  expect is_allowed(state => state.add_visitor(bias))
  expect not is_allowed(state => {
    state.add_visitor(200)
    state.add_visitor(bias)
  })
}

test "a visitor can't be removed" {
  expect not is_allowed(state => state.tallies.remove(200))
  expect not is_allowed(state => state.tallies.put(200, Tally { visitors: 0 }))
}
