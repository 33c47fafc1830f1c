// These tests break each rule in `State.rules` on purpose, which the server never does.

// Returns whether the rules allow this edit to a gallery of one visitor, whose bias is 200, and
// one group.
fn is_allowed(make_edit: fn(edit State)) -> Bool {
  var before = State {}
  before.add_visitor(200)
  before.add_group("oak") catch _ { panic("refused") }

  var after = copy before, tx = saved_state.fake_tx("", Moment.epoch())
  make_edit(edit after)
  saved_state.run_rules(before, after, edit tx)
  tx.broken_rule is none
}

test "a change can add one visitor, but not two" {
  bias = each<Bias>(200, -400)
  expect is_allowed(state => state.add_visitor(bias))
  expect not is_allowed(state => {
    state.add_visitor(200)
    state.add_visitor(bias)
  })
}

test "a visitor can't be removed" {
  expect not is_allowed(state => state.tallies.remove(200))
  expect not is_allowed(state => state.tallies.put(200, Tally { visitors: 0 }))
}

test "a group can't take a serial that has been given out, or change its own" {
  expect is_allowed(state => state.add_group("elm") catch _ { panic("refused") })
  expect not is_allowed(state => state.groups.put("elm", Group {
    serial: 1,
    members: Gallery.new(),
  }))

  expect not is_allowed(state => state.groups.put("elm", Group {
    serial: 2,
    members: Gallery.new(),
  }))

  expect not is_allowed(state => _ = state.groups.update("oak", group => { group.serial = 0 }))
  expect not is_allowed(state => { state.last_serial = 0 })
}
