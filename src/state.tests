// These tests break each rule in `State.rules` on purpose. The routes never do, so nothing else
// would notice if a rule were weakened or removed.

fn freezer(owner: Str) -> Equipment {
  Equipment { owner, name: "freezer", running: 10_000, surge: 30_000 }
}

// Returns whether the rules let `user_id` make this edit to a State that has Ann's freezer.
fn is_allowed(user_id: Str, make_edit: fn(edit State)) -> Bool {
  var before = State {}
  before.equipment.put("freezer", freezer("ann"))
  var after = copy before, tx = saved_state.fake_tx(user_id, Moment.epoch())
  make_edit(edit after)
  saved_state.run_rules(before, after, edit tx)
  tx.broken_rule is none
}

test "equipment belongs to the account that registered it" {
  expect is_allowed("bo", state => state.equipment.put("new", freezer("bo")))
  expect not is_allowed("bo", state => state.equipment.put("new", freezer("ann")))
}
