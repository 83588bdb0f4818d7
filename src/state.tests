// These tests break each rule in `State.rules` on purpose. The routes never do, so nothing else
// would notice if a rule were weakened or removed.

const depot = Site { name: "Depot", owner: "ann" }

// Returns whether the rules let `user_id` make this edit, starting from a State with Ann's depot.
fn is_allowed(user_id: Str, make_edit: fn(edit State)) -> Bool {
  var before = State {}
  before.put_site("depot", depot)
  var after = copy before, tx = saved_state.fake_tx(user_id, Moment.epoch())
  make_edit(edit after)
  saved_state.run_rules(before, after, edit tx)
  tx.broken_rule is none
}

test "only its owner creates or changes a site" {
  expect is_allowed("ann", state => state.put_site("depot", Site { ..depot, name: "Yard" }))
  expect not is_allowed("bo", state => state.put_site("depot", Site { ..depot, name: "Yard" }))
  expect not is_allowed("bo", state => state.put_site("depot", Site { ..depot, owner: "bo" }))
  expect not is_allowed("bo", state => state.put_site("yard", depot))
}
