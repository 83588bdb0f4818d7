// These tests break each rule in `State.rules` on purpose. The routes never do, so nothing else
// would notice if a rule were weakened or removed.

const depot = Site { name: "Depot", owner: "ann", technicians: ["bo"] }

// Returns whether the rules let `user_id` make this edit, starting from a State with Ann's depot,
// where Bo is a technician.
fn is_allowed(user_id: Str, make_edit: fn(edit State)) -> Bool {
  var before = State {}
  before.put_site("depot", depot)
  var after = copy before, tx = saved_state.fake_tx(user_id, Moment.epoch())
  make_edit(edit after)
  saved_state.run_rules(before, after, edit tx)
  tx.broken_rule is none
}

test "only its owner creates or changes a site" {
  expect is_allowed("ann", state => state.put_site("depot", Site { ..depot, name: "Yard" }))
  expect not is_allowed("bo", state => state.put_site("depot", Site { ..depot, name: "Yard" }))
  expect not is_allowed("bo", state => state.put_site("depot", Site { ..depot, owner: "bo" }))
  expect not is_allowed("bo", state => state.put_site("yard", depot))
}

test "a member who has 10,000 sites creates no more" {
  expect is_allowed("ann", state => for i in 1..10_000 { state.put_site("{i}", depot) })
  expect not is_allowed("ann", state => for i in 1..10_001 { state.put_site("{i}", depot) })
}

test "a site has at most 200 technicians" {
  count = each(200, 201)
  crowded = Site { ..depot, technicians: List.filled_by(count, i => "member {i}") }
  expect is_allowed("ann", state => state.put_site("depot", crowded)) == (count == 200)
}
