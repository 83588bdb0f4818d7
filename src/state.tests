// These tests break each rule in `State.rules` on purpose. The routes never do, so nothing else
// would notice if a rule were weakened or removed.
import ./recording

const depot = Site { name: "Depot", owner: "ann", technicians: ["bo"] }

const hour_rate = Setup { rate_minutes: 60, end_volts: 1.75, interval_seconds: 60 }

fn test_at(site: Str, string: Name = "A") -> Private<Test> {
  var unread: List<u8>? = copy "time,temperature_c,J1\n2027-01-05T09:00:00Z,25,1.7\n".bytes
  report = recording.grade(hour_rate, none, [], () => unread.take()) catch _ {
    panic("it can be graded")
  }

  tx = saved_state.fake_tx("bo", Moment.epoch())
  Private(site, Test(tx, string, hour_rate, report, attachments.fake_file()))
}

// Returns whether the rules let `user_id` make this edit to `before`.
fn is_allowed_on(before: State, user_id: Str, make_edit: fn(edit State)) -> Bool {
  var after = copy before, tx = saved_state.fake_tx(user_id, Moment.epoch())
  make_edit(edit after)
  saved_state.run_rules(before, after, edit tx)
  tx.broken_rule is none
}

// The same, where Ann owns a depot that has one test in its history and one that she withdrew, and
// Bo is a technician there.
fn is_allowed(user_id: Str, make_edit: fn(edit State)) -> Bool {
  var before = State {}
  before.put_site("depot", depot)
  before.tests.insert(("depot", "first"), test_at("depot"))
  before.withdrawn.insert(("depot", "mistake"), test_at("depot", "M"))
  is_allowed_on(before, user_id, state => make_edit(edit state))
}

test "only its owner creates or renames a site" {
  expect is_allowed("ann", state => state.put_site("depot", Site { ..depot, name: "Yard" }))
  expect not is_allowed("bo", state => state.put_site("depot", Site { ..depot, name: "Yard" }))
  expect not is_allowed("bo", state => state.put_site("depot", Site { ..depot, owner: "bo" }))
  expect not is_allowed("bo", state => state.put_site("yard", depot))
}

test "anyone but a site's owner may take themself off it, and change nothing else" {
  user = each("bo", "cy", "di", "")
  site = Site { ..depot, technicians: ["bo", "cy"] }
  teams: List<List<Text>> = [
    [],
    ["bo"],
    ["cy"],
    ["di"],
    ["bo", "di"],
    ["cy", "di"],
    ["bo", "cy", "di"],
  ]
  edited = Site {
    name: each("Depot", "Yard"),
    owner: each("ann", "bo"),
    technicians: teams[each(0..teams.size)],
  }

  var before = State {}
  before.put_site("depot", site)
  has_left = (user, edited) == ("bo", Site { ..site, technicians: ["cy"] })
    or (user, edited) == ("cy", Site { ..site, technicians: ["bo"] })
  expect is_allowed_on(before, user, state => state.put_site("depot", edited)) == has_left
}

test "a site keeps its owner, and is never removed" {
  expect not is_allowed("ann", state => state.put_site("depot", Site { ..depot, owner: "bo" }))
  expect not is_allowed("ann", state => state.sites.remove("depot"))
}

test "a member who has 10,000 sites creates no more" {
  expect is_allowed("ann", state => for i in 1..10_000 { state.put_site("{i}", depot) })
  expect not is_allowed("ann", state => for i in 1..10_001 { state.put_site("{i}", depot) })
}

// Whether Bo may create a site, if he owns some and Ann has made him a technician at others.
fn may_create_site(owned: Int, added_to: Int) -> Bool {
  own = Site { name: "Yard", owner: "bo" }
  var before = State {}
  for i in 0..owned { before.add_site("yard {i}", own) }
  for i in 0..added_to { before.add_site("depot {i}", depot) }

  is_allowed_on(before, "bo", state => state.add_site("new", own))
}

test "a stranger can't stop a member from creating sites, by adding them to 10,000" {
  expect may_create_site(owned: 0, added_to: 10_000)
}

test "whether a member may create a site depends only on how many they own" {
  set_time_limit(2m)
  (owned, added_to) = (each(0, 9_999, 10_000), each(0, 1, 10_001))
  expect may_create_site(owned, added_to) == (owned < 10_000)
}

test "a site has at most 200 technicians" {
  count = each(200, 201)
  crowded = Site { ..depot, technicians: List.filled_by(count, i => "member {i}") }
  expect is_allowed("ann", state => state.put_site("depot", crowded)) == (count == 200)
}

test "a test is never changed or lost" {
  expect not is_allowed("ann", state => state.tests.remove(("depot", "first")))
  expect not is_allowed("ann", state => state.tests.put(("depot", "first"), test_at("depot", "B")))
  expect not is_allowed("ann", state => state.withdrawn.remove(("depot", "mistake")))
  expect not is_allowed("ann", state => state.withdrawn.put(("depot", "mistake"), test_at("depot")))
  expect not is_allowed("ann", state => {
    state.withdraw("depot", "first")
    state.withdrawn.put(("depot", "first"), test_at("depot", "B"))
  })
}

test "only a site's owner withdraws a test, which has to leave its history" {
  user = each("ann", "bo", "cy", "")
  expect is_allowed(user, state => state.withdraw("depot", "first")) == (user == "ann")

  id = each("first", "made up")
  expect not is_allowed(user, state => state.withdrawn.insert(("depot", id), test_at("depot")))
}

test "a withdrawn test never comes back, though its form may be saved anew" {
  mistake = test_at("depot", "M")
  expect is_allowed("ann", state => state.tests.insert(("depot", "2"), mistake))

  is_moved = each(false, true)
  expect not is_allowed("ann", state => {
    state.tests.insert(("depot", "mistake"), mistake)
    if is_moved { state.withdrawn.remove(("depot", "mistake")) }
  })
}

test "only a site's owner and technicians add its tests" {
  expect is_allowed(
    each("ann", "bo"),
    state => state.tests.insert(("depot", "2"), test_at("depot", "B")),
  )
  expect not is_allowed(
    each("cy", ""),
    state => state.tests.insert(("depot", "2"), test_at("depot", "B")),
  )
  expect not is_allowed("ann", state => state.tests.insert(("yard", "2"), test_at("yard")))
  expect not is_allowed("ann", state => state.tests.insert(("depot", "2"), test_at("yard")))
}

test "a test that was saved with blanks around its string's name is in that string's history" {
  var state = State {}
  state.tests.insert(("depot", "1"), test_at("depot", "A\u{a0}"))
  state.tests.insert(("depot", "2"), test_at("depot", "A"))
  expect state.history("depot", each("A", "A\u{a0}")).count() == 2
}

test "a site has at most 20,000 tests, counting those that were withdrawn" {
  set_time_limit(2m)
  count = each(20_000, 20_001)
  allowed = is_allowed(
    "ann",
    state => for i in 2..count {
      state.tests.insert(("depot", "{i}"), test_at("depot", "S{i}"))
    },
  )

  expect allowed == (count == 20_000)
}

test "a test may be withdrawn from a site that's full" {
  set_time_limit(2m)
  var before = State {}
  before.put_site("depot", depot)
  for i in 0..20_000 {
    before.tests.insert(("depot", "{i}"), test_at("depot", "S{i}"))
  }

  expect is_allowed_on(before, "ann", state => {
    state.withdraw("depot", "0")
    expect state.is_withdrawn("depot", "0")
  })
}
