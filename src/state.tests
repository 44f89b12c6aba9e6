// These tests break each rule on purpose. The mutations never do, so nothing else would notice if
// one were weakened or removed.

// The rules are run at this time.
const now = Moment.epoch() + 1000h

fn small_fleet() -> State {
  var fleet = State {}
  fleet.units.insert("a", Unit { kind: :tractor, number: "A" })
  fleet.units.insert("x", Unit { kind: :trailer, number: "X" })
  fleet.units.insert("spare", Unit { kind: :trailer, number: "S" })
  fleet
}

table role_of(user_id: Str) -> Role {
  "mo" or "max" => :mechanic
  "boss"        => :manager
  else          => :driver
}

// Returns whether the rules let `user_id` make this edit to the small fleet.
fn is_allowed(user_id: Str, make_edit: fn(edit State)) -> Bool {
  before = small_fleet()
  var after = copy before, tx = saved_state.fake_tx(user_id, now, role_of(user_id).rank())
  make_edit(edit after)
  saved_state.run_rules(before, after, edit tx)
  tx.broken_rule is none
}

test "only a manager can set someone else's name" {
  expect is_allowed(each("dee", "boss"), db => db.names.put("dee", "Dee"))
  expect not is_allowed(each("dan", "mo"), db => db.names.put("dee", "Dee"))
}

test "only mechanics and managers change the list of units" {
  (id, unit) = (each("a", "new"), Unit { kind: :tractor, number: "B" })
  expect is_allowed(each("mo", "boss"), db => db.units.put(id, unit))
  expect not is_allowed("dee", db => db.units.put(id, unit))
}

test "a unit is never deleted, and never changes kind" {
  expect not is_allowed("boss", db => db.units.remove("spare"))
  expect not is_allowed("boss", db => db.units.put("spare", Unit { kind: :tractor, number: "S" }))
}
