// These tests break each rule on purpose. The mutations never do, so nothing else would notice if
// one were weakened or removed.

// The rules are run at this time.
const now = Moment.epoch() + 1000h

fn small_fleet() -> State {
  var fleet = State {}
  fleet.units.insert("a", Unit { kind: :tractor, number: "A" })
  fleet.units.insert("c", Unit { kind: :tractor, number: "C" })
  fleet.units.insert("x", Unit { kind: :trailer, number: "X" })
  fleet.units.insert("spare", Unit { kind: :trailer, number: "S" })
  fleet.trips.insert("1", trip_by("dee"))
  fleet.notes.insert("1", Private<Note>("dee", "Worst at 60 mph"))
  fleet.repairs.insert("1", repair_by("mo"))
  fleet
}

fn trip_by(driver_id: Str) -> Trip {
  Trip { tractor_id: "a", trailer_id: "x", driver_id, set_off: now, symptoms: [:shake] }
}

fn repair_by(mechanic_id: Str) -> Repair {
  Repair { unit_id: "x", mechanic_id, done_at: now, work: "Balanced the wheels" }
}

table role_of(user_id: Str) -> Role {
  "mo" or "max" => :mechanic
  "boss"        => :manager
  else          => :driver
}

// Returns whether the rules let `user_id` make this edit to the small fleet.
fn is_allowed(user_id: Str, make_edit: fn(edit State)) -> Bool {
  before = small_fleet()
  var after = copy before, tx = saved_state.fake_tx(user_id, now, role_of(user_id).rank())
  make_edit(edit after)
  saved_state.run_rules(before, after, edit tx)
  tx.broken_rule is none
}

test "only a manager can set someone else's name" {
  expect is_allowed(each("dee", "boss"), db => db.names.put("dee", "Dee"))
  expect not is_allowed(each("dan", "mo"), db => db.names.put("dee", "Dee"))
}

test "an open invitation is from an active manager" {
  (role, is_disabled) = (each(Role.all), each(false, true))
  var db = State {}, tx = saved_state.fake_tx("boss", now, Role.manager.rank())
  id = members.add_account(edit tx, "ann", members.no_password(), database).id
  members.set_role(edit tx, id, role.rank(), members.allowed_by_app(), database)
  if is_disabled {
    members.disable(edit tx, id, members.allowed_by_app(), database)
  }

  db.inviters.insert("bo", id)
  saved_state.run_rules(db, db, edit tx)
  expect (tx.broken_rule is none) == (role == :manager and not is_disabled)
}

test "only mechanics and managers change the list of units" {
  (id, unit) = (each("a", "new"), Unit { kind: :tractor, number: "B" })
  expect is_allowed(each("mo", "boss"), db => db.units.put(id, unit))
  expect not is_allowed("dee", db => db.units.put(id, unit))
}

test "no change adds too many units at once" {
  count = each(1000, 1001)
  expect is_allowed("mo", db => {
    for i in 0..count {
      db.units.insert("{i}", Unit { kind: :trailer, number: "{i}" })
    }
  }) == (count == 1000)
}

test "a unit is never deleted, and never changes kind" {
  expect not is_allowed("boss", db => db.units.remove("spare"))
  expect not is_allowed("boss", db => db.units.put("spare", Unit { kind: :tractor, number: "S" }))
}

test "two units of one kind aren't given the same number" {
  id = each("spare", "new")
  expect not is_allowed("mo", db => db.units.put(id, Unit { kind: :trailer, number: "x-" }))
  expect is_allowed("mo", db => db.units.put("new", Unit { kind: :tractor, number: "X" }))
}

test "only a mechanic can record a repair or take one back" {
  user_id = each("mo", "max", "dee", "boss")
  is_mechanic = user_id is "mo" | "max"
  expect is_allowed(user_id, db => db.repairs.put("2", repair_by(user_id))) == is_mechanic
  expect is_allowed(user_id, db => db.repairs.remove("1")) == is_mechanic
}

test "nothing is recorded in someone else's name" {
  expect is_allowed("dan", db => db.trips.put("2", trip_by("dan")))
  expect not is_allowed(each("dan", "boss"), db => db.trips.put("2", trip_by("dee")))
  expect not is_allowed("max", db => db.repairs.put("2", repair_by("mo")))
}

test "nothing is dated in the future" {
  soon = now + 1ms
  expect not is_allowed("dee", db => db.trips.put("2", Trip { ..trip_by("dee"), set_off: soon }))
  expect not is_allowed("mo", db => db.repairs.put("2", Repair {
    ..repair_by("mo"),
    done_at: soon,
  }))
}

test "a unit sets off with one partner at a time" {
  (tractor_id, trailer_id, is_possible) =
    each(("a", "x", true), ("c", "spare", true), ("a", "spare", false), ("c", "x", false))
  user_id = each("dee", "dan", "boss")
  trip = Trip { ..trip_by(user_id), tractor_id, trailer_id }
  expect is_allowed(user_id, db => db.trips.put("2", trip)) == is_possible
  expect is_allowed(user_id, db => db.trips.put("2", Trip { ..trip, set_off: now - 1m }))
}

test "a trip or a repair is never rewritten" {
  expect not is_allowed("dee", db => db.trips.put("1", Trip { ..trip_by("dee"), symptoms: [] }))
  expect not is_allowed("dee", db => db.notes.put("1", Private<Note>("dee", "Fine")))
  expect not is_allowed("dan", db => db.notes.remove("1"))
  expect not is_allowed("mo", db => db.repairs.put("1", Repair { ..repair_by("mo"), work: "No" }))
}

fn take_back(edit db: State) {
  db.trips.remove("1")
  db.notes.remove("1")
}

test "a trip that's taken back leaves no note behind" {
  expect not is_allowed("dee", db => db.trips.remove("1"))
}

test "only its driver or a manager can take a trip back" {
  expect is_allowed(each("dee", "boss"), db => take_back(edit db))
  expect not is_allowed(each("dan", "mo"), db => take_back(edit db))
}

test "a trip joins a tractor and a trailer of the fleet" {
  (tractor_id, trailer_id) = each(("a", "a"), ("x", "x"), ("x", "a"), ("a", "?"), ("?", "x"))
  trip = Trip { ..trip_by("dee"), tractor_id, trailer_id, set_off: now - 1h }
  expect not is_allowed("dee", db => db.trips.put("2", trip))
}

test "a repair is of a unit in the fleet" {
  expect not is_allowed("mo", db => db.repairs.put("2", Repair { ..repair_by("mo"), unit_id: "?" }))
}

test "a note belongs to its trip's driver" {
  owner = each("dee", "dan")
  expect is_allowed("dee", db => {
    db.trips.put("2", trip_by("dee"))
    db.notes.put("2", Private<Note>(owner, "Slept in Reno"))
  }) == (owner == "dee")
}
