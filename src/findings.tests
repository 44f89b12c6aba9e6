import ./helpers/rows { drive, lettered_fleet, mend, retire }

fn suspects(db: State) -> List<Text> {
  Survey(db).suspects().map(it => {
    partners = it.partners.map(unit => unit.number).join("")
    "{it.unit.number} {it.symptom.name} with {partners}, {it.bad_trips} of {it.trips}"
  })
}

fn toss_ups(db: State) -> List<Text> {
  Survey(db)
    .toss_ups()
    .map(it => "{it.tractor.number}{it.trailer.number} {it.symptom.name} {it.bad_trips}")
}

test "an empty fleet has no findings" {
  expect suspects(State {}).is_empty() and toss_ups(State {}).is_empty()
}

test "the suspect with the most partners comes first" {
  var db = lettered_fleet()
  for hour, pair in ["AY", "AZ", "AZ", "AZ"] { drive(edit db, pair, hour, [:pull]) }
  for pair in ["AX", "BX", "CX"] { drive(edit db, pair, 4, [:shake]) }
  expect suspects(db) == ["X shake with ABC, 3 of 3", "A pull with YZ, 4 of 5"]
}

test "a toss-up lasts until the symptom follows one unit, or either is repaired" {
  var db = lettered_fleet()
  drive(edit db, "AX", 1, [:shake])
  drive(edit db, "AX", 2, [:shake])
  drive(edit db, "AX", 3)
  expect toss_ups(db) == ["AX shake 2"]
  next = each("A", "X", "BX", "AY")
  if next.size == 1 { mend(edit db, next, 4) } else { drive(edit db, next, 4, [:shake]) }
  expect toss_ups(db).is_empty()
}

test "each symptom is a toss-up of its own, and the latest comes first" {
  var db = lettered_fleet()
  drive(edit db, "AX", 1, [:shake, :pull])
  drive(edit db, "BX", 2, [:shake, :flicker])
  expect toss_ups(db) == ["BX flicker 1", "AX pull 1"]
}

test "two suspects that ran together are a toss-up too" {
  var db = lettered_fleet()
  for pair in ["AX", "AY", "BX"] { drive(edit db, pair, 1, [:shake]) }
  expect toss_ups(db) == ["AX shake 1"] and Survey(db).toss_ups()[0].are_suspects
}

test "a retired unit isn't named, but still counts as a partner" {
  var db = lettered_fleet()
  for pair in ["AX", "AY", "BX"] { drive(edit db, pair, 1, [:shake]) }
  retire(edit db, "A")
  expect suspects(db) == ["X shake with AB, 2 of 2"]
  retire(edit db, "X")
  expect toss_ups(db).is_empty()
}

test "each unit has one standing" {
  var db = lettered_fleet()
  for pair in ["AX", "BX", "CY"] { drive(edit db, pair, 1, [:shake]) }
  drive(edit db, "DZ", 1)
  mend(edit db, "B", 2)
  retire(edit db, "W")
  expect Survey(db).standings().map((id, it) => "{id} {it.name}") == [
    "A had_trouble", "B untested", "C undecided", "D trouble_free",
    "W retired", "X suspect", "Y undecided", "Z trouble_free",
  ]
}
