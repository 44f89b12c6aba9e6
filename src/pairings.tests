import ./evidence { at_hour, drive, lettered_fleet, mend }

// A unit is in brackets if the link doesn't count for it.
fn lines(db: State, choice: Choice = Choice {}, limit: Size = 100) -> List<Text> {
  draw(db, choice, limit).links.map(link => {
    ends = end(link.tractor, link.counts_for_tractor) + end(link.trailer, link.counts_for_trailer)
    "{ends} {link.trips} {if link.is_bad { "bad" } else { "good" }}"
  })
}

fn end(unit: UnitTag, counts: Bool) -> Text {
  if counts { unit.number } else { "[{unit.number}]" }
}

// X is a suspect for a shake, and C and Y are a toss-up for a pull.
fn busy_fleet() -> State {
  var db = lettered_fleet()
  drive(edit db, "AX", 1, [:shake])
  drive(edit db, "AX", 2, [:shake])
  drive(edit db, "BX", 3, [:shake])
  drive(edit db, "CY", 4, [:pull])
  drive(edit db, "AX", 5)
  drive(edit db, "AZ", 6)
  db
}

test "a pair has one link for its bad trips and one for its good ones" {
  expect lines(busy_fleet()) == ["CY 1 bad", "BX 1 bad", "AX 2 bad", "AZ 1 good", "AX 1 good"]
}

test "the drawing narrows to the trouble, a symptom or a unit" {
  db = busy_fleet()
  expect lines(db, Choice { focus: :trouble }) == ["CY 1 bad", "BX 1 bad", "AX 2 bad", "AX 1 good"]
  expect lines(db, Choice { focus: :trouble, symptom: :pull }) == ["CY 1 bad"]
  expect lines(db, Choice { focus: :unit("A"), symptom: :pull }) == ["AZ 1 good", "AX 3 good"]
  expect lines(db, Choice { focus: :trouble, symptom: :flicker }).size == 4
}

test "a repair discounts just its own end of a link" {
  var db = busy_fleet()
  mend(edit db, "A", 3)
  mend(edit db, "Y", 9)
  expect lines(db) == ["C[Y] 1 bad", "BX 1 bad", "[A]X 2 bad", "AZ 1 good", "AX 1 good"]
}

test "an old trip is drawn only while a finding rests on it" {
  var db = busy_fleet()
  recent = Choice { since: at_hour(6) }
  expect lines(db, recent) == ["CY 1 bad", "BX 1 bad", "AX 2 bad", "AZ 1 good"]
  mend(edit db, "X", 9)
  expect lines(db, recent) == ["CY 1 bad", "AZ 1 good"]
}

test "if there are too many links, the oldest good ones are left out" {
  expect lines(busy_fleet(), limit: 4) == ["CY 1 bad", "BX 1 bad", "AX 2 bad", "AZ 1 good"]
  expect draw(busy_fleet(), Choice {}, 4).left_out == 1
}
