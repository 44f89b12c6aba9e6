import ./helpers/rows { drive, lettered_fleet, mend }

fn suspects(db: State, symptom: Symptom = :shake) -> Text {
  db.units.all().keys().filter(id => about(db, id).is_suspect(symptom)).join("")
}

test "it takes two different partners, however many trips there are with one" {
  var db = lettered_fleet()
  for hour in 1..=5 { drive(edit db, "AX", hour, [:shake]) }
  expect suspects(db) == ""
  (pair, suspect) = each(("BX", "X"), ("AY", "A"), ("BY", ""))
  drive(edit db, pair, 6, [:shake])
  expect suspects(db) == suspect
}

test "different symptoms don't add up" {
  var db = lettered_fleet()
  drive(edit db, "AX", 1, [:shake, :flicker])
  drive(edit db, "BX", 2, [:pull, :flicker])
  expect Symptom.all.map(symptom => suspects(db, symptom)) == ["", "", "X"]
}

test "a repair discounts trips that set off before it, even those that are reported later" {
  var db = lettered_fleet()
  mend(edit db, "X", 10)
  drive(edit db, "AX", 20, [:shake])
  (hour, suspect) = each((9, ""), (10, "X"), (11, "X"))
  drive(edit db, "BX", hour, [:shake])
  expect suspects(db) == suspect
}

test "an older repair that's recorded late doesn't bring trips back" {
  var db = lettered_fleet()
  drive(edit db, "AX", 5, [:shake])
  drive(edit db, "BX", 6, [:shake])
  mend(edit db, "X", 10)
  mend(edit db, "X", 2)
  expect suspects(db) == ""
}

test "neither good trips nor a partner's repair that found nothing clear a suspect" {
  var db = lettered_fleet()
  drive(edit db, "AX", 1, [:shake])
  drive(edit db, "BX", 2, [:shake])
  mend(edit db, "A", 3)
  for pair in ["AX", "BX", "CX"] { drive(edit db, pair, 4) }
  expect suspects(db) == "X"
}

test "a unit is trouble-free once it has been out, and nothing has gone wrong since its repair" {
  var db = lettered_fleet()
  expect not about(db, "X").is_trouble_free()
  drive(edit db, "AX", 1)
  drive(edit db, "AX", 2, [:flicker])
  expect not about(db, "X").is_trouble_free()
  mend(edit db, "X", 3)
  expect not about(db, "X").is_trouble_free()
  drive(edit db, "AX", 4)
  expect about(db, "X").is_trouble_free() and not about(db, "A").is_trouble_free()
}

test "a found fault explains the trips of the 60 days before it, and no others" {
  var db = lettered_fleet()
  drive(edit db, "AX", 10, [:shake])
  drive(edit db, "BX", 5000, [:shake])
  (hour, suspect) = each((9, "X"), (10, "X"), (11, ""), (10 + 1440, ""), (11 + 1440, "X"))
  mend(edit db, "A", hour, [:shake])
  expect suspects(db) == suspect
}

test "a found fault explains nothing on a trip that its unit wasn't on" {
  var db = lettered_fleet()
  drive(edit db, "AX", 1, [:shake])
  drive(edit db, "BX", 2, [:shake])
  mend(edit db, each("C", "W", "Y"), 3, Symptom.all)
  expect suspects(db) == "X"
}

// A shook at hour 1, and has had nine good trips since.
fn nearly_quiet_fleet() -> State {
  var db = lettered_fleet()
  drive(edit db, "AX", 1, [:shake])
  for hour in 2..=10 { drive(edit db, "AW", hour) }
  db
}

test "the tenth trip has to set off after the bad one, and at a time of its own" {
  var db = nearly_quiet_fleet()
  hour = each(0, 1, 10, 11)
  drive(edit db, "AX", hour)
  expect about(db, "A").is_quiet(:shake) == (hour == 11)
}

test "two partners at once, as an older release let in, are two trips but one step toward quiet" {
  var db = nearly_quiet_fleet()
  drive(edit db, "AY", 10)
  expect about(db, "A").trip_count() == 11 and not about(db, "A").is_quiet(:shake)
}

test "a trip isn't without a symptom that one of its reports has, even if that's explained" {
  var db = nearly_quiet_fleet()
  match each("with a pull", "and a co-driver's good report", "alone") {
    "with a pull" => drive(edit db, "AZ", 11, [:shake, :pull])
    "alone" => drive(edit db, "AZ", 11, [:shake])
    else => {
      drive(edit db, "AZ", 11, [:shake])
      drive(edit db, "AZ", 11)
    }
  }

  mend(edit db, "Z", 12, [:shake])
  expect not about(db, "A").is_quiet(:shake)
  drive(edit db, "AW", 13)
  expect about(db, "A").is_quiet(:shake)
}

test "a trip with another symptom helps a unit go quiet only while it counts" {
  var db = nearly_quiet_fleet()
  drive(edit db, "AZ", 11, [:pull])
  expect about(db, "A").is_quiet(:shake)
  mend(edit db, "Z", 12, [:pull])
  expect not about(db, "A").is_quiet(:shake)
}
