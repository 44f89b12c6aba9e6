import test_tabs { css }
import server/scenarios
import ./board
import ./helpers/depot { hours_ago, open_depot }
import ./helpers/rows { drive, lettered_fleet, mend, retire }
import ./main { play }
import ./state { State }

// Each run is the unit, its partner or a dash, and a star if it has run clean.
fn advice(db: State) -> List<Text> {
  plan(Survey(db)).map(swap => swap.runs.map(run => abbreviate(run)).join(" "))
}

fn abbreviate(run: TrialRun) -> Text {
  star = if run.has_run_clean { "*" } else { "" }
  "{run.unit.number}{run.partner?.unit.number else "-"}{star}"
}

// A and X are a toss-up, and B and Y are trouble-free.
fn shaky_fleet() -> State {
  var db = lettered_fleet()
  drive(edit db, "BY", 1)
  drive(edit db, "AX", 10, [:shake])
  db
}

test "each unit is sent out with the partner that has the most good trips" {
  var db = shaky_fleet()
  expect advice(db) == ["AY XB"]
  for hour in [2, 3] { drive(edit db, "CZ", hour) }
  expect advice(db) == ["AZ XC"]
}

test "a unit isn't offered if it's retired, untested since a repair, or has had any symptom" {
  var db = shaky_fleet()
  match each("retired", "repaired", "flickered") {
    "retired" => retire(edit db, "Y")
    "repaired" => mend(edit db, "Y", 2)
    else => {
      drive(edit db, "CY", 2, [:flicker])
      mend(edit db, "C", 3)
    }
  }

  expect advice(db) == ["A- XB"]
}

test "a retired unit isn't sent out, but its old partner still is" {
  var db = shaky_fleet()
  retire(edit db, "X")
  expect advice(db) == ["AY"]
}

test "partners are shared out, and are offered twice only when there are too few" {
  var db = shaky_fleet()
  drive(edit db, "CW", 5, [:pull])
  expect advice(db) == ["AY XB", "CY WB"]
  drive(edit db, "DZ", 2)
  expect advice(db) == ["AY XB", "CZ WD"]
}

test "a pair with two symptoms needs just one swap" {
  var db = shaky_fleet()
  drive(edit db, "DZ", 2)
  drive(edit db, "AX", 11, [:pull])
  expect advice(db) == ["AY XB", "AY XB"]
}

test "once a unit has run clean with another partner, the other is tried first" {
  var db = shaky_fleet()
  drive(edit db, "AY", 9)
  drive(edit db, "AX", 11)
  expect advice(db) == ["AY XB"]
  drive(edit db, "AY", 12)
  expect advice(db) == ["XB AY*"]
}

test "a unit is offered once a repair explains all of its trouble" {
  var db = shaky_fleet()
  drive(edit db, "CY", 2, [:flicker, :pull])
  mend(edit db, "C", 3, [:flicker])
  expect advice(db) == ["A- XB"]
  mend(edit db, "C", 4, [:pull])
  expect advice(db) == ["AY XB"]
}

test "a run on which the symptom is explained is neither clean nor held against the unit" {
  var db = shaky_fleet()
  drive(edit db, "AZ", 11, [:shake, :pull])
  mend(edit db, "Z", 12, [:shake])
  expect advice(db) == ["AY XB"]
  drive(edit db, "AY", 13)
  expect advice(db) == ["XB AY*"]
}

test "a mechanic sees the swap, and following it finds the suspect" with scenarios, test_tabs {
  play(() => {
    depot = open_depot()
    depot.drive("AX", hours_ago(9), [:shake])
    tab = depot.mo.open_tab("/")
    expect tab.has_text(css(".swap"), "No trailer is known to be trouble-free")
    depot.drive("BY", hours_ago(8))
    depot.drive("AY", hours_ago(7))
    tab.reload()
    expect tab.texts(css(".swap p")) == [
      "Send Trailer X out with Tractor B Tractor B has had 1 good trip and no trouble.",
      "Send Tractor A out with Trailer Y Trailer Y has had 2 good trips and no trouble. Tractor A has since run without this symptom.",
    ]

    depot.drive("BX", hours_ago(1), [:shake])
    tab.reload()
    expect tab.count(css(".swap")) == 0 and tab.texts(css(".suspects h3")) == ["Trailer X"]
  })
}

test "a driver sees the toss-up, but not the swap" with scenarios, test_tabs {
  play(() => {
    depot = open_depot()
    depot.drive("AX", hours_ago(9), [:shake])
    tab = depot.dee.open_tab("/")
    expect tab.count(css(".toss-up")) == 1 and tab.count(css(".swap")) == 0
    expect depot.dee.send(Server.board.current()).swaps[0].runs.is_empty()
    expect depot.manager.send(Server.board.current()).swaps[0].runs.size == 2
  })
}
