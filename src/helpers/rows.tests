// Writes rows straight into a State, for tests that need no server.
import ../../share/terms { Symptom }
import ../records { Repair, Trip, Unit }
import ../state { State }

pub fn at_hour(hour: Int) -> Moment { Moment.epoch() + 1h * hour }

// The tractors are A to D, and the trailers are W to Z. Each one's id is its number.
pub fn lettered_fleet() -> State {
  var db = State {}
  for id in ["A", "B", "C", "D"] { db.units.insert(id, Unit { kind: :tractor, number: id }) }
  for id in ["W", "X", "Y", "Z"] { db.units.insert(id, Unit { kind: :trailer, number: id }) }
  db
}

// `pair` is a tractor's letter and then a trailer's, as in "AX".
pub fn drive(edit db: State, pair: Str, hour: Int, symptoms: List<Symptom> = []) {
  trip = Trip {
    tractor_id: pair[..1],
    trailer_id: pair[1..],
    driver_id: "dee",
    set_off: at_hour(hour),
    symptoms,
  }

  db.trips.insert("{db.trips.size()}", trip)
}

pub fn mend(edit db: State, unit_id: Str, hour: Int, found: List<Symptom> = []) {
  repair = Repair { unit_id, mechanic_id: "mo", done_at: at_hour(hour), work: "Fixed", found }
  db.repairs.insert("{db.repairs.size()}", repair)
}

pub fn retire(edit db: State, id: Str) {
  _ = db.units.update(id, unit => { unit.retired_at = at_hour(100) })
}
