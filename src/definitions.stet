// What the words in NOTES.md mean, in terms of the saved rows. The claims are written with these.
// They never run, and they mustn't call the code that they judge, or one slip would change both.
import ../share/terms { Symptom, UnitTag }
import ./records { Trip }
import ./state { State }

// ## Units

// The tag has the kind and the number of the unit that's saved under its id.
pub spec fn is_listed(db: State, tag: UnitTag) -> Bool {
  db.units.row(tag.id) is some(unit) and unit.kind == tag.kind and unit.number == tag.number
}

pub spec fn is_in_service(db: State, unit_id: Str) -> Bool {
  db.units.row(unit_id) is some(unit) and unit.retired_at is none
}

// ## The trips that count

// A saved trip counts for a unit that was on it, unless it set off before one of that unit's
// repairs.
pub spec fn counts_for(db: State, unit_id: Str, trip: Trip) -> Bool {
  was_on(db, unit_id, trip) and not precedes_a_repair(db, unit_id, trip)
}

pub spec fn was_on(db: State, unit_id: Str, trip: Trip) -> Bool {
  (trip.tractor_id == unit_id or trip.trailer_id == unit_id)
    and any id: Text { db.trips.row(id) == trip }
}

pub spec fn precedes_a_repair(db: State, unit_id: Str, trip: Trip) -> Bool {
  any id: Text {
    db.repairs.row(id) is some(repair)
      and repair.unit_id == unit_id
      and trip.set_off < repair.done_at
  }
}

// ## What those trips show

pub spec fn is_suspect(db: State, unit_id: Str, symptom: Symptom) -> Bool {
  any first: Trip {
    any second: Trip {
      counts_for(db, unit_id, first)
        and counts_for(db, unit_id, second)
        and first.symptoms.has(symptom)
        and second.symptoms.has(symptom)
        and other_unit(first, unit_id) != other_unit(second, unit_id)
    }
  }
}

spec fn other_unit(trip: Trip, unit_id: Str) -> Text {
  if trip.trailer_id == unit_id { trip.tractor_id } else { trip.trailer_id }
}

pub spec fn is_tested(db: State, unit_id: Str) -> Bool {
  any trip: Trip { counts_for(db, unit_id, trip) }
}

pub spec fn is_trouble_free(db: State, unit_id: Str) -> Bool {
  is_tested(db, unit_id) and every trip: Trip {
    if counts_for(db, unit_id, trip) { trip.symptoms.is_empty() }
  }
}
