// What a unit's trips say about it. The rules about suspects and repairs are proved at the end, in
// the terms of definitions.stet.
import ../share/terms { Symptom }
import ./definitions { counts_for, is_suspect, is_trouble_free, precedes_a_repair, was_on }
import ./records { Repair, Trip }
import ./state { State }

// `trips` has just those that count, which are the unit's trips since its last repair.
pub type Evidence {
  pub readonly unit_id: Text,
  pub readonly repaired_at: Moment?,
  pub readonly trips: List<Trip>,
}

pub fn about(db: State, unit_id: Str) -> Evidence {
  claim result.unit_id == unit_id
  claim every trip: Trip { result.trips.has(trip) == counts_for(db, unit_id, trip) }

  repaired_at = last_repaired(db, unit_id)
  var trips = trips_of(db, unit_id)
  trips.retain(trip => not is_discounted(trip, repaired_at))
  Evidence { unit_id, repaired_at, trips }
}

fn trips_of(db: State, unit_id: Str) -> List<Trip> {
  claim every trip: Trip { result.has(trip) == was_on(db, unit_id, trip) }

  db.trips.all_with_key(it => it.unit, unit_id).values()
}

// This goes by when the work was done, since repairs can be recorded out of order.
pub fn last_repaired(db: State, unit_id: Str) -> Moment? {
  claim every trip: Trip {
    is_discounted(trip, result) == precedes_a_repair(db, unit_id, trip)
  }

  db.repairs.all_with_key(it => it.unit, unit_id).values().map(repair => repair.done_at).max()
}

pub fn is_discounted(trip: Trip, repaired_at: Moment?) -> Bool {
  repaired_at is some(time) and trip.set_off < time
}

// Whether one of this unit's trips still counts for it.
pub fn Evidence.counts(self, trip: Trip) -> Bool { not is_discounted(trip, @repaired_at) }

pub fn Evidence.partner_on(self, trip: Trip) -> Text {
  if trip.tractor_id == @unit_id { trip.trailer_id } else { trip.tractor_id }
}

// The ids of the different partners with which the unit has shown this symptom.
pub fn Evidence.partners_with(self, symptom: Symptom) -> Set<Text> {
  claim every trip in @trips {
    if trip.symptoms.has(symptom) { result.has(@partner_on(trip)) }
  }

  Set.of(@trips.filter(trip => trip.symptoms.has(symptom)).map(trip => @partner_on(trip)))
}

pub fn Evidence.is_suspect(self, symptom: Symptom) -> Bool {
  first = @trips.first_where(trip => trip.symptoms.has(symptom)) else return false
  @trips.any(trip => trip.symptoms.has(symptom) and @partner_on(trip) != @partner_on(first))
}

// A unit that hasn't been out since its repair has shown nothing, so it isn't trouble-free yet.
pub fn Evidence.is_trouble_free(self) -> Bool {
  not @trips.is_empty() and @trips.all(trip => trip.symptoms.is_empty())
}

// ## What's proved

pub proof fn a_suspect_takes_two_partners(db: State, unit_id: Str, symptom: Symptom) {
  claim about(db, unit_id).is_suspect(symptom) == is_suspect(db, unit_id, symptom)
}

// A faulty unit never slips off the board because of someone else's repair, or a later report.
pub proof fn only_its_own_repair_clears_a_suspect(
  before: State,
  after: State,
  unit_id: Str,
  symptom: Symptom,
) {
  require every id: Text {
    if before.trips.row(id) is some(trip) { after.trips.row(id) == trip }
  }

  require every id: Text {
    if after.repairs.row(id) is some(repair) and repair.unit_id == unit_id {
      before.repairs.row(id) == repair
    }
  }

  claim if about(before, unit_id).is_suspect(symptom) { about(after, unit_id).is_suspect(symptom) }
}

// A unit isn't sent back to the shop for trouble from before its repair.
pub proof fn a_repair_clears_old_trouble(
  db: State,
  repair_id: Text,
  repair: Repair,
  symptom: Symptom,
) {
  require db.repairs.row(repair_id) == repair
  require every trip: Trip {
    if was_on(db, repair.unit_id, trip) and trip.symptoms.has(symptom) {
      trip.set_off < repair.done_at
    }
  }

  claim not about(db, repair.unit_id).is_suspect(symptom)
}

pub proof fn trouble_free_means_only_good_trips(db: State, unit_id: Str) {
  claim about(db, unit_id).is_trouble_free() == is_trouble_free(db, unit_id)
}
