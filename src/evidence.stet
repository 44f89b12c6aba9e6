// What a unit's trips say about it. The rules about suspects and repairs are proved at the end, in
// the terms of definitions.stet.
import ../share/terms { Symptom, days_explained, trips_until_quiet }
import ./definitions {
  counts_for, explains, is_explained, is_explained_by, is_quiet, is_suspect, is_trouble_free,
  precedes_a_repair, was_on, weighs_on,
}
import ./records { Repair, Trip }
import ./state { State }

// `trips` has just those that count, with their symptoms as reported, so ask `weighs` about those.
// `explained` has what partners' repairs explain, of each trip since the unit's own last repair.
pub type Evidence {
  pub readonly unit_id: Text,
  pub readonly repaired_at: Moment?,
  pub readonly trips: List<Trip>,
  explained: Map<Trip, List<Symptom>>,
}

pub fn about(db: State, unit_id: Str) -> Evidence {
  claim result.unit_id == unit_id
  claim every trip: Trip { result.trips.has(trip) == counts_for(db, unit_id, trip) }
  claim result.weighs_as(db)

  repaired_at = last_repaired(db, unit_id)
  var trips = trips_of(db, unit_id)
  trips.retain(trip => not is_discounted(trip, repaired_at))
  var explained = Map<Trip, List<Symptom>>()
  for trip in trips {
    symptoms = explained_by(db, partner_of(unit_id, trip), trip)
    if not symptoms.is_empty() { explained[trip] = symptoms }
  }

  trips.retain(trip => not is_all_explained(trip, explained))
  Evidence { unit_id, repaired_at, trips, explained }
}

pub spec fn Evidence.weighs_as(self, db: State) -> Bool {
  every trip: Trip {
    every symptom: Symptom {
      if was_on(db, @unit_id, trip) {
        @weighs(trip, symptom) == weighs_on(db, @unit_id, trip, symptom)
      }
    }
  }
}

fn trips_of(db: State, unit_id: Str) -> List<Trip> {
  claim every trip: Trip { result.has(trip) == was_on(db, unit_id, trip) }

  db.trips.all_with_key(it => it.unit, unit_id).values()
}

// This goes by when the work was done, since repairs can be recorded out of order.
pub fn last_repaired(db: State, unit_id: Str) -> Moment? {
  claim every trip: Trip {
    is_discounted(trip, result) == precedes_a_repair(db, unit_id, trip)
  }

  db.repairs.all_with_key(it => it.unit, unit_id).values().map(repair => repair.done_at).max()
}

pub fn is_discounted(trip: Trip, repaired_at: Moment?) -> Bool {
  repaired_at is some(time) and trip.set_off < time
}

// The trip's symptoms that repairs of this unit explain. The unit has to be one of the trip's two.
pub fn explained_by(db: State, unit_id: Str, trip: Trip) -> List<Symptom> {
  claim if unit_id == trip.tractor_id or unit_id == trip.trailer_id {
    every symptom: Symptom {
      result.has(symptom) == is_explained_by(db, unit_id, trip, symptom)
    }
  }

  trip.symptoms.filter(symptom => has_found(db, unit_id, symptom, trip.set_off))
}

// Whether a repair of the unit found this symptom's cause, soon enough after that time.
fn has_found(db: State, unit_id: Str, symptom: Symptom, set_off: Moment) -> Bool {
  db.repairs
      .all_by(it => it.fault)
      .after((unit_id, symptom.name, set_off))
      .through((unit_id, symptom.name, set_off + 24h * days_explained))
      .first()
    is not none
}

fn is_all_explained(trip: Trip, explained: Map<Trip, List<Symptom>>) -> Bool {
  not trip.symptoms.is_empty()
    and explained.get(trip) is some(symptoms)
    and trip.symptoms.all(symptom => symptoms.has(symptom))
}

// Whether one of this unit's trips still counts for it.
pub fn Evidence.counts(self, trip: Trip) -> Bool {
  not is_discounted(trip, @repaired_at) and not is_all_explained(trip, @explained)
}

// Whether one of this unit's trips had the symptom, and that still weighs on it.
pub fn Evidence.weighs(self, trip: Trip, symptom: Symptom) -> Bool {
  trip.symptoms.has(symptom)
    and not is_discounted(trip, @repaired_at)
    and not (@explained.get(trip) is some(symptoms) and symptoms.has(symptom))
}

pub fn Evidence.partner_on(self, trip: Trip) -> Text { partner_of(@unit_id, trip) }

fn partner_of(unit_id: Str, trip: Trip) -> Text {
  if trip.tractor_id == unit_id { trip.trailer_id } else { trip.tractor_id }
}

// The ids of the different partners with which this symptom weighs on the unit.
pub fn Evidence.partners_with(self, symptom: Symptom) -> Set<Text> {
  claim every trip in @trips {
    if @weighs(trip, symptom) { result.has(@partner_on(trip)) }
  }

  Set.of(@trips.filter(trip => @weighs(trip, symptom)).map(trip => @partner_on(trip)))
}

pub fn Evidence.is_suspect(self, symptom: Symptom) -> Bool {
  first = @trips.first_where(trip => @weighs(trip, symptom)) else return false
  @trips.any(trip => @weighs(trip, symptom) and @partner_on(trip) != @partner_on(first))
}

pub fn Evidence.is_quiet(self, symptom: Symptom) -> Bool {
  @clear_runs(symptom).size >= trips_until_quiet
}

// When it has set off without the symptom, since that last weighed on it. A trip on which the
// symptom is explained isn't one of those, since the partner's fault would have hidden its own.
fn Evidence.clear_runs(self, symptom: Symptom) -> Set<Moment> {
  last_seen = @trips
      .filter_map(trip => if @weighs(trip, symptom) { some(trip.set_off) } else { none })
      .max()
    else return Set()
  var times = Set.of(@trips.map(trip => trip.set_off).filter(time => time > last_seen))
  for trip, symptoms in @explained {
    if symptoms.has(symptom) { _ = times.swap_remove(trip.set_off) }
  }

  times
}

// A unit that hasn't been out since its repair has shown nothing, so it isn't trouble-free yet.
pub fn Evidence.is_trouble_free(self) -> Bool {
  not @trips.is_empty() and @trips.all(trip => trip.symptoms.is_empty())
}

// ## What's proved

pub proof fn a_suspect_takes_two_partners(db: State, unit_id: Str, symptom: Symptom) {
  claim about(db, unit_id).is_suspect(symptom) == is_suspect(db, unit_id, symptom)
}

pub proof fn going_quiet_takes_ten_trips(db: State, unit_id: Str, symptom: Symptom) {
  claim about(db, unit_id).is_quiet(symptom) == is_quiet(db, unit_id, symptom)
}

// A faulty unit never slips off the board because of a later report, or of someone else's repair
// that doesn't tick its symptom.
pub proof fn only_its_own_repair_or_a_tick_clears_a_suspect(
  before: State,
  after: State,
  unit_id: Str,
  symptom: Symptom,
) {
  require every id: Text {
    if before.trips.row(id) is some(trip) { after.trips.row(id) == trip }
  }

  require every id: Text {
    if after.repairs.row(id) is some(repair)
        and (repair.unit_id == unit_id or repair.found.has(symptom)) {
      before.repairs.row(id) == repair
    }
  }

  claim if about(before, unit_id).is_suspect(symptom) { about(after, unit_id).is_suspect(symptom) }
}

// A repair lifts from another unit only what it ticks, on their trips together in the 60 days
// before.
pub proof fn a_repair_lifts_only_what_it_ticks(
  before: State,
  after: State,
  repair_id: Text,
  repair: Repair,
  unit_id: Str,
  trip: Trip,
  symptom: Symptom,
) {
  require identical(after.trips, before.trips)
  require after.repairs.row(repair_id) == repair
    and after.repairs.differs_only_at(before.repairs, repair_id)
  require repair.unit_id != unit_id and was_on(before, unit_id, trip)
  require about(before, unit_id).weighs(trip, symptom)
    and not about(after, unit_id).weighs(trip, symptom)

  claim repair.found.has(symptom)
  claim repair.unit_id == trip.tractor_id or repair.unit_id == trip.trailer_id
  claim repair.done_at - 1440h <= trip.set_off < repair.done_at
}

// A unit isn't sent back to the shop for trouble from before its repair.
pub proof fn a_repair_clears_old_trouble(
  db: State,
  repair_id: Text,
  repair: Repair,
  symptom: Symptom,
) {
  require db.repairs.row(repair_id) == repair
  require every trip: Trip {
    if was_on(db, repair.unit_id, trip) and trip.symptoms.has(symptom) {
      trip.set_off < repair.done_at
    }
  }

  claim not about(db, repair.unit_id).is_suspect(symptom)
}

pub proof fn trouble_free_means_only_good_trips(db: State, unit_id: Str) {
  claim about(db, unit_id).is_trouble_free() == is_trouble_free(db, unit_id)
}
