// What a unit's trips say about it. Each verdict claims to be the one that definitions.stet gives,
// and what repairs can and can't change is proved at the end.
import ../share/terms { Symptom, days_explained, trips_until_quiet }
import ./definitions {
  counts_for, is_explained, is_explained_by, is_quiet, is_suspect, is_trouble_free,
  precedes_a_repair, ran_clear_at, was_on, weighs_on,
}
import ./records { Repair, Trip, count_trips }
import ./state { State }

// `reports` has just those that count, with their symptoms as reported, so ask `weighs` about
// those. `explained` has what partners' repairs explain, of each trip since the unit's own last
// repair. Only claims can read `db`, which is the rows that it was gathered from.
pub type Evidence {
  pub readonly unit_id: Text,
  pub readonly repaired_at: Moment?,
  pub readonly reports: List<Trip>,
  explained: Explained,
  pub readonly db: ProofOnly<State>,
}
  claim every trip: Trip { @reports.has(trip) == counts_for(@db, @unit_id, trip) }
  claim every trip: Trip {
    is_discounted(trip, @repaired_at) == precedes_a_repair(@db, @unit_id, trip)
  }
  claim @weighs_as(@db) and is_all_that_is_explained(@db, @unit_id, @explained)

type Explained = Map<Trip, List<Symptom>>

pub fn about(db: State, unit_id: Str) -> Evidence {
  claim result.unit_id == unit_id and identical(result.db, db)
  claim every trip: Trip { result.reports.has(trip) == counts_for(db, unit_id, trip) }
  claim result.weighs_as(db)

  repaired_at = last_repaired(db, unit_id)
  var reports = reports_of(db, unit_id)
  reports.retain(trip => not is_discounted(trip, repaired_at))
  explained = explained_by_partners(db, unit_id, reports)
  reports.retain(trip => not is_all_explained(trip, explained))
  Evidence { unit_id, repaired_at, reports, explained, db: proof_only(db) }
}

pub spec fn Evidence.weighs_as(self, db: State) -> Bool {
  every trip: Trip {
    every symptom: Symptom {
      weighs_on(db, @unit_id, trip, symptom)
        == (was_on(db, @unit_id, trip) and @weighs(trip, symptom))
    }
  }
}

fn reports_of(db: State, unit_id: Str) -> List<Trip> {
  claim every trip: Trip { result.has(trip) == was_on(db, unit_id, trip) }

  db.trips.all_with_key(it => it.unit, unit_id).values()
}

// This goes by when the work was done, since repairs can be recorded out of order.
pub fn last_repaired(db: State, unit_id: Str) -> Moment? {
  claim every trip: Trip {
    is_discounted(trip, result) == precedes_a_repair(db, unit_id, trip)
  }

  db.repairs.all_with_key(it => it.unit, unit_id).values().map(repair => repair.done_at).max()
}

pub fn is_discounted(trip: Trip, repaired_at: Moment?) -> Bool {
  repaired_at is some(time) and trip.set_off < time
}

// The trip's symptoms that repairs of this unit explain. The unit has to be one of the trip's two.
pub fn explained_by(db: State, unit_id: Str, trip: Trip) -> List<Symptom> {
  claim if unit_id == trip.tractor_id or unit_id == trip.trailer_id {
    every symptom: Symptom {
      result.has(symptom) == is_explained_by(db, unit_id, trip, symptom)
    }
  }

  trip.symptoms.filter(symptom => has_found(db, unit_id, symptom, trip.set_off))
}

// Whether a repair of the unit found this symptom's cause, soon enough after that time.
fn has_found(db: State, unit_id: Str, symptom: Symptom, set_off: Moment) -> Bool {
  claim result == any id: Text {
    db.repairs.row(id) is some(repair)
      and repair.unit_id == unit_id
      and repair.found.has(symptom)
      and set_off < repair.done_at
      and repair.done_at - set_off <= 24h * 60
  }

  db.repairs.all_with_key(it => it.fault, (unit_id, symptom.name)).any(row => {
    set_off < row.value().done_at <= set_off + 24h * days_explained
  })
}

fn explained_by_partners(db: State, unit_id: Str, reports: [Trip]) -> Explained {
  proved require every trip: Trip {
    reports.has(trip) == (was_on(db, unit_id, trip) and not precedes_a_repair(db, unit_id, trip))
  }

  claim is_all_that_is_explained(db, unit_id, result)

  var explained = Explained()
  for at, trip in reports {
    invariant every it: Trip {
      every symptom: Symptom {
        is_in(explained, it, symptom) == (reports[..at].has(it) and is_explained(db, it, symptom))
      }
    }

    symptoms = explained_by(db, partner_of(unit_id, trip), trip)
    if not symptoms.is_empty() { explained[trip] = symptoms }
  }

  explained
}

spec fn is_all_that_is_explained(db: State, unit_id: Str, explained: Explained) -> Bool {
  every trip: Trip {
    every symptom: Symptom {
      is_in(explained, trip, symptom)
        == (was_on(db, unit_id, trip)
          and not precedes_a_repair(db, unit_id, trip)
          and is_explained(db, trip, symptom))
    }
  }
}

fn is_in(explained: Explained, trip: Trip, symptom: Symptom) -> Bool {
  explained.get(trip) is some(symptoms) and symptoms.has(symptom)
}

fn is_all_explained(trip: Trip, explained: Explained) -> Bool {
  not trip.symptoms.is_empty() and trip.symptoms.all(symptom => is_in(explained, trip, symptom))
}

// Whether one of this unit's trips still counts for it.
pub fn Evidence.counts(self, trip: Trip) -> Bool {
  claim if was_on(@db, @unit_id, trip) { result == counts_for(@db, @unit_id, trip) }

  not is_discounted(trip, @repaired_at) and not is_all_explained(trip, @explained)
}

// Whether one of this unit's trips had the symptom, and that still weighs on it.
pub fn Evidence.weighs(self, trip: Trip, symptom: Symptom) -> Bool {
  trip.symptoms.has(symptom)
    and not is_discounted(trip, @repaired_at)
    and not is_in(@explained, trip, symptom)
}

// How many trips count for the unit.
pub fn Evidence.trip_count(self) -> Size { count_trips(@reports) }

// On how many of them anything went wrong.
pub fn Evidence.bad_trip_count(self) -> Size {
  count_trips(@reports.filter(report => not report.symptoms.is_empty()))
}

// On how many of them the symptom weighs on the unit.
pub fn Evidence.trips_with(self, symptom: Symptom) -> Size {
  count_trips(@reports.filter(trip => @weighs(trip, symptom)))
}

pub fn Evidence.partner_on(self, trip: Trip) -> Text { partner_of(@unit_id, trip) }

fn partner_of(unit_id: Str, trip: Trip) -> Text {
  if trip.tractor_id == unit_id { trip.trailer_id } else { trip.tractor_id }
}

// The ids of the different partners with which this symptom weighs on the unit.
pub fn Evidence.partners_with(self, symptom: Symptom) -> Set<Text> {
  claim every trip in @reports {
    if @weighs(trip, symptom) { result.has(@partner_on(trip)) }
  }

  Set.of(@reports.filter(trip => @weighs(trip, symptom)).map(trip => @partner_on(trip)))
}

pub fn Evidence.is_suspect(self, symptom: Symptom) -> Bool {
  claim result == is_suspect(@db, @unit_id, symptom)

  prove every trip: Trip {
    weighs_on(@db, @unit_id, trip, symptom) == (@reports.has(trip) and @weighs(trip, symptom))
  }

  first = @reports.first_where(trip => @weighs(trip, symptom)) else return false
  @reports.any(trip => @weighs(trip, symptom) and @partner_on(trip) != @partner_on(first))
}

pub fn Evidence.quiet_symptoms(self) -> List<Symptom> {
  claim every symptom: Symptom { result.has(symptom) == is_quiet(@db, @unit_id, symptom) }

  Symptom.all.filter(symptom => @is_quiet(symptom))
}

pub fn Evidence.is_quiet(self, symptom: Symptom) -> Bool {
  claim result == is_quiet(@db, @unit_id, symptom)

  times = @clear_runs(symptom)
  prove every others: Set<Moment> {
    if every time in others { times.has(time) } { others.size <= times.size }
  }

  times.size >= trips_until_quiet
}

// When it has set off without the symptom, since that last weighed on it. A trip on which the
// symptom is explained isn't one of those, since the partner's fault would have hidden its own.
//
// This goes by time alone, and not by pair and time as `count_trips` does. They differ only where
// an older release saved a unit with two partners at once. It can have made just one of those
// trips, so they mustn't take it two steps toward going quiet.
fn Evidence.clear_runs(self, symptom: Symptom) -> Set<Moment> {
  claim every time: Moment {
    result.has(time) == ran_clear_at(@db, @unit_id, symptom, time)
  }

  last_seen = @last_seen(symptom) else return Set()
  var times = @set_offs_after(last_seen)
  spec since = times
  prove every trip: Trip {
    if since.has(trip.set_off) { not precedes_a_repair(@db, @unit_id, trip) }
  }

  for trip, symptoms in @explained {
    invariant every time: Moment {
      times.has(time)
        == (since.has(time) and not any it: Trip {
          is_in(@explained, it, symptom) and it.set_off == time and not _rest.has(it)
        })
    }

    if symptoms.has(symptom) { _ = times.swap_remove(trip.set_off) }
  }

  prove every trip: Trip {
    if was_on(@db, @unit_id, trip) and times.has(trip.set_off) { not trip.symptoms.has(symptom) }
  }

  times
}

// When the last trip set off on which the symptom weighs on the unit.
fn Evidence.last_seen(self, symptom: Symptom) -> Moment? {
  claim if result is some(time) {
    any trip: Trip {
      weighs_on(@db, @unit_id, trip, symptom) and trip.set_off == time
    }
  }

  claim every trip: Trip {
    if weighs_on(@db, @unit_id, trip, symptom) { result is some(time) and trip.set_off <= time }
  }

  @reports.filter_map(trip => if @weighs(trip, symptom) { some(trip.set_off) } else { none }).max()
}

fn Evidence.set_offs_after(self, start: Moment) -> Set<Moment> {
  claim every time: Moment {
    result.has(time) == (time > start and any trip in @reports { trip.set_off == time })
  }

  var times = Set<Moment>()
  for trip in @reports {
    if trip.set_off > start { times.add(trip.set_off) }
  }

  times
}

// A unit that hasn't been out since its repair has shown nothing, so it isn't trouble-free yet.
pub fn Evidence.is_trouble_free(self) -> Bool {
  claim result == is_trouble_free(@db, @unit_id)

  not @reports.is_empty() and @reports.all(trip => trip.symptoms.is_empty())
}

// ## What's proved of repairs

// A faulty unit never slips off the board because of a later report, or of someone else's repair
// that doesn't tick its symptom.
pub proof fn only_its_own_repair_or_a_tick_clears_a_suspect(
  before: State,
  after: State,
  unit_id: Str,
  symptom: Symptom,
) {
  require every id: Text {
    if before.trips.row(id) is some(trip) { after.trips.row(id) == trip }
  }

  require every id: Text {
    if after.repairs.row(id) is some(repair)
        and (repair.unit_id == unit_id or repair.found.has(symptom)) {
      before.repairs.row(id) == repair
    }
  }

  claim if about(before, unit_id).is_suspect(symptom) { about(after, unit_id).is_suspect(symptom) }

  prove every trip: Trip {
    if weighs_on(before, unit_id, trip, symptom) { weighs_on(after, unit_id, trip, symptom) }
  }
}

// A repair lifts from another unit only what it ticks, on their trips together in the 60 days
// before.
pub proof fn a_repair_lifts_only_what_it_ticks(
  before: State,
  after: State,
  repair_id: Text,
  repair: Repair,
  unit_id: Str,
  trip: Trip,
  symptom: Symptom,
) {
  require identical(after.trips, before.trips)
  require after.repairs.row(repair_id) == repair
    and after.repairs.differs_only_at(before.repairs, repair_id)
  require repair.unit_id != unit_id and was_on(before, unit_id, trip)
  require about(before, unit_id).weighs(trip, symptom)
    and not about(after, unit_id).weighs(trip, symptom)

  claim repair.found.has(symptom)
  claim repair.unit_id == trip.tractor_id or repair.unit_id == trip.trailer_id
  claim repair.done_at - 1440h <= trip.set_off < repair.done_at

  prove is_explained(after, trip, symptom) and not is_explained(before, trip, symptom)
}

// A unit isn't sent back to the shop for trouble from before its repair.
pub proof fn a_repair_clears_old_trouble(
  db: State,
  repair_id: Text,
  repair: Repair,
  symptom: Symptom,
) {
  require db.repairs.row(repair_id) == repair
  require every trip: Trip {
    if was_on(db, repair.unit_id, trip) and trip.symptoms.has(symptom) {
      trip.set_off < repair.done_at
    }
  }

  claim not about(db, repair.unit_id).is_suspect(symptom)
}
