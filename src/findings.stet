// What the evidence adds up to across the fleet: the suspects, and the pairs that it can't split.
import ../share/terms { Standing, Symptom, UnitTag }
import ./definitions {
  counts_for, has_standing, is_in_a_toss_up, is_in_service, is_listed, is_named_suspect, is_quiet,
  is_quiet_pair, is_suspect, is_toss_up, is_trouble_free, precedes_a_repair, weighs_on,
}
import ./evidence
import ./evidence { Evidence, is_discounted }
import ./records { Trip, count_trips }
import ./state { State }
import ./units

// `quiet_for` is worked out once, since a unit can be in a great many pairs.
pub data Dossier { unit: UnitTag, is_retired: Bool, evidence: Evidence, quiet_for: List<Symptom> }

fn Dossier.new(db: State, id: Str) -> Dossier {
  claim succeeds == (db.units.row(id) is not none)
  claim if succeeds { result.unit.id == id and result.agrees_with(db) }

  is_retired = units.find(db, id).retired_at is not none
  known = evidence.about(db, id)
  quiet_for = known.quiet_symptoms()
  Dossier { unit: units.tag(db, id), is_retired, evidence: known, quiet_for }
}

pub fn Dossier.is_named_suspect(self, symptom: Symptom) -> Bool {
  not @is_retired and @evidence.is_suspect(symptom)
}

// Each of the dossier's answers is the one that definitions.stet gives for these rows.
pub spec fn Dossier.agrees_with(self, db: State) -> Bool {
  id = @unit.id
  is_listed(db, @unit)
    and @is_retired != is_in_service(db, id)
    and @evidence.unit_id == id
    and (every trip: Trip { @evidence.reports.has(trip) == counts_for(db, id, trip) })
    and @evidence.weighs_as(db)
    and (every trip: Trip {
      is_discounted(trip, @evidence.repaired_at) == precedes_a_repair(db, id, trip)
    })
    and (every symptom: Symptom { @evidence.is_suspect(symptom) == is_suspect(db, id, symptom) })
    and (every symptom: Symptom { @quiet_for.has(symptom) == is_quiet(db, id, symptom) })
    and @evidence.is_trouble_free() == is_trouble_free(db, id)
}

// The evidence about every unit, by its id. It's gathered once for each query, and never saved.
// Only claims can read `db`, which is the rows that it was gathered from.
pub type Survey { pub readonly dossiers: Map<Text, Dossier>, pub readonly db: ProofOnly<State> }
  claim every id: Text { @dossiers.has(id) == (@db.units.row(id) is not none) }
  claim every id, dossier in @dossiers { dossier.unit.id == id and dossier.agrees_with(@db) }

pub fn Survey.new(db: State) -> Survey {
  claim succeeds and identical(result.db, db)

  var dossiers = Map<Text, Dossier>()
  for id in db.units.all().keys() { dossiers[id] = Dossier(db, id) }

  Survey { dossiers, db: proof_only(db) }
}

pub fn Survey.dossier(self, id: Str) -> read Dossier {
  @dossiers.get(id) else panic("a trip's units are always in the fleet")
}

pub fn Survey.is_retired(self, id: Str) -> Bool {
  claim result != is_in_service(@db, id)

  @dossier(id).is_retired
}

// ## Suspects

// `partners` are those with which the symptom weighs on it, on `bad_trips` of the `trips` that
// count.
pub data Suspect {
  unit: UnitTag,
  symptom: Symptom,
  partners: List<UnitTag>,
  bad_trips: Size,
  trips: Size,
  is_quiet: Bool,
}

// The list names every suspect that's in service, and no other unit, and says which are quiet.
pub spec fn are_the_suspects(db: State, named: [Suspect]) -> Bool {
  (every it in named { it.agrees_with(db) }) and every id: Text {
    every symptom: Symptom { names_if_suspect(db, named, id, symptom) }
  }
}

spec fn Suspect.agrees_with(self, db: State) -> Bool {
  is_listed(db, @unit)
    and is_named_suspect(db, @unit.id, @symptom)
    and @is_quiet == is_quiet(db, @unit.id, @symptom)
}

spec fn names_if_suspect(db: State, named: [Suspect], id: Str, symptom: Symptom) -> Bool {
  if is_named_suspect(db, id, symptom) {
    any it in named { it.unit.id == id and it.symptom == symptom }
  }
}

// Those that showed their symptom with the most partners come first.
pub fn Survey.suspects(self) -> List<Suspect> {
  claim are_the_suspects(@db, result)

  var found = List<Suspect>()
  for _, dossier in @dossiers {
    invariant every it in found { it.agrees_with(@db) }
    invariant every id: Text {
      every symptom: Symptom { _rest.has(id) or names_if_suspect(@db, found, id, symptom) }
    }

    found.append(@cases_against(dossier))
  }

  found.sorted_by(suspect => (-suspect.partners.size, -suspect.bad_trips))
}

// The claims here are only steps toward the one above, which they make for a single unit.
fn Survey.cases_against(self, dossier: Dossier) -> List<Suspect> {
  proved require dossier.agrees_with(@db)
  claim every it in result { it.agrees_with(@db) }
  claim every symptom: Symptom { names_if_suspect(@db, result, dossier.unit.id, symptom) }

  Symptom.all
    .filter(symptom => dossier.is_named_suspect(symptom))
    .map(symptom => @case_against(dossier, symptom))
}

fn Survey.case_against(self, dossier: Dossier, symptom: Symptom) -> Suspect {
  claim result.unit == dossier.unit and result.symptom == symptom
  claim result.is_quiet == dossier.quiet_for.has(symptom)

  var partners = List<UnitTag>()
  for id in dossier.evidence.partners_with(symptom) { partners.push(@dossier(id).unit) }
  Suspect {
    unit: dossier.unit,
    symptom,
    partners,
    bad_trips: dossier.evidence.trips_with(symptom),
    trips: dossier.evidence.trip_count(),
    is_quiet: dossier.quiet_for.has(symptom),
  }
}

// ## Toss-ups

// A pair whose symptom points at both: either neither is a suspect for it, or they both are.
// `are_suspects` says that the board names both, so it's false once either is retired.
pub data TossUp {
  tractor: UnitTag,
  trailer: UnitTag,
  symptom: Symptom,
  are_suspects: Bool,
  bad_trips: Size,
  last_seen: Moment,
  is_quiet: Bool,
}

pub spec fn TossUp.agrees_with(self, db: State) -> Bool {
  is_toss_up(db, @tractor.id, @trailer.id, @symptom)
    and is_listed(db, @tractor)
    and is_listed(db, @trailer)
    and @are_suspects
      == (is_named_suspect(db, @tractor.id, @symptom)
        and is_named_suspect(db, @trailer.id, @symptom))
    and @is_quiet == is_quiet_pair(db, @tractor.id, @trailer.id, @symptom)
}

pub spec fn TossUp.is_of(self, tractor_id: Str, trailer_id: Str, symptom: Symptom) -> Bool {
  @tractor.id == tractor_id and @trailer.id == trailer_id and @symptom == symptom
}

// The list has every toss-up, and no other pair.
pub spec fn are_the_toss_ups(db: State, pairs: [TossUp]) -> Bool {
  (every pair in pairs { pair.agrees_with(db) }) and every tractor_id: Text {
    every symptom: Symptom { has_all_of(db, pairs, tractor_id, symptom) }
  }
}

// The most recent come first.
pub fn Survey.toss_ups(self) -> List<TossUp> {
  claim if @db.is_valid() { are_the_toss_ups(@db, result) }

  var found = List<TossUp>()
  for _, tractor in @dossiers {
    invariant if @db.is_valid() {
      every pair in found { pair.agrees_with(@db) }
    }

    invariant if @db.is_valid() {
      every id: Text {
        every symptom: Symptom { _rest.has(id) or has_all_of(@db, found, id, symptom) }
      }
    }

    if tractor.unit.kind == :tractor { found.append(@toss_ups_of(tractor)) }
  }

  found.sorted_by(pair => -pair.last_seen.ms())
}

fn Survey.toss_ups_of(self, tractor: Dossier) -> List<TossUp> {
  proved require tractor.agrees_with(@db) and tractor.unit.kind == :tractor
  claim if @db.is_valid() {
    every pair in result { pair.agrees_with(@db) }
  }

  claim if @db.is_valid() {
    every symptom: Symptom { has_all_of(@db, result, tractor.unit.id, symptom) }
  }

  Symptom.all.flat_map(symptom => @toss_ups_over(tractor, symptom))
}

fn Survey.toss_ups_over(self, tractor: Dossier, symptom: Symptom) -> List<TossUp> {
  proved require tractor.agrees_with(@db) and tractor.unit.kind == :tractor
  claim if @db.is_valid() {
    every pair in result { pair.agrees_with(@db) }
  }

  claim if @db.is_valid() { has_all_of(@db, result, tractor.unit.id, symptom) }

  var found = List<TossUp>()
  trailer_ids = tractor.evidence.partners_with(symptom)
  prove every trip: Trip {
    if weighs_on(@db, tractor.unit.id, trip, symptom) {
      trailer_ids.has(tractor.evidence.partner_on(trip))
    }
  }

  for trailer_id in trailer_ids {
    invariant every id: Text {
      if @db.is_valid() and is_toss_up(@db, tractor.unit.id, id, symptom) {
        _rest.has(id) or any pair in found { pair.is_of(tractor.unit.id, id, symptom) }
      }
    }

    if @toss_up(tractor, @dossier(trailer_id), symptom) is some(pair) { found.push(pair) }
  }

  found
}

// The list has each of this tractor's toss-ups over this symptom.
spec fn has_all_of(db: State, pairs: [TossUp], tractor_id: Str, symptom: Symptom) -> Bool {
  every trailer_id: Text {
    if is_toss_up(db, tractor_id, trailer_id, symptom) {
      any pair in pairs { pair.is_of(tractor_id, trailer_id, symptom) }
    }
  }
}

pub fn Survey.toss_up(self, tractor: Dossier, trailer: Dossier, symptom: Symptom) -> TossUp? {
  proved require tractor.agrees_with(@db) and trailer.agrees_with(@db)
  proved require if @db.is_valid() { tractor.unit.kind == :tractor }
  claim if @db.is_valid() {
    if result is some(pair) {
      pair.agrees_with(@db) and pair.is_of(tractor.unit.id, trailer.unit.id, symptom)
    } else {
      not is_toss_up(@db, tractor.unit.id, trailer.unit.id, symptom)
    }
  }

  if tractor.is_retired and trailer.is_retired { return none }
  if tractor.evidence.is_suspect(symptom) != trailer.evidence.is_suspect(symptom) { return none }

  against_both = tractor.evidence.reports.filter(trip => {
    trip.trailer_id == trailer.unit.id
      and tractor.evidence.weighs(trip, symptom)
      and trailer.evidence.weighs(trip, symptom)
  })

  prove if @db.is_valid() {
    every trip in against_both {
      trip.tractor_id == tractor.unit.id
        and weighs_on(@db, tractor.unit.id, trip, symptom)
        and weighs_on(@db, trailer.unit.id, trip, symptom)
    }
  }

  prove every trip: Trip {
    if trip.trailer_id == trailer.unit.id
        and weighs_on(@db, tractor.unit.id, trip, symptom)
        and weighs_on(@db, trailer.unit.id, trip, symptom) {
      against_both.has(trip)
    }
  }

  TossUp {
    tractor: tractor.unit,
    trailer: trailer.unit,
    symptom,
    are_suspects: tractor.is_named_suspect(symptom) and trailer.is_named_suspect(symptom),
    bad_trips: count_trips(against_both),
    last_seen: try against_both.map(trip => trip.set_off).max(),
    is_quiet: (tractor.is_retired or tractor.quiet_for.has(symptom))
      and (trailer.is_retired or trailer.quiet_for.has(symptom)),
  }
}

pub fn TossUp.involves(self, unit_id: Str) -> Bool {
  @tractor.id == unit_id or @trailer.id == unit_id
}

// ## Standings

// Where each unit stands, by its id.
pub fn Survey.standings(self) -> Map<Text, Standing> {
  claim every id: Text { result.has(id) == (@db.units.row(id) is not none) }
  claim if @db.is_valid() {
    every id, it in result { has_standing(@db, id, it) }
  }

  undecided = @in_toss_ups()
  var standings = Map<Text, Standing>()
  for id, dossier in @dossiers { standings[id] = @standing(dossier, undecided.has(id)) }
  standings
}

fn Survey.in_toss_ups(self) -> Set<Text> {
  claim if @db.is_valid() {
    every id: Text { result.has(id) == is_in_a_toss_up(@db, id) }
  }

  pairs = @toss_ups()
  ids = Set.of(pairs.flat_map(pair => [pair.tractor.id, pair.trailer.id]))
  prove every pair in pairs { ids.has(pair.tractor.id) and ids.has(pair.trailer.id) }
  ids
}

fn Survey.standing(self, dossier: Dossier, is_undecided: Bool) -> Standing {
  proved require dossier.agrees_with(@db)
  claim if is_undecided == is_in_a_toss_up(@db, dossier.unit.id) {
    has_standing(@db, dossier.unit.id, result)
  }

  if dossier.is_retired { return :retired }
  if Symptom.all.any(symptom => dossier.evidence.is_suspect(symptom)) { return :suspect }
  if is_undecided { return :undecided }
  if dossier.evidence.reports.is_empty() { return :untested }
  if dossier.evidence.is_trouble_free() { :trouble_free } else { :had_trouble }
}
