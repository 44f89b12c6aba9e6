// What the words in NOTES.md mean, in terms of the saved rows. The claims are written with these.
// They never run, and they mustn't call the code that they judge, or one slip would change both.
import ../share/terms { Explanation, Standing, Symptom, UnitTag }
import ./records { Repair, Trip }
import ./state { State }

// ## Units

// The tag has the kind and the number of the unit that's saved under its id.
pub spec fn is_listed(db: State, tag: UnitTag) -> Bool {
  db.units.row(tag.id) is some(unit) and unit.kind == tag.kind and unit.number == tag.number
}

pub spec fn is_in_service(db: State, unit_id: Str) -> Bool {
  db.units.row(unit_id) is some(unit) and unit.retired_at is none
}

// ## The trips that count

// A saved trip counts for a unit that was on it, unless it set off before one of that unit's
// repairs, or it was bad and all of its symptoms are explained.
pub spec fn counts_for(db: State, unit_id: Str, trip: Trip) -> Bool {
  was_on(db, unit_id, trip)
    and not precedes_a_repair(db, unit_id, trip)
    and (trip.symptoms.is_empty()
      or any symptom in trip.symptoms { not is_explained(db, trip, symptom) })
}

pub spec fn weighs_on(db: State, unit_id: Str, trip: Trip, symptom: Symptom) -> Bool {
  counts_for(db, unit_id, trip)
    and trip.symptoms.has(symptom)
    and not is_explained(db, trip, symptom)
}

pub spec fn was_on(db: State, unit_id: Str, trip: Trip) -> Bool {
  (trip.tractor_id == unit_id or trip.trailer_id == unit_id)
    and any id: Text { db.trips.row(id) == trip }
}

pub spec fn precedes_a_repair(db: State, unit_id: Str, trip: Trip) -> Bool {
  any id: Text {
    db.repairs.row(id) is some(repair)
      and repair.unit_id == unit_id
      and trip.set_off < repair.done_at
  }
}

// The list has just those of the trip's two units that have been repaired since it set off.
pub spec fn are_repaired_since(db: State, trip: Trip, named: [UnitTag]) -> Bool {
  every id: Text {
    (any it in named { it.id == id })
      == ((id == trip.tractor_id or id == trip.trailer_id) and precedes_a_repair(db, id, trip))
  }
}

// ## Found faults

pub spec fn explains(repair: Repair, trip: Trip, symptom: Symptom) -> Bool {
  (repair.unit_id == trip.tractor_id or repair.unit_id == trip.trailer_id)
    and trip.symptoms.has(symptom)
    and repair.found.has(symptom)
    and trip.set_off < repair.done_at
    and repair.done_at - trip.set_off <= 24h * 60
}

pub spec fn is_explained_by(db: State, unit_id: Str, trip: Trip, symptom: Symptom) -> Bool {
  any id: Text {
    db.repairs.row(id) is some(repair)
      and repair.unit_id == unit_id
      and explains(repair, trip, symptom)
  }
}

pub spec fn is_explained(db: State, trip: Trip, symptom: Symptom) -> Bool {
  opaque

  is_explained_by(db, trip.tractor_id, trip, symptom)
    or is_explained_by(db, trip.trailer_id, trip, symptom)
}

// The list has each of the trip's explained symptoms, with just the units whose repairs explain it.
pub spec fn are_the_explanations(db: State, trip: Trip, given: [Explanation]) -> Bool {
  every id: Text {
    every symptom: Symptom {
      (any it in given { it.unit.id == id and it.symptom == symptom })
        == is_explained_by(db, id, trip, symptom)
    }
  }
}

// ## What those trips show

pub spec fn is_suspect(db: State, unit_id: Str, symptom: Symptom) -> Bool {
  any first: Trip {
    any second: Trip {
      weighs_on(db, unit_id, first, symptom)
        and weighs_on(db, unit_id, second, symptom)
        and other_unit(first, unit_id) != other_unit(second, unit_id)
    }
  }
}

// No screen may call a unit a suspect once it's retired.
pub spec fn is_named_suspect(db: State, unit_id: Str, symptom: Symptom) -> Bool {
  is_in_service(db, unit_id) and is_suspect(db, unit_id, symptom)
}

pub spec fn other_unit(trip: Trip, unit_id: Str) -> Text {
  if trip.trailer_id == unit_id { trip.tractor_id } else { trip.trailer_id }
}

pub spec fn is_tested(db: State, unit_id: Str) -> Bool {
  any trip: Trip { counts_for(db, unit_id, trip) }
}

pub spec fn is_trouble_free(db: State, unit_id: Str) -> Bool {
  is_tested(db, unit_id) and every trip: Trip {
    if counts_for(db, unit_id, trip) { trip.symptoms.is_empty() }
  }
}

// A trip that the two made together had the symptom and still counts for both, and either neither
// is a suspect for it or both are.
pub spec fn points_at_both(db: State, tractor_id: Str, trailer_id: Str, symptom: Symptom) -> Bool {
  is_suspect(db, tractor_id, symptom) == is_suspect(db, trailer_id, symptom)
    and any trip: Trip { is_against_both(db, tractor_id, trailer_id, symptom, trip) }
}

spec fn is_against_both(
  db: State,
  tractor_id: Str,
  trailer_id: Str,
  symptom: Symptom,
  trip: Trip,
) -> Bool {
  trip.tractor_id == tractor_id
    and trip.trailer_id == trailer_id
    and weighs_on(db, tractor_id, trip, symptom)
    and weighs_on(db, trailer_id, trip, symptom)
}

// Neither unit has been repaired since such a trip, so nothing on it is explained.
pub proof fn what_counts_for_both_weighs_on_both(db: State, trip: Trip, symptom: Symptom) {
  require counts_for(db, trip.tractor_id, trip) and counts_for(db, trip.trailer_id, trip)
  require trip.symptoms.has(symptom)

  claim is_against_both(db, trip.tractor_id, trip.trailer_id, symptom, trip)
}

// Once both units are retired, there's nothing left to decide.
pub spec fn is_toss_up(db: State, tractor_id: Str, trailer_id: Str, symptom: Symptom) -> Bool {
  points_at_both(db, tractor_id, trailer_id, symptom)
    and (is_in_service(db, tractor_id) or is_in_service(db, trailer_id))
}

// This trip's symptom weighs on the unit, and its partner has been repaired since. The board
// doesn't already have it for that symptom, as a suspect or in a pair with that partner.
pub spec fn is_to_check_for(db: State, unit_id: Str, trip: Trip, symptom: Symptom) -> Bool {
  is_in_service(db, unit_id)
    and weighs_on(db, unit_id, trip, symptom)
    and precedes_a_repair(db, other_unit(trip, unit_id), trip)
    and not is_suspect(db, unit_id, symptom)
    and not is_toss_up(db, trip.tractor_id, trip.trailer_id, symptom)
}

pub spec fn is_on_board(db: State, unit_id: Str, symptom: Symptom) -> Bool {
  is_named_suspect(db, unit_id, symptom)
    or (any other: Text {
      is_toss_up(db, unit_id, other, symptom) or is_toss_up(db, other, unit_id, symptom)
    })
    or any trip: Trip { is_to_check_for(db, unit_id, trip, symptom) }
}

// The symptom weighs on the unit from this trip, and its partner doesn't take the blame alone.
spec fn is_left_in_question(db: State, unit_id: Str, trip: Trip, symptom: Symptom) -> Bool {
  weighs_on(db, unit_id, trip, symptom)
    and (is_suspect(db, unit_id, symptom)
      or not is_suspect(db, other_unit(trip, unit_id), symptom)
      or precedes_a_repair(db, other_unit(trip, unit_id), trip))
}

proof fn the_board_has_those_left_in_question(db: State, unit_id: Str, symptom: Symptom) {
  require is_in_service(db, unit_id)

  claim is_on_board(db, unit_id, symptom)
    == any trip: Trip { is_left_in_question(db, unit_id, trip, symptom) }
}

// `after` has one more repair than `before`, of another unit and with no ticks.
pub spec fn finds_nothing_elsewhere(before: State, after: State, unit_id: Str) -> Bool {
  identical(after, State { ..before, repairs: after.repairs }) and any id: Text {
    before.repairs.row(id) is none
      and after.repairs.differs_only_at(before.repairs, id)
      and after.repairs.row(id) is some(repair)
      and repair.found.is_empty()
      and repair.unit_id != unit_id
  }
}

pub proof fn finding_nothing_elsewhere_leaves_it_on_the_board(
  before: State,
  after: State,
  unit_id: Str,
  symptom: Symptom,
) {
  require finds_nothing_elsewhere(before, after, unit_id) and is_in_service(before, unit_id)

  claim if is_on_board(before, unit_id, symptom) { is_on_board(after, unit_id, symptom) }

  prove every trip: Trip {
    every it: Symptom {
      is_explained(after, trip, it) == is_explained(before, trip, it)
    }
  }

  prove every trip: Trip {
    weighs_on(after, unit_id, trip, symptom) == weighs_on(before, unit_id, trip, symptom)
  }

  prove every id: Text {
    every trip: Trip {
      if precedes_a_repair(before, id, trip) { precedes_a_repair(after, id, trip) }
    }
  }

  prove every id: Text {
    if is_suspect(after, id, symptom) { is_suspect(before, id, symptom) }
  }

  the_board_has_those_left_in_question(before, unit_id, symptom)
  the_board_has_those_left_in_question(after, unit_id, symptom)
}

// ## Going quiet

// Trips are told apart here only by when they set off, even if their pairs differ.
pub spec fn is_quiet(db: State, unit_id: Str, symptom: Symptom) -> Bool {
  opaque

  any times: Set<Moment> {
    times.size >= 10 and every time in times { ran_clear_at(db, unit_id, symptom, time) }
  }
}

// A trip that counts for the unit set off then, no report of it has the symptom, and it's later
// than the last trip on which that symptom weighs on the unit.
pub spec fn ran_clear_at(db: State, unit_id: Str, symptom: Symptom, time: Moment) -> Bool {
  (any trip: Trip { counts_for(db, unit_id, trip) and trip.set_off == time })
    and (every trip: Trip {
      if was_on(db, unit_id, trip) and trip.set_off == time { not trip.symptoms.has(symptom) }
    })
    and (any trip: Trip { weighs_on(db, unit_id, trip, symptom) })
    and every trip: Trip {
      if weighs_on(db, unit_id, trip, symptom) { trip.set_off < time }
    }
}

pub spec fn is_quiet_pair(db: State, tractor_id: Str, trailer_id: Str, symptom: Symptom) -> Bool {
  (if is_in_service(db, tractor_id) { is_quiet(db, tractor_id, symptom) })
    and if is_in_service(db, trailer_id) { is_quiet(db, trailer_id, symptom) }
}

pub proof fn a_quiet_unit_has_run_since(db: State, unit_id: Str, bad: Trip, symptom: Symptom) {
  require is_quiet(db, unit_id, symptom) and weighs_on(db, unit_id, bad, symptom)

  claim any trip: Trip { counts_for(db, unit_id, trip) and trip.set_off > bad.set_off }
}

// ## Standings

pub spec fn has_standing(db: State, unit_id: Str, standing: Standing) -> Bool {
  if not is_in_service(db, unit_id) { return standing == :retired }
  is_accused = any symptom: Symptom { is_suspect(db, unit_id, symptom) }
  match standing {
    :suspect => is_accused
    :undecided => is_in_a_toss_up(db, unit_id) and not is_accused
    :had_trouble =>
      has_had_trouble(db, unit_id) and not is_in_a_toss_up(db, unit_id) and not is_accused
    :trouble_free => is_trouble_free(db, unit_id)
    :untested => not is_tested(db, unit_id)
    :retired => false
  }
}

pub spec fn is_in_a_toss_up(db: State, unit_id: Str) -> Bool {
  any other: Text {
    any symptom: Symptom {
      is_toss_up(db, unit_id, other, symptom) or is_toss_up(db, other, unit_id, symptom)
    }
  }
}

spec fn has_had_trouble(db: State, unit_id: Str) -> Bool {
  any trip: Trip {
    counts_for(db, unit_id, trip) and not trip.symptoms.is_empty()
  }
}

pub proof fn only_one_standing_fits(db: State, unit_id: Str, first: Standing, second: Standing) {
  require has_standing(db, unit_id, first) and has_standing(db, unit_id, second)

  claim first == second
}

// ## Partners

pub spec fn is_spare_for(db: State, partner_id: Str, unit_id: Str) -> Bool {
  is_trouble_free(db, partner_id)
    and is_in_service(db, partner_id)
    and db.units.row(partner_id)?.kind != db.units.row(unit_id)?.kind
}

// A swap would settle nothing if the new partner were in question too, as the old one is.
pub proof fn a_spare_is_never_in_question(
  db: State,
  partner_id: Str,
  unit_id: Str,
  symptom: Symptom,
) {
  require is_spare_for(db, partner_id, unit_id)

  claim not is_suspect(db, partner_id, symptom) and not is_in_a_toss_up(db, partner_id)
}
