// The findings that the board and each unit's screen show.
import server/backend { User }
import ../share/terms { Standing, Symptom }
import ./access
import ./definitions {
  counts_for, finds_nothing_elsewhere, has_standing, is_in_service, is_named_suspect, is_on_board,
  is_quiet, is_toss_up, was_on, weighs_on,
}
import ./findings { Survey, Suspect, are_the_suspects, are_the_toss_ups }
import ./records { Trip }
import ./roles { Role }
import ./state { State }
import ./swaps { Swap }
import ./to_check { ToCheck, are_those_to_check }
import ./units

pub data Findings {
  has_units: Bool,
  suspects: List<Suspect>,
  swaps: List<Swap>,
  to_check: List<ToCheck>,
}

export query current(user: User, db: State) -> Findings {
  claim succeeds and are_the_suspects(db, result.suspects)
  claim if succeeds and db.is_valid() { are_the_toss_ups(db, result.swaps.map(swap => swap.pair)) }
  claim if succeeds and db.is_valid() { are_those_to_check(db, result.to_check) }

  claim if succeeds and db.is_valid() {
    every swap in result.swaps { is_right_for(user, db, swap) }
  }

  survey = Survey(db)
  Findings {
    has_units: db.units.size() > 0,
    suspects: survey.suspects(),
    swaps: swaps_for(user, survey),
    to_check: to_check.find_all(survey),
  }
}

// `is_quiet` is only true of a suspect.
pub data Tally {
  key symptom: Symptom,
  bad_trips: Int,
  partners: Int,
  is_suspect: Bool,
  is_quiet: Bool,
}

// `trips` are those that count for the unit, and the tallies are of the symptoms that weigh on it.
pub data Verdict { standing: Standing, trips: Int, tallies: List<Tally>, swaps: List<Swap> }

export query verdict(user: User, db: State, id: Text) -> Verdict {
  claim succeeds == (db.units.row(id) is not none)
  claim if succeeds and db.is_valid() { has_standing(db, id, result.standing) }
  claim if succeeds {
    result.tallies.map(tally => tally.symptom) == Symptom.all and every tally in result.tallies {
      tally.is_suspect == is_named_suspect(db, id, tally.symptom)
        and tally.is_quiet == (tally.is_suspect and is_quiet(db, id, tally.symptom))
    }
  }

  // It has every toss-up that the unit is in, and no other pair.
  claim if succeeds and db.is_valid() {
    every swap in result.swaps {
      swap.pair.agrees_with(db) and (swap.pair.tractor.id == id or swap.pair.trailer.id == id)
    }
  }

  claim if succeeds and db.is_valid() {
    every other: Text {
      every symptom: Symptom {
        shows_if_toss_up(db, result.swaps, id, other, symptom)
          and shows_if_toss_up(db, result.swaps, other, id, symptom)
      }
    }
  }

  claim if succeeds and db.is_valid() {
    every swap in result.swaps { is_right_for(user, db, swap) }
  }

  _ = units.find(db, id)
  survey = Survey(db)
  known = survey.dossier(id).evidence
  Verdict {
    standing: survey.standings().get(id) else panic("every unit has one"),
    trips: known.trip_count(),
    tallies: Symptom.all.map(symptom => Tally {
      symptom,
      bad_trips: known.trips_with(symptom),
      partners: known.partners_with(symptom).size,
      is_suspect: survey.dossier(id).is_named_suspect(symptom),
      is_quiet: survey.dossier(id).is_named_suspect(symptom)
        and survey.dossier(id).quiet_for.has(symptom),
    }),
    swaps: swaps_for(user, survey).filter(swap => swap.pair.involves(id)),
  }
}

// If these two are a toss-up, it's among those shown.
spec fn shows_if_toss_up(
  db: State,
  shown: [Swap],
  tractor_id: Str,
  trailer_id: Str,
  symptom: Symptom,
) -> Bool {
  not is_toss_up(db, tractor_id, trailer_id, symptom)
    or any swap in shown { swap.pair.is_of(tractor_id, trailer_id, symptom) }
}

// There's a swap for each toss-up. Someone who may not see swaps gets them with no runs.
fn swaps_for(user: User, survey: Survey) -> List<Swap> {
  claim if survey.db.is_valid() { are_the_toss_ups(survey.db, result.map(swap => swap.pair)) }

  claim if survey.db.is_valid() {
    every swap in result { is_right_for(user, survey.db, swap) }
  }

  if access.may(user.role, :see_swaps) { return swaps.plan(survey) }
  survey.toss_ups().map(pair => Swap { pair, runs: [] })
}

// Mechanics and managers are given sound advice, and nobody else is given any.
spec fn is_right_for(user: User, db: State, swap: Swap) -> Bool {
  if user.role == Role.mechanic.rank() or user.role == Role.manager.rank() {
    swap.is_sound(db)
  } else {
    swap.runs.is_empty()
  }
}

// Until one of its units is repaired or retired, a bad trip always leaves one of them on the board.
pub proof fn no_bad_trip_goes_unnoticed(user: User, db: State, trip: Trip, symptom: Symptom) {
  require db.is_valid() and trip.symptoms.has(symptom)
  require counts_for(db, trip.tractor_id, trip) and is_in_service(db, trip.tractor_id)
  require counts_for(db, trip.trailer_id, trip) and is_in_service(db, trip.trailer_id)

  claim if current(user, db) returns shown {
    (any it in shown.suspects {
      it.symptom == symptom and (it.unit.id == trip.tractor_id or it.unit.id == trip.trailer_id)
    }) or any it in shown.swaps { it.pair.is_of(trip.tractor_id, trip.trailer_id, symptom) }
  }

  definitions.what_counts_for_both_weighs_on_both(db, trip, symptom)
}

// Nothing is folded away while its symptom weighs on the latest trip of one of its units in
// service.
pub proof fn fresh_trouble_is_never_folded(
  user: User,
  db: State,
  id: Str,
  latest: Trip,
  symptom: Symptom,
) {
  require db.is_valid() and is_in_service(db, id) and weighs_on(db, id, latest, symptom)
  require every trip: Trip {
    if was_on(db, id, trip) { trip.set_off <= latest.set_off }
  }

  claim if current(user, db) returns shown {
    (every it in shown.suspects {
      if it.unit.id == id and it.symptom == symptom { not it.is_quiet }
    })
      and (every it in shown.to_check {
        if it.unit.id == id and it.symptom == symptom { not it.is_quiet }
      })
      and every it in shown.swaps {
        if (it.pair.tractor.id == id or it.pair.trailer.id == id) and it.pair.symptom == symptom {
          not it.pair.is_quiet
        }
      }
  }

  if is_quiet(db, id, symptom) {
    definitions.a_quiet_unit_has_run_since(db, id, latest, symptom)
  }
}

// A repair with no ticks never takes another unit in service off the board, for any symptom.
pub proof fn finding_nothing_clears_no_other_unit(
  user: User,
  before: State,
  after: State,
  id: Str,
  symptom: Symptom,
) {
  require before.is_valid() and is_in_service(before, id)
  require finds_nothing_elsewhere(before, after, id)

  claim if current(user, before) returns was and current(user, after) returns shown {
    if was.lists(id, symptom) { shown.lists(id, symptom) }
  }

  definitions.finding_nothing_elsewhere_leaves_it_on_the_board(before, after, id, symptom)
  lists_those_on_the_board(user, before, id, symptom)
  lists_those_on_the_board(user, after, id, symptom)
}

proof fn lists_those_on_the_board(user: User, db: State, id: Str, symptom: Symptom) {
  require db.is_valid()

  claim if current(user, db) returns shown {
    shown.lists(id, symptom) == is_on_board(db, id, symptom)
  }
}

spec fn Findings.lists(self, id: Str, symptom: Symptom) -> Bool {
  (any it in @suspects { it.unit.id == id and it.symptom == symptom })
    or (any it in @swaps { it.pair.involves(id) and it.pair.symptom == symptom })
    or any it in @to_check { it.unit.id == id and it.symptom == symptom }
}
