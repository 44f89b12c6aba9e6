// The units that are still to check: a partner has been repaired, and left them with the symptom.
import ../share/terms { Symptom, UnitTag }
import ./definitions {
  is_listed, is_quiet, is_to_check_for, other_unit, precedes_a_repair, weighs_on,
}
import ./evidence { is_discounted }
import ./findings { Dossier, Survey }
import ./records { Trip }
import ./state { State }

// There's only ever one partner, since a second would make the unit a suspect.
pub data ToCheck {
  unit: UnitTag,
  symptom: Symptom,
  partner: UnitTag,
  last_seen: Moment,
  is_quiet: Bool,
}

// The most recent come first.
pub fn find_all(survey: Survey) -> List<ToCheck> {
  claim if survey.db.is_valid() { are_those_to_check(survey.db, result) }

  var found = List<ToCheck>()
  for _, dossier in survey.dossiers {
    invariant if survey.db.is_valid() {
      every entry in found { entry.agrees_with(survey.db) }
    }

    invariant if survey.db.is_valid() {
      every id: Text {
        every symptom: Symptom {
          _rest.has(id) or lists_if_to_check(survey.db, found, id, symptom)
        }
      }
    }

    found.append(entries_for(survey, dossier))
  }

  found.sorted_by(entry => -entry.last_seen.ms())
}

fn entries_for(survey: Survey, dossier: Dossier) -> List<ToCheck> {
  proved require dossier.agrees_with(survey.db)
  claim if survey.db.is_valid() {
    (every entry in result { entry.agrees_with(survey.db) }) and every symptom: Symptom {
      lists_if_to_check(survey.db, result, dossier.unit.id, symptom)
    }
  }

  Symptom.all.filter_map(symptom => find(survey, dossier, symptom))
}

fn find(survey: Survey, dossier: Dossier, symptom: Symptom) -> ToCheck? {
  proved require dossier.agrees_with(survey.db)
  claim if survey.db.is_valid() {
    if result is some(entry) {
      entry.agrees_with(survey.db) and entry.unit.id == dossier.unit.id and entry.symptom == symptom
    } else {
      every trip: Trip {
        not is_to_check_for(survey.db, dossier.unit.id, trip, symptom)
      }
    }
  }

  known = dossier.evidence
  if dossier.is_retired or known.is_suspect(symptom) { return none }
  left_with = known.reports.filter(trip => {
    known.weighs(trip, symptom) and is_repaired_since(survey, known.partner_on(trip), trip)
  })

  prove every trip: Trip {
    left_with.has(trip)
      == (weighs_on(survey.db, dossier.unit.id, trip, symptom)
        and precedes_a_repair(survey.db, other_unit(trip, dossier.unit.id), trip))
  }

  latest = try left_with.max_by(trip => trip.set_off)
  prove if survey.db.is_valid() {
    every trip in left_with {
      trip.tractor_id == latest.tractor_id and trip.trailer_id == latest.trailer_id
    }
  }

  (tractor, trailer) = (survey.dossier(latest.tractor_id), survey.dossier(latest.trailer_id))
  if survey.toss_up(tractor, trailer, symptom) is not none { return none }
  ToCheck {
    unit: dossier.unit,
    symptom,
    partner: survey.dossier(known.partner_on(latest)).unit,
    last_seen: latest.set_off,
    is_quiet: dossier.quiet_for.has(symptom),
  }
}

fn is_repaired_since(survey: Survey, unit_id: Str, trip: Trip) -> Bool {
  claim result == precedes_a_repair(survey.db, unit_id, trip)

  is_discounted(trip, survey.dossier(unit_id).evidence.repaired_at)
}

// ## What's proved

// The list has every unit that's still to check, for each such symptom, and no other.
pub spec fn are_those_to_check(db: State, listed: [ToCheck]) -> Bool {
  (every entry in listed { entry.agrees_with(db) }) and every id: Text {
    every symptom: Symptom { lists_if_to_check(db, listed, id, symptom) }
  }
}

spec fn lists_if_to_check(db: State, listed: [ToCheck], id: Str, symptom: Symptom) -> Bool {
  every trip: Trip {
    if is_to_check_for(db, id, trip, symptom) {
      any entry in listed { entry.unit.id == id and entry.symptom == symptom }
    }
  }
}

// It has the partner and the time of the latest trip that the unit is still to check for.
pub spec fn ToCheck.agrees_with(self, db: State) -> Bool {
  is_listed(db, @unit)
    and is_listed(db, @partner)
    and @is_quiet == is_quiet(db, @unit.id, @symptom)
    and (any trip: Trip {
      is_to_check_for(db, @unit.id, trip, @symptom)
        and other_unit(trip, @unit.id) == @partner.id
        and trip.set_off == @last_seen
    })
    and every trip: Trip {
      if is_to_check_for(db, @unit.id, trip, @symptom) { trip.set_off <= @last_seen }
    }
}
