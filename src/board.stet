// The findings that the board and each unit's screen show.
import server/backend { User }
import ../share/terms { Standing, Symptom }
import ./access
import ./definitions { is_suspect }
import ./findings { Survey, Suspect, are_the_suspects }
import ./state { State }
import ./swaps { Swap }
import ./units

pub data Findings { has_units: Bool, suspects: List<Suspect>, swaps: List<Swap> }

export query current(user: User, db: State) -> Findings {
  claim succeeds and are_the_suspects(db, result.suspects)

  survey = Survey(db)
  Findings {
    has_units: db.units.size() > 0,
    suspects: survey.suspects(),
    swaps: swaps_for(user, survey),
  }
}

pub data Tally { key symptom: Symptom, bad_trips: Int, partners: Int, is_suspect: Bool }

// `trips` and the tallies are of the trips that count for the unit.
pub data Verdict { standing: Standing, trips: Int, tallies: List<Tally>, swaps: List<Swap> }

export query verdict(user: User, db: State, id: Text) -> Verdict {
  claim succeeds == (db.units.row(id) is not none)
  claim if succeeds {
    result.tallies.map(tally => tally.symptom) == Symptom.all
      and every tally in result.tallies { tally.is_suspect == is_suspect(db, id, tally.symptom) }
  }

  _ = units.find(db, id)
  survey = Survey(db)
  known = survey.dossier(id).evidence
  Verdict {
    standing: survey.standings().get(id) else panic("every unit has one"),
    trips: known.trips.size,
    tallies: Symptom.all.map(symptom => Tally {
      symptom,
      bad_trips: known.trips.count(trip => trip.symptoms.has(symptom)),
      partners: known.partners_with(symptom).size,
      is_suspect: known.is_suspect(symptom),
    }),
    swaps: swaps_for(user, survey).filter(swap => swap.pair.involves(id)),
  }
}

// There's a swap for each toss-up. Someone who may not see swaps gets them with no runs.
fn swaps_for(user: User, survey: Survey) -> List<Swap> {
  if access.may(user.role, :see_swaps) { return swaps.plan(survey) }
  survey.toss_ups().map(pair => Swap { pair, runs: [] })
}
