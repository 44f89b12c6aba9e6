// Suggests how to split a toss-up: send each of its units out with a trouble-free partner, and see
// which one the symptom follows.
import ../share/terms { Kind, UnitTag }
import ./findings { Dossier, Survey, TossUp, are_the_toss_ups }

pub data Partner { unit: UnitTag, good_trips: Size }

// `partner` is none if the fleet has no trouble-free one. `has_run_clean` says that since the
// pair's last bad trip, this unit has been out with another partner and hasn't shown the symptom.
pub data TrialRun { unit: UnitTag, partner: Partner?, has_run_clean: Bool }

// The run that's likelier to show the symptom comes first.
pub data Swap { pair: TossUp, runs: List<TrialRun> }

pub fn plan(survey: Survey) -> List<Swap> {
  claim if survey.db.is_valid() { are_the_toss_ups(survey.db, result.map(swap => swap.pair)) }

  toss_ups = survey.toss_ups()
  partners = assign_partners(survey, toss_ups.flat_map(pair => in_service(survey, pair)))
  toss_ups.map(pair => {
    runs = in_service(survey, pair).map(unit => TrialRun {
      unit,
      partner: partners.get(unit.id),
      has_run_clean: has_run_clean(survey.dossier(unit.id), pair),
    })

    Swap { pair, runs: runs.sorted_by(run => run.has_run_clean) }
  })
}

fn in_service(survey: Survey, pair: TossUp) -> List<UnitTag> {
  [pair.tractor, pair.trailer].filter(unit => not survey.dossier(unit.id).is_retired)
}

fn has_run_clean(dossier: Dossier, pair: TossUp) -> Bool {
  elsewhere = dossier.evidence.trips.filter(trip => {
    trip.set_off > pair.last_seen and not pair.involves(dossier.evidence.partner_on(trip))
  })

  not elsewhere.is_empty() and not elsewhere.any(trip => trip.symptoms.has(pair.symptom))
}

// Gives each unit one partner, by the unit's id, however many toss-ups it's in.
fn assign_partners(survey: Survey, units: [UnitTag]) -> Map<Text, Partner> {
  spares = trouble_free(survey)
  var partners = Map<Text, Partner>(), offers = Map<Text, Int>()
  for unit in units {
    if partners.has(unit.id) { continue }
    partner = best_partner(spares, unit.kind, offers) else continue
    offers.get_or_insert(partner.unit.id, 0) += 1
    partners[unit.id] = partner
  }

  partners
}

// Takes the partner that has had the fewest offers, so that the runs can go at the same time, and
// of those the one with the most good trips.
fn best_partner(spares: [Partner], for_kind: Kind, offers: Map<Text, Int>) -> Partner? {
  claim if result is some(partner) {
    spares.has(partner) and partner.unit.kind != for_kind
  } else {
    every spare in spares { spare.unit.kind == for_kind }
  }

  spares
    .filter(it => it.unit.kind != for_kind)
    .min_by(it => (offers.get(it.unit.id) else 0, -it.good_trips))
}

fn trouble_free(survey: Survey) -> List<Partner> {
  // A swap never sends a driver out with a second unit that has had trouble of its own.
  claim every partner in result {
    any _, it in survey.dossiers {
      it.unit == partner.unit
        and not it.is_retired
        and it.evidence.trips.size > 0
        and every trip in it.evidence.trips { trip.symptoms.is_empty() }
    }
  }

  var found = List<Partner>()
  for _, it in survey.dossiers {
    if not it.is_retired and it.evidence.is_trouble_free() {
      found.push(Partner { unit: it.unit, good_trips: it.evidence.trips.size })
    }
  }

  found
}
