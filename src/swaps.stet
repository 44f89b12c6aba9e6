// Suggests how to split a toss-up: send each of its units out with a trouble-free partner, and see
// which one the symptom follows.
import ../share/terms { Kind, UnitTag }
import ./definitions { is_in_service, is_listed, is_spare_for, is_trouble_free }
import ./findings { Dossier, Survey, TossUp, are_the_toss_ups }
import ./state { State }

pub data Partner { unit: UnitTag, good_trips: Size }

// `partner` is none if the fleet has no trouble-free one. `has_run_clean` says that since the
// pair's last bad trip, this unit has been out with another partner and hasn't shown the symptom.
pub data TrialRun { unit: UnitTag, partner: Partner?, has_run_clean: Bool }

// The run that's likelier to show the symptom comes first.
pub data Swap { pair: TossUp, runs: List<TrialRun> }

pub fn plan(survey: Survey) -> List<Swap> {
  claim if survey.db.is_valid() { are_the_toss_ups(survey.db, result.map(swap => swap.pair)) }
  claim if survey.db.is_valid() {
    every swap in result { swap.is_sound(survey.db) }
  }

  toss_ups = survey.toss_ups()
  partners = partners_for(survey, toss_ups.sorted_by(pair => pair.is_quiet))
  toss_ups.map(pair => swap_for(survey, pair, partners))
}

// The pairs pick in the order that they're given.
fn partners_for(survey: Survey, pairs: [TossUp]) -> Map<Text, Partner> {
  claim if every pair in pairs {
    is_listed(survey.db, pair.tractor) and is_listed(survey.db, pair.trailer)
  } {
    every pair in pairs { has_right_offers(survey.db, pair, result) }
  }

  assign_partners(survey, to_be_tried(survey, pairs))
}

fn swap_for(survey: Survey, pair: TossUp, partners: Map<Text, Partner>) -> Swap {
  claim result.pair == pair
  claim if has_right_offers(survey.db, pair, partners) { result.is_sound(survey.db) }

  runs = in_service(survey, pair).map(unit => TrialRun {
    unit,
    partner: partners.get(unit.id),
    has_run_clean: has_run_clean(survey.dossier(unit.id), pair),
  })

  Swap { pair, runs: runs.sorted_by(run => run.has_run_clean) }
}

fn to_be_tried(survey: Survey, pairs: [TossUp]) -> List<UnitTag> {
  claim every unit: UnitTag {
    result.has(unit) == any pair in pairs { is_to_be_tried(survey.db, pair, unit) }
  }

  pairs.flat_map(pair => in_service(survey, pair))
}

fn in_service(survey: Survey, pair: TossUp) -> List<UnitTag> {
  claim every unit: UnitTag { result.has(unit) == is_to_be_tried(survey.db, pair, unit) }

  [pair.tractor, pair.trailer].filter(unit => not survey.is_retired(unit.id))
}

fn has_run_clean(dossier: Dossier, pair: TossUp) -> Bool {
  elsewhere = dossier.evidence.reports.filter(trip => {
    trip.set_off > pair.last_seen and not pair.involves(dossier.evidence.partner_on(trip))
  })

  // Where the symptom is explained, the trip shows nothing either way.
  elsewhere.any(trip => not trip.symptoms.has(pair.symptom))
    and not elsewhere.any(trip => dossier.evidence.weighs(trip, pair.symptom))
}

// Gives each unit one partner, by the unit's id, however many toss-ups it's in.
fn assign_partners(survey: Survey, units: [UnitTag]) -> Map<Text, Partner> {
  spec are_listed = every unit in units { is_listed(survey.db, unit) }
  claim if are_listed {
    every unit in units { is_right_offer(survey.db, unit.id, result.get(unit.id)) }
  }

  spares = trouble_free(survey)
  var partners = Map<Text, Partner>(), offers = Map<Text, Int>()
  for at, unit in units {
    invariant if are_listed {
      every id, partner in partners { is_right_offer(survey.db, id, partner) }
    }

    invariant if are_listed {
      every it in units[..at] {
        partners.has(it.id) or is_right_offer(survey.db, it.id, none)
      }
    }

    if partners.has(unit.id) { continue }
    partner = best_partner(spares, unit.kind, offers) else continue
    offers.get_or_insert(partner.unit.id, 0) += 1
    partners[unit.id] = partner
  }

  partners
}

// Takes the partner that has had the fewest offers, so that the runs can go at the same time, and
// of those the one with the most good trips.
fn best_partner(spares: [Partner], for_kind: Kind, offers: Map<Text, Int>) -> Partner? {
  claim if result is some(partner) {
    spares.has(partner) and partner.unit.kind != for_kind
  } else {
    every spare in spares { spare.unit.kind == for_kind }
  }

  spares
    .filter(it => it.unit.kind != for_kind)
    .min_by(it => (offers.get(it.unit.id) else 0, -it.good_trips))
}

fn trouble_free(survey: Survey) -> List<Partner> {
  // A swap never sends a driver out with a second unit that has had trouble of its own.
  claim every it in result {
    is_listed(survey.db, it.unit)
      and is_in_service(survey.db, it.unit.id)
      and is_trouble_free(survey.db, it.unit.id)
  }

  claim every id: Text {
    if is_in_service(survey.db, id) and is_trouble_free(survey.db, id) {
      any it in result { it.unit.id == id }
    }
  }

  var found = List<Partner>()
  for _, it in survey.dossiers {
    if not it.is_retired and it.evidence.is_trouble_free() {
      found.push(Partner { unit: it.unit, good_trips: it.evidence.trip_count() })
    }
  }

  found
}

// ## What's proved

// It sends out just those of the pair that are in service, each with a spare if there is one.
pub spec fn Swap.is_sound(self, db: State) -> Bool {
  @sends_those_in_service(db)
    and every run in @runs { is_right_offer(db, run.unit.id, run.partner) }
}

spec fn Swap.sends_those_in_service(self, db: State) -> Bool {
  every unit: UnitTag {
    (any run in @runs { run.unit == unit }) == is_to_be_tried(db, @pair, unit)
  }
}

spec fn is_to_be_tried(db: State, pair: TossUp, unit: UnitTag) -> Bool {
  (unit == pair.tractor or unit == pair.trailer) and is_in_service(db, unit.id)
}

spec fn has_right_offers(db: State, pair: TossUp, partners: Map<Text, Partner>) -> Bool {
  every unit: UnitTag {
    if is_to_be_tried(db, pair, unit) { is_right_offer(db, unit.id, partners.get(unit.id)) }
  }
}

// The unit is offered a spare, unless the fleet has none.
spec fn is_right_offer(db: State, unit_id: Str, offer: Partner?) -> Bool {
  if offer is some(partner) {
    is_listed(db, partner.unit) and is_spare_for(db, partner.unit.id, unit_id)
  } else {
    not any id: Text { is_spare_for(db, id, unit_id) }
  }
}
