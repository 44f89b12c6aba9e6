// Reporting a trip, and taking a report back.
import calls
import server/backend { Tx }
import server/private_rows { Private }
import ../share/terms { Explanation, Kind, Note, Symptom, UnitTag }
import ./access
import ./definitions { are_repaired_since, are_the_explanations }
import ./evidence
import ./records { Trip }
import ./roles { Role }
import ./state { State }
import ./units

// A unit is none until the driver has picked one.
pub data Report {
  tractor_id: Text?,
  trailer_id: Text?,
  set_off: Moment,
  symptoms: List<Symptom> = [],
  note: Note = "",
}

// `discounted_for` has the units that were repaired after the trip set off.
pub data Receipt { id: Text, discounted_for: List<UnitTag>, explained: List<Explanation> = [] }

export mutation report(edit db: State, edit tx: Tx, sent: Report) -> Receipt {
  claim succeeds == is_acceptable(old db, sent, old tx.user_id, old tx.now)

  // It adds one trip, just as it was sent, however long ago that set off.
  claim if succeeds {
    (old db).trips.row(result.id) is none
      and db.trips.differs_only_at((old db).trips, result.id)
      and db.trips.row(result.id) is some(saved)
      and is_own_report(saved, sent, old tx.user_id)
      and every symptom: Symptom { saved.symptoms.has(symptom) == sent.symptoms.has(symptom) }
  }

  claim if succeeds {
    db.trips.row(result.id) is some(saved)
      and are_repaired_since(db, saved, result.discounted_for)
      and are_the_explanations(db, saved, result.explained)
  }

  // The note is saved as its author's, which is what hides it from other drivers.
  claim if succeeds and not sent.note.is_blank() {
    db.notes.row(result.id) == Private<Note>(old tx.user_id, sent.note)
  }

  claim identical(db, State { ..old db, trips: db.trips, notes: db.notes })

  trip = Trip {
    tractor_id: usable_unit(db, sent.tractor_id, :tractor, sent.set_off),
    trailer_id: usable_unit(db, sent.trailer_id, :trailer, sent.set_off),
    driver_id: tx.user_id,
    set_off: sent.set_off,
    symptoms: Symptom.all.filter(symptom => sent.symptoms.has(symptom)),
  }

  if trip.set_off > tx.now {
    fail calls.invalid("That's in the future. Enter the time that you set off.", field: "set_off")
  }

  if is_reported(db, trip) {
    fail calls.invalid("You've already reported this trip. To change it, take it back first.")
  }

  // This is worded the same whoever drove, since a driver mustn't find that out.
  if clashing_trip(db, trip) is some(other) {
    (tractor, trailer) = (units.tag(db, other.tractor_id), units.tag(db, other.trailer_id))
    fail calls.invalid(
      "{tractor.name()} and {trailer.name()} are on record as setting off together at that time. If that's wrong, that trip's driver or a manager can take it back."
    )
  }

  id = tx.new_id()
  db.trips.insert(id, trip)
  if not sent.note.is_blank() { db.notes.insert(id, Private(tx.user_id, sent.note)) }
  Receipt { id, discounted_for: discounted_for(db, trip), explained: explanations(db, trip) }
}

// A report is refused for no other reasons than these. Being late isn't one of them.
spec fn is_acceptable(db: State, sent: Report, driver_id: Str, now: Moment) -> Bool {
  could_set_off(db, sent.tractor_id, :tractor, sent.set_off)
    and could_set_off(db, sent.trailer_id, :trailer, sent.set_off)
    and sent.set_off <= now
    and not any id: Text {
      db.trips.row(id) is some(trip)
        and (is_own_report(trip, sent, driver_id) or has_another_partner(trip, sent))
    }
}

spec fn could_set_off(db: State, picked: Text?, kind: Kind, time: Moment) -> Bool {
  id = picked else return false
  unit = db.units.row(id) else return false
  unit.kind == kind and time <= (unit.retired_at else time)
}

// The row is this driver's report of the trip that was sent, whatever its symptoms.
spec fn is_own_report(trip: Trip, sent: Report, driver_id: Str) -> Bool {
  trip.tractor_id == sent.tractor_id
    and trip.trailer_id == sent.trailer_id
    and trip.set_off == sent.set_off
    and trip.driver_id == driver_id
}

spec fn has_another_partner(trip: Trip, sent: Report) -> Bool {
  trip.set_off == sent.set_off
    and ((trip.tractor_id == sent.tractor_id and trip.trailer_id != sent.trailer_id)
      or (trip.trailer_id == sent.trailer_id and trip.tractor_id != sent.tractor_id))
}

// Returns the id that was picked, if it's a unit of this kind that hadn't been retired yet.
fn usable_unit(db: State, picked: Text?, kind: Kind, set_off: Moment) -> Text {
  claim succeeds == could_set_off(db, picked, kind, set_off)
  claim if succeeds { picked == result }

  field: Text = "{kind.name}_id"
  if picked is some(id) and db.units.get(id) is some(unit) and unit.kind == kind {
    if unit.retired_at is some(retired_at) and retired_at < set_off {
      fail calls.invalid("That {kind.name} had been retired by then.", field: field)
    }

    return id
  }

  fail calls.invalid("Choose a {kind.name} from the list.", field: field)
}

fn is_reported(db: State, trip: Trip) -> Bool {
  at_same_time = db.trips.all_with_key(it => it.driver, (trip.driver_id, trip.set_off)).values()
  at_same_time.any(it => it.tractor_id == trip.tractor_id and it.trailer_id == trip.trailer_id)
}

// Returns a saved trip that set off at the same time with just one of this trip's units.
fn clashing_trip(db: State, trip: Trip) -> Trip? {
  db.trips.all_with_key(it => it.time, trip.set_off).values().first_where(it => {
    (it.tractor_id == trip.tractor_id) != (it.trailer_id == trip.trailer_id)
  })
}

pub fn discounted_for(db: State, trip: Trip) -> List<UnitTag> {
  claim are_repaired_since(db, trip, result)

  [trip.tractor_id, trip.trailer_id]
    .filter(id => evidence.is_discounted(trip, evidence.last_repaired(db, id)))
    .map(id => units.tag(db, id))
}

pub fn explanations(db: State, trip: Trip) -> List<Explanation> {
  claim are_the_explanations(db, trip, result)

  [trip.tractor_id, trip.trailer_id].flat_map(id => {
    evidence.explained_by(db, id, trip)
      .map(symptom => Explanation { unit: units.tag(db, id), symptom })
  })
}

export mutation take_back(edit db: State, edit tx: Tx, id: Text) {
  claim succeeds
    == ((old db).trips.row(id) is some(saved)
      and (saved.driver_id == tx.user_id or tx.role == Role.manager.rank()))
  claim if succeeds {
    db.trips.row(id) is none and db.trips.differs_only_at((old db).trips, id)
  }

  claim identical(db, State { ..old db, trips: db.trips, notes: db.notes })

  trip = db.trips.get(id) else fail calls.not_found("That report has already been taken back.")
  if not access.may_take_back(tx.user_id, tx.role, trip) {
    fail calls.forbidden(access.Action.take_back_any_trip.refusal)
  }

  db.trips.remove(id)
  db.notes.remove(id)
}
