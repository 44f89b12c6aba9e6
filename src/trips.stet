// Reporting a trip, and taking a report back.
import calls
import server/backend { Tx }
import server/private_rows { Private }
import ../share/terms { Kind, Note, Symptom, UnitTag }
import ./access
import ./evidence
import ./records { Trip }
import ./state { State }
import ./units

// A unit is none until the driver has picked one.
pub data Report {
  tractor_id: Text?,
  trailer_id: Text?,
  set_off: Moment,
  symptoms: List<Symptom> = [],
  note: Note = "",
}

// `discounted_for` has the units that were repaired after the trip set off.
pub data Receipt { id: Text, discounted_for: List<UnitTag> }

export mutation report(edit db: State, edit tx: Tx, sent: Report) -> Receipt {
  trip = Trip {
    tractor_id: usable_unit(db, sent.tractor_id, :tractor, sent.set_off),
    trailer_id: usable_unit(db, sent.trailer_id, :trailer, sent.set_off),
    driver_id: tx.user_id,
    set_off: sent.set_off,
    symptoms: Symptom.all.filter(symptom => sent.symptoms.has(symptom)),
  }

  if trip.set_off > tx.now {
    fail calls.invalid("That's in the future. Enter the time that you set off.", field: "set_off")
  }

  if is_reported(db, trip) {
    fail calls.invalid("You've already reported this trip. To change it, take it back first.")
  }

  id = tx.new_id()
  db.trips.insert(id, trip)
  if not sent.note.is_blank() { db.notes.insert(id, Private(tx.user_id, sent.note)) }
  Receipt { id, discounted_for: discounted_for(db, trip) }
}

// Returns the id that was picked, if it's a unit of this kind that hadn't been retired yet.
fn usable_unit(db: State, picked: Text?, kind: Kind, set_off: Moment) -> Text {
  field: Text = "{kind.name}_id"
  if picked is some(id) and db.units.get(id) is some(unit) and unit.kind == kind {
    if unit.retired_at is some(retired_at) and retired_at < set_off {
      fail calls.invalid("That {kind.name} had been retired by then.", field: field)
    }

    return id
  }

  fail calls.invalid("Choose a {kind.name} from the list.", field: field)
}

fn is_reported(db: State, trip: Trip) -> Bool {
  at_same_time = db.trips.all_with_key(it => it.driver, (trip.driver_id, trip.set_off)).values()
  at_same_time.any(it => it.tractor_id == trip.tractor_id and it.trailer_id == trip.trailer_id)
}

pub fn discounted_for(db: State, trip: Trip) -> List<UnitTag> {
  [trip.tractor_id, trip.trailer_id]
    .filter(id => evidence.is_discounted(trip, evidence.last_repaired(db, id)))
    .map(id => units.tag(db, id))
}

export mutation take_back(edit db: State, edit tx: Tx, id: Text) {
  trip = db.trips.get(id) else fail calls.not_found("That report has already been taken back.")
  if not access.may_take_back(tx.user_id, tx.role, trip) {
    fail calls.forbidden(access.Action.take_back_any_trip.refusal)
  }

  db.trips.remove(id)
  db.notes.remove(id)
}
