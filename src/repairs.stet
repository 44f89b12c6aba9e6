// Repairs, which only mechanics record. evidence.stet says what one does to a unit's trips.
import calls
import fields
import server/backend { Tx, User }
import ../share/terms { Symptom, UnitTag, Work }
import ./access
import ./account
import ./records { Repair }
import ./roles { Role }
import ./state { State }
import ./units

pub data ListedRepair {
  key id: Text,
  unit: UnitTag,
  done_at: Moment,
  work: Text,
  found: List<Symptom>,
  mechanic: Text,
}

pub ListedRepair is fields.Fields

// Gives one unit's repairs, or else the whole fleet's.
export query list(_: User, db: State, unit_id: Text?) -> List<ListedRepair> {
  rows = match unit_id {
    some(id) => db.repairs.all_with_key(it => it.unit, id).to_list()
    none => db.repairs.all().to_list()
  }

  rows.map(((id, repair)) => ListedRepair {
    id,
    unit: units.tag(db, repair.unit_id),
    done_at: repair.done_at,
    work: repair.work,
    found: repair.found,
    mechanic: account.name_of(db, repair.mechanic_id),
  })
}

// With no `done_at`, the work has only just been finished.
export mutation record(
  edit db: State,
  edit tx: Tx,
  unit_id: Text,
  work: Work,
  done_at: Moment?,
  found: List<Symptom> = [],
) {
  spec sent = Repair {
    unit_id,
    mechanic_id: old tx.user_id,
    done_at: done_at else old tx.now,
    work,
  }

  claim succeeds
    == (old tx.role == Role.mechanic.rank()
      and (old db).units.row(unit_id) is not none
      and sent.done_at <= old tx.now)

  // It adds one repair, just as it was sent.
  claim if succeeds {
    any id: Text {
      (old db).repairs.row(id) is none
        and db.repairs.row(id) is some(saved)
        and saved == Repair { ..sent, found: saved.found }
        and (every symptom: Symptom { saved.found.has(symptom) == found.has(symptom) })
        and db.repairs.differs_only_at((old db).repairs, id)
    }
  }

  claim identical(db, State { ..old db, repairs: db.repairs })

  access.permit(tx.role, :record_repairs)
  if not db.units.has(unit_id) {
    fail calls.invalid("Choose a unit from the list.", field: "unit_id")
  }

  repair = Repair {
    unit_id,
    mechanic_id: tx.user_id,
    done_at: done_at else tx.now,
    work,
    found: Symptom.all.filter(symptom => found.has(symptom)),
  }

  if repair.done_at > tx.now {
    fail calls.invalid("That's in the future. Record a repair once it's done.", field: "done_at")
  }

  db.repairs.insert(tx.new_id(), repair)
}

export mutation take_back(edit db: State, edit tx: Tx, id: Text) {
  claim succeeds == (tx.role == Role.mechanic.rank() and (old db).repairs.row(id) is not none)
  claim if succeeds {
    db.repairs.row(id) is none and db.repairs.differs_only_at((old db).repairs, id)
  }

  claim identical(db, State { ..old db, repairs: db.repairs })

  access.permit(tx.role, :record_repairs)
  if not db.repairs.has(id) {
    fail calls.not_found("That repair has already been taken back.")
  }

  db.repairs.remove(id)
}
