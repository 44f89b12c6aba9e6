// The fleet's list of tractors and trailers.
import calls { Edit, Seen }
import fields
import unicode
import server/backend { Tx, User }
import ../share/terms { Description, Kind, Standing, UnitNumber, UnitTag, max_added_at_once }
import ./access
import ./definitions { has_standing }
import ./findings { Survey }
import ./records { Unit }
import ./state { State }

// `trips` and `bad_trips` are of those that count for the unit.
pub data ListedUnit {
  key id: Text,
  kind: Kind,
  number: Text,
  description: Text,
  standing: Standing,
  trips: Int,
  bad_trips: Int,
  repaired_at: Moment?,
}

pub ListedUnit is fields.Fields

export query list(_: User, db: State) -> List<ListedUnit> {
  claim succeeds and every id: Text {
    (any it in result { it.id == id }) == (db.units.row(id) is not none)
  }

  claim if succeeds and db.is_valid() {
    every it in result { has_standing(db, it.id, it.standing) }
  }

  survey = Survey(db)
  survey.standings().map((id, standing) => {
    unit = find(db, id)
    known = survey.dossier(id).evidence
    ListedUnit {
      id,
      kind: unit.kind,
      number: unit.number,
      description: unit.description,
      standing,
      trips: known.trip_count(),
      bad_trips: known.bad_trip_count(),
      repaired_at: known.repaired_at,
    }
  })
}

pub data Details { number: UnitNumber, description: Description }
pub data Profile { unit: UnitTag, details: Details, is_retired: Bool }

export query profile(_: User, db: State, id: Text) -> Profile { profile_of(db, id) }

fn profile_of(db: State, id: Str) -> Profile {
  unit = find(db, id)
  details = Details { number: unit.number, description: unit.description }
  Profile { unit: tag(db, id), details, is_retired: unit.retired_at is not none }
}

// What a form needs to offer the units.
export query tags(_: User, db: State) -> List<UnitTag> {
  db.units.all().keys().map(id => tag(db, id))
}

pub fn find(db: State, id: Str) -> Unit {
  db.units.get(id) else fail calls.not_found("There's no such unit in the fleet.")
}

// Call `find` first if the id comes from the page, and not from a saved row.
pub fn tag(db: State, id: Str) -> UnitTag {
  unit = db.units.get(id) else panic("a saved row's units are always in the fleet")
  UnitTag { id, kind: unit.kind, number: unit.number }
}

// Adds all of these units, or none if any number is refused.
export mutation add(
  edit db: State,
  edit tx: Tx,
  kind: Kind,
  numbers: List<Text>,
  description: Description,
) {
  access.permit(tx.role, :change_units)
  if numbers.is_empty() {
    fail calls.invalid("Enter at least one number.", field: "numbers")
  }

  if numbers.size > max_added_at_once {
    fail calls.invalid(
      "Add up to {max_added_at_once.with_commas()} numbers at once.",
      field: "numbers",
    )
  }

  for added, typed in numbers {
    invariant db.units.size() == (old db).units.size() + added

    id = tx.new_id()
    number = free_number(db, kind, typed, id, field: "numbers")
    db.units.insert(id, Unit { kind, number, description })
  }
}

export mutation update(edit db: State, edit tx: Tx, id: Text, change: Edit<Details>) -> Details {
  // It changes only this unit's details, so it can't put a retired unit back on the road.
  claim if succeeds {
    db.units.differs_only_at((old db).units, id)
      and (old db).units.row(id) is some(was)
      and db.units.row(id) == Unit { ..was, number: result.number, description: result.description }
  }

  claim identical(db, State { ..old db, units: db.units })

  access.permit(tx.role, :change_units)
  var unit = find(db, id)
  typed = change.over(profile_of(db, id).details)
  unit.number = free_number(db, unit.kind, typed.number, id, field: "number")
  unit.description = typed.description
  db.units.put(id, unit)
  profile_of(db, id).details
}

export mutation set_retired(edit db: State, edit tx: Tx, seen: Seen<Profile>, is_retired: Bool) {
  // It changes only whether this unit is in service. Retiring it again keeps the first date.
  claim if succeeds {
    db.units.differs_only_at((old db).units, seen.value.unit.id)
      and (old db).units.row(seen.value.unit.id) is some(was)
      and db.units.row(seen.value.unit.id) == Unit {
        ..was,
        retired_at: if is_retired { was.retired_at else old tx.now } else { none },
      }
  }

  claim identical(db, State { ..old db, units: db.units })

  access.permit(tx.role, :change_units)
  id = seen.value.unit.id
  seen.check_unchanged(profile_of(db, id))
  var unit = find(db, id)
  unit.retired_at = if is_retired { unit.retired_at else tx.now } else { none }
  db.units.put(id, unit)
}

// Returns the number as it should be saved, unless it belongs to a unit other than `id`.
fn free_number(db: State, kind: Kind, typed: Str, id: Str, field: Str) -> UnitNumber {
  number = UnitNumber.of(Text(unicode.trim(typed)))
    else fail calls.invalid("Enter a number of up to 12 characters.", field: field)

  listed = db.units.all_with_key(it => it.number, records.number_key(kind, number)).to_list()
  if listed.first_where(((other_id, _)) => other_id != id) is some((_, other)) {
    fail calls.invalid("{kind.title} {other.number} is already listed.", field: field)
  }

  number
}
