// The trips that have been reported, a page at a time.
import calls
import fields
import extra/data_table { Query, ServerPage }
import server/backend { User }
import server/store
import ../share/numbering
import ../share/terms { Symptom, UnitTag }
import ./access { is_hidden_from }
import ./definitions { are_repaired_since }
import ./records { Trip, TripIndexes, Unit, UnitIndexes }
import ./state { State }
import ./trips
import ./units

// `driver` and `note` are empty for someone who may not see them.
pub data LoggedTrip {
  key id: Text,
  set_off: Moment,
  tractor: UnitTag,
  trailer: UnitTag,
  symptoms: List<Symptom>,
  discounted_for: List<UnitTag>,
  driver: Text,
  note: Text,
  may_take_back: Bool,
}

pub LoggedTrip is fields.Fields

pub type Scope = mine | everyone | of_unit(Text)

// Each word and each filter's value costs a pass over the units or the trips. The limit is in
// bytes, and is over twice what two units' names and every filter take.
type ShortQuery = Query where it.search.size + it.filter.size + it.sort.size <= 500

export query page(user: User, db: State, scope: Scope, query: Query) -> ServerPage<LoggedTrip> {
  claim if succeeds and db.is_valid() {
    every row in result.rows { row.is_right_for(user, db) }
  }

  short = ShortQuery.of(query) else fail calls.invalid("That search is too long.")
  var ids = oldest_first(db.trips, user, scope)
  if short.is_filtered() { ids = matching(db.trips, db.units, ids, short) }
  if short.order("-set_off").is_descending { ids.reverse() }
  shown = short.page_of(ids)
  ServerPage { rows: shown.rows.map(id => logged(db, user, id)), total: shown.total, query }
}

// The functions that pick the rows get only these tables, so they can't go by a name or a note.
type Trips = store.Table<Text, Trip, store.InMemory, TripIndexes>
type Units = store.Table<Text, Unit, store.InMemory, UnitIndexes>

fn oldest_first(log: Trips, user: User, scope: Scope) -> List<Text> {
  match scope {
    :mine => log.all_by(it => it.driver).under(user.id).keys()
    :everyone => log.all_by(it => it.time).keys()
    :of_unit(unit_id) => {
      log.all_with_key(it => it.unit, unit_id).keys().sorted_by(id => saved(log, id).set_off)
    }
  }
}

// This searches only the units' names, so that it can't give away a driver or a note.
fn matching(log: Trips, fleet: Units, ids: [Text], query: ShortQuery) -> List<Text> {
  outcomes = query.filter_values("outcome")
  units_by_word = query.search_words().map(word => {
    units_where(fleet, unit => word == unit.kind.name or numbering.contains(unit.number, word))
  })

  // The whole search may be one number, such as "R 012", though R-12 doesn't have both its words.
  spelled = units_where(fleet, unit => numbering.spells(unit, query.search))
  ids.filter(id => {
    trip = saved(log, id)
    (outcomes.is_empty() or outcomes.any(outcome => had_outcome(trip, outcome)))
      and (units_by_word.all(found => had_one_of(trip, found)) or had_one_of(trip, spelled))
  })
}

fn units_where(fleet: Units, is_wanted: fn(UnitTag) -> Bool) -> Set<Text> {
  tags =
    fleet.all().to_list().map(((id, unit)) => UnitTag { id, kind: unit.kind, number: unit.number })
  Set.of(tags.filter(is_wanted).map(unit => unit.id))
}

fn had_one_of(trip: Trip, unit_ids: Set<Text>) -> Bool {
  unit_ids.has(trip.tractor_id) or unit_ids.has(trip.trailer_id)
}

// An outcome is a symptom's name, or "fine".
fn had_outcome(trip: Trip, outcome: Str) -> Bool {
  if outcome == "fine" { return trip.symptoms.is_empty() }
  trip.symptoms.any(symptom => symptom.name == outcome)
}

fn saved(log: Trips, id: Str) -> Trip { log.get(id) else panic("an index gave this id") }

fn logged(db: State, user: User, id: Str) -> LoggedTrip {
  claim if succeeds and db.is_valid() { result.is_right_for(user, db) }

  trip = saved(db.trips, id)
  LoggedTrip {
    id,
    set_off: trip.set_off,
    tractor: units.tag(db, trip.tractor_id),
    trailer: units.tag(db, trip.trailer_id),
    symptoms: trip.symptoms,
    discounted_for: trips.discounted_for(db, trip),
    driver: access.driver_name(db, user, trip) else "",
    note: access.note(db, user, id) else "",
    may_take_back: access.may_take_back(user.id, user.role, trip),
  }
}

// The row shows a saved trip. It has the driver's name, unless that and the note are hidden.
spec fn LoggedTrip.is_right_for(self, user: User, db: State) -> Bool {
  trip = db.trips.row(@id) else return false
  @tractor.id == trip.tractor_id
    and @trailer.id == trip.trailer_id
    and @set_off == trip.set_off
    and @symptoms == trip.symptoms
    and are_repaired_since(db, trip, @discounted_for)
    and if is_hidden_from(user, trip.driver_id) {
      @driver == "" and @note == ""
    } else {
      @driver == (db.names.row(trip.driver_id) else "")
    }
}
