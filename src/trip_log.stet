// The trips that have been reported, a page at a time.
import calls
import fields
import text_search
import extra/data_table { Query, ServerPage }
import server/backend { User }
import server/private_rows
import server/store
import ../share/numbering { Wanted }
import ../share/terms { Explanation, Symptom, UnitTag }
import ./access { is_hidden_from }
import ./definitions { are_repaired_since, are_the_explanations }
import ./records { Trip, TripIndexes, Unit, UnitIndexes }
import ./state { State }
import ./trips
import ./units

// `driver` and `note` are empty for someone who may not see them.
pub data LoggedTrip {
  key id: Text,
  set_off: Moment,
  tractor: UnitTag,
  trailer: UnitTag,
  symptoms: List<Symptom>,
  discounted_for: List<UnitTag>,
  explained: List<Explanation>,
  driver: Text,
  note: Text,
  may_take_back: Bool,
}

pub LoggedTrip is fields.Fields

pub type Scope = mine | everyone | of_unit(Text)

// Each word and each filter's value costs a pass over the units or the trips. The limit is in
// bytes, and is over twice what two units' names and every filter take.
type ShortQuery = Query where it.search.size + it.filter.size + it.sort.size <= 500

export query page(user: User, db: State, scope: Scope, query: Query) -> ServerPage<LoggedTrip> {
  claim if succeeds and db.is_valid() {
    every row in result.rows { row.is_right_for(user, db) }
  }

  // It lists only the trips that were asked for, and all of them if they fit on one page.
  claim if succeeds {
    every row in result.rows { is_asked_for(db, user, scope, query, row.id) }
  }

  claim if succeeds and result.total <= query.limit() {
    every id: Text {
      if is_asked_for(db, user, scope, query, id) {
        any row in result.rows { row.id == id }
      }
    }
  }

  short = ShortQuery.of(query) else fail calls.invalid("That search is too long.")
  var ids = oldest_first(db.trips, user, scope)
  if short.is_filtered() { ids = matching(db, user, ids, short) }
  if short.order("-set_off").is_descending { ids.reverse() }
  shown = short.page_of(ids)
  ServerPage { rows: shown.rows.map(id => logged(db, user, id)), total: shown.total, query }
}

type Trips = store.Table<Text, Trip, store.InMemory, TripIndexes>
type Units = store.Table<Text, Unit, store.InMemory, UnitIndexes>

fn oldest_first(log: Trips, user: User, scope: Scope) -> List<Text> {
  claim every id: Text { result.has(id) == is_in_scope(log, user, scope, id) }

  match scope {
    :mine => log.all_by(it => it.driver).under(user.id).keys()
    :everyone => log.all_by(it => it.time).keys()
    :of_unit(unit_id) => {
      log.all_with_key(it => it.unit, unit_id).keys().sorted_by(id => saved(log, id).set_off)
    }
  }
}

fn matching(db: State, user: User, ids: [Text], query: ShortQuery) -> List<Text> {
  claim every id: Text {
    result.has(id) == (ids.has(id) and is_match(db, user, query, id))
  }

  // A trip is found once, however many places its words are in.
  claim if ids.all_distinct(id => id) { result.all_distinct(id => id) }

  search = Search(db.units, query)

  // The proofs in privacy.stet can follow names and notes through `map`, but not through `filter`.
  judged = ids.map(id => (id, search.finds(db, user, id)))
  prove every i, id in ids { judged[i] == (id, is_match(db, user, query, id)) }
  passed(judged)
}

fn passed(judged: [(Text, Bool)]) -> List<Text> {
  claim every id: Text { result.has(id) == judged.has((id, true)) }
  claim if judged.all_distinct(it => it.0) { result.all_distinct(id => id) }

  judged.filter(((_, has_passed)) => has_passed).map(((id, _)) => id)
}

// A query's filter and search, with the units that they name already looked up.
type Search { query: Query, outcomes: List<Text>, words: List<Word>, spelled: Set<Text> }

// A word of the search, which is already folded, and the ids of the units that it's in.
type Word { text: Text, units: Set<Text> }

fn Search.new(fleet: Units, query: ShortQuery) -> Search {
  claim identical(result.query, query) and result.is_ready_for(fleet)

  Search {
    query,
    outcomes: query.filter_values("outcome"),
    words: query.search_words().map(text => Word { text, units: units_named_like(fleet, text) }),
    spelled: units_spelled(fleet, query.search),
  }
}

// This gets only the name and the note that the user may read, or it would give them away.
fn Search.finds(self, db: State, user: User, id: Str) -> Bool {
  claim if succeeds and @is_ready_for(db.units) { result == is_match(db, user, @query, id) }

  trip = saved(db.trips, id)
  if not @outcomes.is_empty() and not @outcomes.any(it => had_outcome(trip, it)) { return false }
  if had_one_of(trip, @spelled) or @words.all(word => had_one_of(trip, word.units)) { return true }
  @has_words_in(trip, access.driver_name(db, user, trip) else "", access.note(db, user, id) else "")
}

fn Search.has_words_in(self, trip: Trip, name: Str, note: Str) -> Bool {
  (in_name, in_note) = (text_search.fold(name), text_search.fold(note))
  @words.all(word => {
    had_one_of(trip, word.units) or in_name.contains(word.text) or in_note.contains(word.text)
  })
}

fn units_named_like(fleet: Units, word: Str) -> Set<Text> {
  claim every id: Text { result.has(id) == has_word(fleet, id, word) }

  wanted = Wanted(word)
  found = fleet.all()
    .to_list()
    .filter(((_, unit)) => { word == unit.kind.name or wanted.is_in(unit.number) })

  Set.of(found.map(((id, _)) => id))
}

// The whole search may be one number, such as "R 012", though R-12 doesn't have both its words.
fn units_spelled(fleet: Units, search: Str) -> Set<Text> {
  claim every id: Text { result.has(id) == is_spelled(fleet, id, search) }

  wanted = Wanted(search)
  found = fleet.all().to_list().filter(((id, unit)) => {
    wanted.spells(UnitTag { id, kind: unit.kind, number: unit.number })
  })

  Set.of(found.map(((id, _)) => id))
}

fn had_one_of(trip: Trip, unit_ids: Set<Text>) -> Bool {
  unit_ids.has(trip.tractor_id) or unit_ids.has(trip.trailer_id)
}

// An outcome is a symptom's name, or "fine".
fn had_outcome(trip: Trip, outcome: Str) -> Bool {
  if outcome == "fine" { return trip.symptoms.is_empty() }
  trip.symptoms.any(symptom => symptom.name == outcome)
}

fn saved(log: Trips, id: Str) -> Trip { log.get(id) else panic("an index gave this id") }

fn logged(db: State, user: User, id: Str) -> LoggedTrip {
  claim if succeeds { result.id == id }
  claim if succeeds and db.is_valid() { result.is_right_for(user, db) }

  trip = saved(db.trips, id)
  LoggedTrip {
    id,
    set_off: trip.set_off,
    tractor: units.tag(db, trip.tractor_id),
    trailer: units.tag(db, trip.trailer_id),
    symptoms: trip.symptoms,
    discounted_for: trips.discounted_for(db, trip),
    explained: trips.explanations(db, trip),
    driver: access.driver_name(db, user, trip) else "",
    note: access.note(db, user, id) else "",
    may_take_back: access.may_take_back(user.id, user.role, trip),
  }
}

// Names and notes only add to what a search finds, whoever asks and whatever they say.
pub proof fn units_alone_still_find_a_trip(db: State, user: User, query: Query, id: Str) {
  claim if db.trips.row(id) is some(trip) and is_found_by_units(db.units, trip, query) {
    is_found(db, user, id, trip, query)
  }
}

// The row shows a saved trip. It has the driver's name and note, unless they're hidden.
spec fn LoggedTrip.is_right_for(self, user: User, db: State) -> Bool {
  trip = db.trips.row(@id) else return false
  @tractor.id == trip.tractor_id
    and @trailer.id == trip.trailer_id
    and @set_off == trip.set_off
    and @symptoms == trip.symptoms
    and are_repaired_since(db, trip, @discounted_for)
    and are_the_explanations(db, trip, @explained)
    and if is_hidden_from(user, trip.driver_id) {
      @driver == "" and @note == ""
    } else {
      @driver == (db.names.row(trip.driver_id) else "") and @note == note_seen_by(user, db, @id)
    }
}

// The trip is in the scope, passes the filter, and is found by the search.
spec fn is_asked_for(db: State, user: User, scope: Scope, query: Query, id: Str) -> Bool {
  is_in_scope(db.trips, user, scope, id)
    and (not query.is_filtered() or is_match(db, user, query, id))
}

spec fn is_in_scope(log: Trips, user: User, scope: Scope, id: Str) -> Bool {
  trip = log.row(id) else return false
  match scope {
    :mine => trip.driver_id == user.id
    :everyone => true
    :of_unit(unit_id) => trip.tractor_id == unit_id or trip.trailer_id == unit_id
  }
}

spec fn is_match(db: State, user: User, query: Query, id: Str) -> Bool {
  opaque

  db.trips.row(id) is some(trip)
    and passes_filter(trip, query)
    and is_found(db, user, id, trip, query)
}

spec fn passes_filter(trip: Trip, query: Query) -> Bool {
  checked = query.filter_values("outcome")
  checked.is_empty()
    or (trip.symptoms.is_empty() and checked.has("fine"))
    or any symptom in trip.symptoms { checked.has(symptom.name) }
}

spec fn is_found(db: State, user: User, id: Str, trip: Trip, query: Query) -> Bool {
  (every word in query.search_words() {
    has_word(db.units, trip.tractor_id, word)
      or has_word(db.units, trip.trailer_id, word)
      or text_search.fold(name_seen_by(user, db, trip)).contains(word)
      or text_search.fold(note_seen_by(user, db, id)).contains(word)
  })
    or is_spelled(db.units, trip.tractor_id, query.search)
    or is_spelled(db.units, trip.trailer_id, query.search)
}

spec fn is_found_by_units(fleet: Units, trip: Trip, query: Query) -> Bool {
  (every word in query.search_words() {
    has_word(fleet, trip.tractor_id, word) or has_word(fleet, trip.trailer_id, word)
  })
    or is_spelled(fleet, trip.tractor_id, query.search)
    or is_spelled(fleet, trip.trailer_id, query.search)
}

spec fn Search.is_ready_for(self, fleet: Units) -> Bool {
  opaque

  typed = @query.search_words()
  @outcomes == @query.filter_values("outcome")
    and (every text in typed {
      any word in @words { word.text == text }
    })
    and (every word in @words { typed.has(word.text) })
    and (every word in @words {
      every id: Text { word.units.has(id) == has_word(fleet, id, word.text) }
    })
    and every id: Text { @spelled.has(id) == is_spelled(fleet, id, @query.search) }
}

spec fn name_seen_by(user: User, db: State, trip: Trip) -> Str {
  if is_hidden_from(user, trip.driver_id) { "" } else { db.names.row(trip.driver_id) else "" }
}

spec fn note_seen_by(user: User, db: State, id: Str) -> Str {
  note = db.notes.row(id) else return ""
  if is_hidden_from(user, note.owner) { return "" }
  note.read(private_rows.read_as(note.owner)) else ""
}

spec fn has_word(fleet: Units, id: Str, word: Str) -> Bool {
  fleet.row(id) is some(unit) and (word == unit.kind.name or Wanted(word).is_in(unit.number))
}

spec fn is_spelled(fleet: Units, id: Str, search: Str) -> Bool {
  fleet.row(id) is some(unit)
    and Wanted(search).spells(UnitTag { id, kind: unit.kind, number: unit.number })
}
