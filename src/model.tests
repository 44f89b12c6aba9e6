// Compares the board and the trip log with a slow model of NOTES.md, on generated histories. This
// covers what the proofs leave out: the figures, the order, and which spare partner is chosen.
import extra/data_table { Query }
import server/backend { fake_user }
import server/private_rows { Private }
import ../share/terms { Symptom }
import ./board
import ./findings { Survey }
import ./helpers/rows { at_hour, drive, lettered_fleet, mend, retire }
import ./records { Trip }
import ./state { State }
import ./swaps { Swap }
import ./trip_log { Scope }
import ./trips { explanations }
import ./units

// ## Histories

pub table Tractor | id: Str {
  a               | "A"
  b               | "B"
  c               | "C"
  d               | "D"
}

pub table Trailer | id: Str {
  w               | "W"
  x               | "X"
  y               | "Y"
  z               | "Z"
}

pub type AnyUnit = tractor(Tractor) | trailer(Trailer)

fn AnyUnit.id(self) -> Text {
  match self {
    :tractor(it) => it.id
    :trailer(it) => it.id
  }
}

// With so few hours, trips and repairs often tie.
pub type Hour = Int where 0 <= it <= 5

pub data Outing { tractor: Tractor, trailer: Trailer, hour: Hour, symptoms: List<Symptom> }

// A late one is finished 60 days after its hour, so it's too late to explain the trips before that.
pub data Mending { unit: AnyUnit, hour: Hour, is_late: Bool, found: List<Symptom> }

fn Mending.finished(self) -> Int {
  if @is_late { @hour + 60 * 24 } else { @hour }
}

// A trip at any hour, since a streak goes on past those that are drawn.
pub data Run { tractor: Tractor, trailer: Trailer, hour: Int, symptoms: List<Symptom> }

fn Outing.run(self) -> Run {
  Run { tractor: @tractor, trailer: @trailer, hour: @hour, symptoms: @symptoms }
}

pub fn Run.pair(self) -> Text { "{@tractor.id}{@trailer.id}" }

// A pair that runs fine once an hour for about as long as it takes to go quiet.
pub data Streak { tractor: Tractor, trailer: Trailer, from: Hour, trips: StreakLength }
pub type StreakLength = Int where 8 <= it <= 12
pub type Streaks = List<Streak> where it.size <= 3

fn Streak.runs(self) -> List<Run> {
  List.filled_by(@trips, i => Run {
    tractor: @tractor,
    trailer: @trailer,
    hour: @from + i,
    symptoms: [],
  })
}

// Good trips are also drawn by themselves, or there would seldom be two spares to choose from.
pub data History {
  outings: List<Outing>,
  good_outings: List<(Tractor, Trailer, Hour)>,
  streaks: Streaks,
  mendings: List<Mending>,
  retired: List<AnyUnit>,
}

pub fn History.trips(self) -> List<Run> {
  @outings.map(it => it.run())
    + @streaks.flat_map(streak => streak.runs())
    + @good_outings.map(((tractor, trailer, hour)) => Run { tractor, trailer, hour, symptoms: [] })
}

pub fn History.saved(self) -> State {
  var db = lettered_fleet()
  for it in @mendings { mend(edit db, it.unit.id(), it.finished(), it.found) }
  for trip in @trips() { drive(edit db, trip.pair(), trip.hour, trip.symptoms) }
  for unit in @retired { retire(edit db, unit.id()) }
  db
}

// ## The model

const tractors: List<Text> = ["A", "B", "C", "D"]
const trailers: List<Text> = ["W", "X", "Y", "Z"]

fn History.is_in_service(self, unit: Str) -> Bool { @retired.all(it => it.id() != unit) }

// A report is another trip unless an earlier one has its pair and its hour.
pub fn trips_among(reports: [Run]) -> Int {
  var count = 0
  for i, report in reports {
    if reports[..i].all(it => it.pair() != report.pair() or it.hour != report.hour) { count += 1 }
  }

  count
}

// The units whose repairs explain this symptom of this trip.
fn History.explainers(self, trip: Run, symptom: Symptom) -> List<Text> {
  units: List<Text> = [trip.tractor.id, trip.trailer.id]
  units.filter(unit => @mendings.any(it => {
    it.unit.id() == unit and it.found.has(symptom) and 0 < it.finished() - trip.hour <= 60 * 24
  }))
}

fn History.unexplained(self, trip: Run) -> List<Symptom> {
  trip.symptoms.filter(symptom => @explainers(trip, symptom).is_empty())
}

pub fn History.is_repaired_since(self, unit: Str, trip: Run) -> Bool {
  @mendings.any(it => it.unit.id() == unit and it.finished() > trip.hour)
}

pub fn History.counting(self, unit: Str) -> List<Run> {
  own = @mendings.filter(it => it.unit.id() == unit)
  @trips()
    .filter(trip => trip.pair().contains(unit) and own.all(it => it.finished() <= trip.hour))
    .filter(trip => trip.symptoms.is_empty() or @unexplained(trip).size > 0)
}

pub fn History.showing(self, unit: Str, symptom: Symptom) -> List<Run> {
  @counting(unit).filter(trip => @unexplained(trip).has(symptom))
}

fn History.partners(self, unit: Str, symptom: Symptom) -> List<Text> {
  bad = @showing(unit, symptom)
  other_kind(unit).filter(other => bad.any(trip => trip.pair().contains(other)))
}

fn other_kind(unit: Str) -> List<Text> {
  if tractors.has(unit) { trailers } else { tractors }
}

fn History.is_suspect(self, unit: Str, symptom: Symptom) -> Bool {
  @partners(unit, symptom).size >= 2
}

pub fn History.is_quiet(self, unit: Str, symptom: Symptom) -> Bool {
  last = @showing(unit, symptom).map(trip => trip.hour).max() else return false
  with_it = @trips().filter(trip => trip.pair().contains(unit) and trip.symptoms.has(symptom))
  hours = Set.of(@counting(unit).map(trip => trip.hour)).keys()
  hours.count(hour => hour > last and with_it.all(trip => trip.hour != hour)) >= 10
}

fn History.spares_for(self, unit: Str) -> List<Text> {
  other_kind(unit).filter(other => {
    trips = @counting(other)
    @is_in_service(other) and trips.size > 0 and trips.all(trip => trip.symptoms.is_empty())
  })
}

// ## Tests

test "each suspect is named once, with its figures, and the strongest case is first" (
  history: History,
) {
  var expected = List<Text>()
  for unit in (tractors + trailers).filter(it => history.is_in_service(it)) {
    for symptom in Symptom.all.filter(it => history.is_suspect(unit, it)) {
      partners = history.partners(unit, symptom).join("")
      (bad, all) =
        (trips_among(history.showing(unit, symptom)), trips_among(history.counting(unit)))
      expected.push("{unit} {symptom.name} with {partners}, {bad} of {all}")
    }
  }

  named = board.current(fake_user("dee"), history.saved()).suspects
  shown = named.map(it => {
    partners = it.partners.map(unit => unit.id).sorted().join("")
    "{it.unit.id} {it.symptom.name} with {partners}, {it.bad_trips} of {it.trips}"
  })

  strengths = named.map(it => (it.partners.size, it.bad_trips))
  expect shown.sorted() == expected.sorted()
  expect strengths == strengths.sorted().reversed()
}

test "a unit's figures are of the trips that count for it" (history: History) {
  (dee, db) = (fake_user("dee"), history.saved())
  for listed in units.list(dee, db) {
    (trips, verdict) = (history.counting(listed.id), board.verdict(dee, db, listed.id))
    expect listed.trips == trips_among(trips) and verdict.trips == trips_among(trips)
    expect listed.bad_trips == trips_among(trips.filter(trip => trip.symptoms.size > 0))
    for tally in verdict.tallies {
      expect tally.bad_trips == trips_among(history.showing(listed.id, tally.symptom))
      expect tally.partners == history.partners(listed.id, tally.symptom).size
    }
  }
}

test "each toss-up is listed once, with its figures, and the latest is first" (history: History) {
  var expected = Set<Text>()
  for trip in history.trips() {
    (tractor, trailer) = (trip.tractor.id, trip.trailer.id)
    if not history.is_in_service(tractor) and not history.is_in_service(trailer) { continue }
    for symptom in Set.of(trip.symptoms) {
      if history.is_suspect(tractor, symptom) != history.is_suspect(trailer, symptom) { continue }
      against_trailer = history.showing(trailer, symptom)
      together = history.showing(tractor, symptom).filter(it => against_trailer.has(it))
      last = together.map(it => it.hour).max() else continue
      count = trips_among(together)
      expected.add("{trip.pair()} {symptom.name} on {count}, last at {at_hour(last)}")
    }
  }

  pairs = swaps.plan(Survey(history.saved())).map(swap => swap.pair)
  shown = pairs.map(it => {
    "{it.tractor.id}{it.trailer.id} {it.symptom.name} on {it.bad_trips}, last at {it.last_seen}"
  })

  times = pairs.map(pair => pair.last_seen)
  expect shown.size == expected.size and Set.of(shown) == expected
  expect times == times.sorted().reversed()
}

test "each unit that's still to check is listed once, with its partner, and the latest is first" (
  history: History,
) {
  found = board.current(fake_user("dee"), history.saved())
  var expected = List<Text>()
  for unit in (tractors + trailers).filter(it => history.is_in_service(it)) {
    for symptom in Symptom.all.filter(it => not history.is_suspect(unit, it)) {
      for partner in history.partners(unit, symptom) {
        is_listed_as_pair = found.swaps.any(it => {
          it.pair.symptom == symptom and it.pair.involves(unit) and it.pair.involves(partner)
        })

        if is_listed_as_pair { continue }
        last = history.showing(unit, symptom)
            .map(trip => trip.hour)
            .filter(
              hour => history.mendings.any(it => it.unit.id() == partner and it.finished() > hour)
            )
            .max()
          else continue
        is_quiet = history.is_quiet(unit, symptom)
        expected.push("{unit} {symptom.name} with {partner} at {at_hour(last)}, {is_quiet}")
      }
    }
  }

  shown = found.to_check.map(it => {
    "{it.unit.id} {it.symptom.name} with {it.partner.id} at {it.last_seen}, {it.is_quiet}"
  })

  times = found.to_check.map(it => it.last_seen)
  expect shown.sorted() == expected.sorted()
  expect times == times.sorted().reversed()
}

test "a suspect or a pair is quiet once each of its units in service is" (history: History) {
  (dee, db) = (fake_user("dee"), history.saved())
  found = board.current(dee, db)
  for it in found.suspects {
    expect it.is_quiet == history.is_quiet(it.unit.id, it.symptom)
  }

  for Swap { pair, .. } in found.swaps {
    in_service = [pair.tractor.id, pair.trailer.id].filter(unit => history.is_in_service(unit))
    expect pair.is_quiet == in_service.all(unit => history.is_quiet(unit, pair.symptom))
  }

  for unit in tractors + trailers {
    for tally in board.verdict(dee, db, unit).tallies {
      expect tally.is_quiet == (tally.is_suspect and history.is_quiet(unit, tally.symptom))
    }
  }
}

test "going down the board, a unit gets the best of the spares that were offered least" (
  history: History,
) {
  var given = Map<Text, Text>()
  planned = swaps.plan(Survey(history.saved()))
  down_the_board =
    planned.filter(it => not it.pair.is_quiet) + planned.filter(it => it.pair.is_quiet)
  for run in down_the_board.flat_map(swap => swap.runs) {
    spares = history.spares_for(run.unit.id)
    expect (run.partner is none) == spares.is_empty()
    partner = run.partner else continue
    expect partner.good_trips == trips_among(history.counting(partner.unit.id))
    if not given.has(run.unit.id) {
      offered = given.values()
      fewest = spares.map(spare => offered.count(it => it == spare)).min()
      free = spares.filter(spare => offered.count(it => it == spare) == fewest)
      expect free.has(partner.unit.id)
      expect free.all(spare => trips_among(history.counting(spare)) <= partner.good_trips)
      given[run.unit.id] = partner.unit.id
    }

    expect given.get(run.unit.id) == partner.unit.id
  }
}

test "a swap tries each unit in service once, and one that has run clean goes last" (
  history: History,
) {
  for Swap { pair, runs } in swaps.plan(Survey(history.saved())) {
    tried = [pair.tractor.id, pair.trailer.id].filter(unit => history.is_in_service(unit))
    clean = tried.filter(unit => {
      since = history.counting(unit).filter(trip => {
        at_hour(trip.hour) > pair.last_seen and trip.pair() != pair.tractor.id + pair.trailer.id
      })

      telling = since.filter(trip => {
        not trip.symptoms.has(pair.symptom) or history.unexplained(trip).has(pair.symptom)
      })

      telling.size > 0 and telling.all(trip => not trip.symptoms.has(pair.symptom))
    })

    expect runs.map(run => run.unit.id) == tried.filter(unit => not clean.has(unit)) + clean
    expect runs.all(run => run.has_run_clean == clean.has(run.unit.id))
  }
}

// ## The trip log

// `plain` is the same text in lower case and without accents, worked out by hand.
table Driver | full_name: Str | plain: Str {
  dee        | "Dee Okafor"   | "dee okafor"
  eve        | "Ève Marín"    | "eve marin"
}

table Remark | text: Str               | plain: Str {
  blank      | ""                      | ""
  weather    | "WET at the Café"       | "wet at the cafe"
  ramp       | "Off-ramp 012"          | "off-ramp 012"
  gossip     | "Ask Marin if Y is wet" | "ask marin if y is wet"
}

table Term | text: Str | plain: Str {
  wet      | "Wet"     | "wet"
  cafe     | "cafe"    | "cafe"
  marin    | "MARÍN"   | "marin"
  okaf     | "okaf"    | "okaf"
  dashed   | "f-r"     | "f-r"
  undashed | "offramp" | "offramp"
  unpadded | "12"      | "12"
  padded   | "0012"    | "0012"
}

type Sought = unit(AnyUnit) | term(Term)

fn Sought.text(self) -> Text {
  match self {
    :unit(it) => it.id()
    :term(it) => it.text
  }
}

fn Sought.is_in(self, trip: Run, readable: Str) -> Bool {
  match self {
    :unit(it) => trip.pair().contains(it.id()) or readable.contains(it.id().lower_ascii())
    :term(it) => readable.contains(it.plain)
  }
}

test "a trip's explanations name each symptom with the units whose repairs explain it" (
  history: History,
) {
  (db, trips) = (history.saved(), history.trips())
  for i, trip in trips {
    expected = Symptom.all
      .filter(symptom => trip.symptoms.has(symptom))
      .flat_map(symptom => history.explainers(trip, symptom).map(unit => "{unit} {symptom.name}"))
    shown =
      explanations(db, db.trips.get("{i}") else never).map(it => "{it.unit.id} {it.symptom.name}")
    expect Set.of(shown) == Set.of(expected)
  }
}

// Dee is the one who asks, and may not read Eve's name or notes. An outcome is none for "Ran fine".
data Asking { scope: LogScope, searched: List<Sought>, outcomes: List<Symptom?> }
type LogScope = mine | everyone | of_unit(AnyUnit)

fn Asking.wants(self, driver: Driver, trip: Run, note: Remark) -> Bool {
  is_in_scope = match @scope {
    :mine => driver == :dee
    :everyone => true
    :of_unit(unit) => trip.pair().contains(unit.id())
  }

  passes_filter = @outcomes.is_empty()
    or (trip.symptoms.is_empty() and @outcomes.has(none))
    or trip.symptoms.any(symptom => @outcomes.has(symptom))
  readable = if driver == :dee { "{driver.plain} {note.plain}" } else { "" }
  is_in_scope and passes_filter and @searched.all(word => word.is_in(trip, readable))
}

test "the log's pages have exactly the trips in scope that match, latest first" (
  reports: List<(Driver, Outing, Remark)>,
  asking: Asking,
) {
  var db = lettered_fleet(), expected = List<Text>()
  for driver in Driver.all { db.names.insert(driver.name, driver.full_name) }
  for i, (driver, it, note) in reports {
    db.trips.insert("{i}", Trip {
      tractor_id: it.tractor.id,
      trailer_id: it.trailer.id,
      driver_id: driver.name,
      set_off: at_hour(it.hour),
      symptoms: it.symptoms,
    })

    if note != :blank { db.notes.insert("{i}", Private(driver.name, note.text)) }
    if asking.wants(driver, it.run(), note) { expected.push("{i}") }
  }

  scope: Scope = match asking.scope {
    :mine => :mine
    :everyone => :everyone
    :of_unit(unit) => :of_unit(unit.id())
  }

  query = Query {
    search: Set.of(asking.searched.map(word => word.text())).keys().join(" "),
    filter: Set.of(asking.outcomes.map(it => "outcome:{it?.name else "fine"}")).keys().join(","),
    page_size: 3,
  }

  pages = List.filled_by(max(1, expected.size.ceil_div(3)), i => {
    trip_log.page(fake_user("dee"), db, scope, Query { ..query, page: i + 1 })
  })

  rows = pages.flat_map(page => page.rows)
  times = rows.map(row => row.set_off)
  expect pages.all(page => page.total == expected.size)
  expect rows.map(row => row.id).sorted() == expected.sorted()
  expect times == times.sorted().reversed()
}
