// A small fleet and its people, for scenes to start from.
import calls { Seen }
import time
import extra/data_table { Query }
import server/scenarios { TestClient }
import ../../share/terms { Description, Kind, Note, Standing, Symptom }
import ../repairs
import ../trip_log { LoggedTrip }
import ../trips { Report }
import ../units
import ./accounts { invited, signed_in }

// Mo is a mechanic and Dee is a driver. `ids` has each unit's id by its number.
pub data Depot { manager: TestClient, mo: TestClient, dee: TestClient, ids: Map<Text, Text> }

// The tractors are A to D, and the trailers are W to Z.
pub fn open_depot() -> Depot {
  var depot = open_empty_depot()
  depot.add(:tractor, ["A", "B", "C", "D"], "Sleeper")
  depot.add(:trailer, ["W", "X", "Y", "Z"], "Dry van")
  depot
}

// The tractors are 101 and 102, and the trailers are 5301 and R-12.
pub fn open_numbered_depot() -> Depot {
  var depot = open_empty_depot()
  depot.add(:tractor, ["101", "102"])
  depot.add(:trailer, ["5301", "R-12"])
  depot
}

// It has its people, and no units yet.
pub fn open_empty_depot(dees_name: Str = "dee") -> Depot {
  (mo, dee) = (invited("mo", :mechanic).0, invited("dee", full_name: dees_name).0)
  Depot { manager: signed_in("admin"), mo, dee, ids: Map() }
}

pub fn Depot.id(self, number: Str) -> Text { @ids.get(number) else panic("no such unit") }

// Has Mo add these units.
pub fn Depot.add(edit self, kind: Kind, numbers: List<Text>, description: Description = "") {
  @mo.send(Server.units.add(kind, numbers, description))
  @ids = Map.of(@mo.send(Server.units.tags()), unit => (unit.number, unit.id))
}

// This counts back from the start of every scene, which is 2027-03-01 at 09:00 UTC.
pub fn hours_ago(hours: Int) -> Moment {
  (time.parse("2027-03-01T09:00:00Z") else never) - 1h * hours
}

// 8:00 UTC on that day, where day 1 was 100 days ago, on 2026-11-21.
pub fn day(number: Int) -> Moment { hours_ago(1) - 24h * (101 - number) }

pub fn noon(number: Int) -> Moment { day(number) + 4h }

// `pair` is a tractor's number and then a trailer's, as in "101 5301". A tractor with one letter
// needs no space after it, as in "AX".
pub fn Depot.trip(
  self,
  pair: Str,
  set_off: Moment,
  symptoms: List<Symptom> = [],
  note: Note = "",
) -> Report {
  (tractor, trailer) = match pair.cut(' ') {
    (first, some(second)) => (first, second)
    else => (pair[..1], pair[1..])
  }

  (tractor_id, trailer_id) = (@id(tractor), @id(trailer))
  Report { tractor_id, trailer_id, set_off, symptoms, note }
}

// Has Dee report a trip.
pub fn Depot.drive(
  self,
  pair: Str,
  set_off: Moment,
  symptoms: List<Symptom> = [],
  note: Note = "",
) {
  _ = @dee.send(Server.trips.report(@trip(pair, set_off, symptoms, note)))
}

// Has Mo record a repair.
pub fn Depot.mend(self, number: Str, done_at: Moment, found: List<Symptom> = []) {
  @mo.send(Server.repairs.record(@id(number), "Fixed it", done_at, found))
}

// The standings that Dee is sent for these units, each named by its letter.
pub fn Depot.standings(self, letters: Str) -> List<Standing> {
  fleet = @dee.send(Server.units.list())
  letters.chars.list()
    .flat_map(letter => fleet.filter(it => it.number == "{letter}").map(it => it.standing))
}

pub fn Depot.retire(self, number: Str) {
  @mo.send(Server.units.set_retired(Seen.of(@mo.send(Server.units.profile(@id(number)))), true))
}

// A depot whose trailers 12, R-12 and 5301 have each had one trip with A, and one repair.
pub fn open_depot_with_lookalikes() -> Depot {
  var depot = open_depot()
  numbers: List<Text> = ["12", "R-12", "5301"]
  depot.add(:trailer, numbers)
  for i, number in numbers {
    depot.drive("A{number}", hours_ago(25 + i))
    depot.mend(number, hours_ago(30 + i))
  }

  depot
}

pub fn all_trips(viewer: TestClient, query: Query = Query {}) -> List<LoggedTrip> {
  viewer.send(Server.trip_log.page(:everyone, query)).rows
}

// A is sound, but has shaken with both X and Y, which have each shaken with another tractor too.
pub const chain_of_shakes: List<Text> = ["AX", "BX", "AY", "CY"]
