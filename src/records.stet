// The rows that the server saves, and the indexes that find them.
import unicode
import server/store
import ../share/numbering
import ../share/terms { Description, Kind, Symptom, UnitNumber, Work }

pub data Unit {
  kind: Kind,
  number: UnitNumber,
  description: Description = "",
  retired_at: Moment? = none,
}

pub data UnitIndexes { number: store.Index<(Text, Text)> }

pub UnitIndexes is store.Indexes<Text, Unit> {
  fn add_keys(edit self, _id: Text, unit: Unit) { @number.add(number_key(unit.kind, unit.number)) }
}

// "R-12" and "r 012" are one unit. If it were listed twice, it could pass for two partners.
pub fn number_key(kind: Kind, number: Str) -> (Text, Text) {
  (kind.name, numbering.unpadded(unicode.name_key(numbering.bare(number))))
}

// One driver's report of a trip, so a trip with co-drivers can have several of these.
// A good trip has no symptoms. The time of the report isn't here, so no verdict can depend on it.
pub data Trip {
  tractor_id: Text,
  trailer_id: Text,
  driver_id: Text,
  set_off: Moment,
  symptoms: List<Symptom>,
}

// How many trips these reports are of. Those with the same pair and time are of one trip.
pub fn count_trips(reports: [Trip]) -> Size {
  var trips = Set<(Str, Str, Moment)>()
  trips.reserve(reports.size)
  for it in reports { trips.add((it.tractor_id, it.trailer_id, it.set_off)) }
  trips.size
}

pub data TripIndexes {
  unit: store.Index<Text>,
  driver: store.Index<(Text, Moment)>,
  time: store.Index<Moment>,
}

pub TripIndexes is store.Indexes<Text, Trip> {
  fn add_keys(edit self, _id: Text, trip: Trip) {
    @unit.add(trip.tractor_id)
    @unit.add(trip.trailer_id)
    @driver.add((trip.driver_id, trip.set_off))
    @time.add(trip.set_off)
  }
}

// `found` has the ticks: each symptom whose cause the mechanic found in this unit, and fixed.
pub data Repair {
  unit_id: Text,
  mechanic_id: Text,
  done_at: Moment,
  work: Work,
  found: List<Symptom> = [],
}

// `fault` has a key for each tick, which is the unit and the symptom's name.
pub data RepairIndexes { unit: store.Index<Text>, fault: store.Index<(Text, Text)> }

pub RepairIndexes is store.Indexes<Text, Repair> {
  fn add_keys(edit self, _id: Text, repair: Repair) {
    @unit.add(repair.unit_id)

    // If a new symptom is left out here, the proof of evidence.has_found fails.
    if repair.found.has(:shake) { @fault.add((repair.unit_id, "shake")) }
    if repair.found.has(:pull) { @fault.add((repair.unit_id, "pull")) }
    if repair.found.has(:flicker) { @fault.add((repair.unit_id, "flicker")) }
  }
}
