// The fleet's own words, which the server and the page both use.

pub table Kind | title: Str {
  tractor      | "Tractor"
  trailer      | "Trailer"
}

pub fn Kind.other(self) -> Kind {
  if self is :tractor { :trailer } else { :tractor }
}

// Enough to name a unit and link to it.
pub data UnitTag { key id: Text, kind: Kind, number: Text }

pub fn UnitTag.name(self) -> Text { "{@kind.title} {@number}" }

// `past` fits a sentence such as "Trailer 12 shook with two tractors".
pub table Symptom | title: Str          | short: Str | past: Str {
  shake           | "Shake"             | "Shake"    | "shook"
  pull            | "Sideways pull"     | "Pull"     | "pulled sideways"
  flicker         | "Flickering lights" | "Lights"   | "had flickering lights"
}

// A repair of this unit found the cause of this symptom of a trip.
pub data Explanation { unit: UnitTag, symptom: Symptom }

pub fn Explanation.sentence(self) -> Text {
  "{@unit.name()}'s repair explains the {@symptom.title.lower_ascii()}"
}

// What the evidence says of a unit, with the most urgent first.
pub table Standing | title: Str {
  suspect          | "Suspect"
  undecided        | "Undecided"    // It's in a pair where the evidence points at both.
  had_trouble      | "Had trouble"  // But its partner is the suspect, or has been repaired.
  trouble_free     | "Trouble-free"
  untested         | "Untested"  // No trip counts for it.
  retired          | "Retired"
}

// How far back the drawing goes.
pub table Period | title: Str     | days: Int? {
  week           | "Last 7 days"  | 7
  month          | "Last 30 days" | 30
  quarter        | "Last 90 days" | 90
  ever           | "All time"     | none
}

// How far back a fault that a repair found explains its unit's trips, in days of 24 hours.
pub const days_explained = 60

// After this many trips without a symptom, a unit is quiet for it.
pub const trips_until_quiet = 10

// A unit is listed for good, and every driver's form loads them all.
pub const max_added_at_once = 1000

// A form shows the message that follows each `where`.
pub type UnitNumber = Text
  where not it.is_blank() and it.char_count() <= 12, "Enter a number of up to 12 characters."

pub type Description = Text where it.char_count() <= 80, "Keep the description to 80 characters."

pub type Note = Text where it.char_count() <= 500, "Keep the note to 500 characters."

pub type Work = Text
  where not it.is_blank() and it.char_count() <= 500, "Say what was done, in up to 500 characters."
