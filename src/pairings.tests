import test_tabs { BrowserTab, css }
import server/scenarios
import ./helpers/browsing { line_titles }
import ./helpers/depot { day, hours_ago, open_depot, open_numbered_depot }
import ./helpers/rows { at_hour, drive, lettered_fleet, mend, retire }
import ./main { play }
import ./model { History, Hour, trips_among }
import ./trips { Report }

// A unit is in brackets if the link doesn't count for it.
fn lines(db: State, choice: Choice = Choice {}, limit: Size = 100) -> List<Text> {
  draw(db, choice, limit).links.map(link => {
    ends = label(link.tractor) + label(link.trailer)
    "{ends} {link.trips} {if link.is_bad { "bad" } else { "good" }}"
  })
}

fn label(end: End) -> Text {
  if end.bearing == :counts { end.unit.number } else { "[{end.unit.number}]" }
}

fn Link.pair(self) -> Text { @tractor.unit.id + @trailer.unit.id }

// X is a suspect for a shake, and C and Y are a toss-up for a pull.
fn busy_fleet() -> State {
  var db = lettered_fleet()
  drive(edit db, "AX", 1, [:shake])
  drive(edit db, "AX", 2, [:shake])
  drive(edit db, "BX", 3, [:shake])
  drive(edit db, "CY", 4, [:pull])
  drive(edit db, "AX", 5)
  drive(edit db, "AZ", 6)
  db
}

test "a pair has one link for its bad trips and one for its good ones" {
  expect lines(busy_fleet()) == ["CY 1 bad", "BX 1 bad", "AX 2 bad", "AZ 1 good", "AX 1 good"]
}

test "the drawing narrows to the trouble, a symptom or a unit" {
  db = busy_fleet()
  expect lines(db, Choice { focus: :trouble }) == ["CY 1 bad", "BX 1 bad", "AX 2 bad", "AX 1 good"]
  expect lines(db, Choice { focus: :trouble, symptom: :pull }) == ["CY 1 bad"]
  expect lines(db, Choice { focus: :unit("A"), symptom: :pull }) == ["AZ 1 good", "AX 3 good"]
  expect lines(db, Choice { focus: :trouble, symptom: :flicker }).size == 4
}

test "a repair discounts just its own end of a link" {
  var db = busy_fleet()
  mend(edit db, "A", 3)
  mend(edit db, "Y", 9)
  expect lines(db) == ["BX 1 bad", "[A]X 2 bad", "C[Y] 1 bad", "AZ 1 good", "AX 1 good"]
}

test "a found fault dashes its partner's end too, once nothing that's drawn weighs on that" {
  var db = busy_fleet()
  drive(edit db, "BX", 4, [:shake, :pull])
  mend(edit db, "X", 5, [:shake])
  (b, a) = (Focus.unit("B"), Focus.unit("A"))
  expect lines(db, Choice { focus: b }) == ["B[X] 2 bad"]
  expect lines(db, Choice { focus: b, symptom: :shake }) == ["[B][X] 2 bad"]
  expect lines(db, Choice { focus: b, symptom: :pull }) == ["B[X] 1 bad", "[B][X] 1 good"]
  expect lines(db, Choice { focus: a }) == ["[A][X] 2 bad", "AZ 1 good", "AX 1 good"]
}

test "an old trip is drawn only while a finding rests on it" {
  var db = busy_fleet()
  recent = Choice { since: at_hour(6) }
  expect lines(db, recent) == ["CY 1 bad", "BX 1 bad", "AX 2 bad", "AZ 1 good"]
  mend(edit db, "X", 9)
  expect lines(db, recent) == ["CY 1 bad", "AZ 1 good"]
}

test "a retired unit isn't marked as undecided, but its pair is still drawn" {
  var db = busy_fleet()
  retire(edit db, "C")
  pulls = Choice { focus: :trouble, symptom: :pull, since: at_hour(6) }
  expect lines(db, pulls) == ["CY 1 bad"]
  expect draw(db, pulls, max_links).nodes.map(node => node.undecided_for) == [[], [:pull]]
}

test "if there are too many links, the oldest good ones are left out" {
  expect lines(busy_fleet(), limit: 4) == ["CY 1 bad", "BX 1 bad", "AX 2 bad", "AZ 1 good"]
  expect draw(busy_fleet(), Choice {}, 4).left_out == 1
}

test "newer trouble that's been repaired doesn't crowd out a suspect's evidence" {
  var db = busy_fleet()
  drive(edit db, "DW", 7, [:flicker])
  for unit in ["D", "W"] { mend(edit db, unit, 8) }
  expect lines(db, limit: 3) == ["CY 1 bad", "BX 1 bad", "AX 2 bad"]
}

// A is a suspect for a shake, and has gone quiet.
fn quiet_fleet() -> State {
  var db = lettered_fleet()
  drive(edit db, "AX", 1, [:shake])
  drive(edit db, "AY", 2, [:shake])
  for hour in 3..=12 { drive(edit db, "AW", hour) }
  drive(edit db, "DZ", 13)
  db
}

test "if all the trouble is quiet, the board draws the period's trips, and still marks a suspect" {
  db = quiet_fleet()
  choice = Choice { focus: each(Focus.trouble, Focus.fleet), since: at_hour(12) }
  expect lines(db, choice) == ["DZ 1 good", "AW 1 good"]
  expect draw(db, choice, max_links).nodes.map(node => node.suspect_for) == [[], [], [:shake], []]
}

test "a quiet suspect's own screen still draws its old evidence" {
  expect lines(quiet_fleet(), Choice { focus: :unit("A"), since: at_hour(13) })
    == ["AY 1 bad", "AX 1 bad"]
}

test "a quiet suspect's trips are drawn while it's in a pair that isn't quiet" {
  var db = quiet_fleet()
  drive(edit db, "BX", 3, [:shake])
  expect lines(db, Choice { focus: :trouble, since: at_hour(12) })
    == ["BX 1 bad", "AX 1 bad", "AW 1 good"]
}

// ## Against the slow model

test "each line has a pair's trips, and is dashed for a unit that none of them counts for or weighs on" (
  history: History,
  symptom: Symptom?,
) {
  trips = history.trips()
  var expected = Set<Text>()
  for trip in trips {
    is_bad = had(trip.symptoms, symptom)
    alike = trips.filter(it => it.pair() == trip.pair() and had(it.symptoms, symptom) == is_bad)
    ends = [trip.tractor.id, trip.trailer.id].map(unit => {
      drawn_for = Symptom.all.filter(it => symptom is none or symptom == it)
      held = if is_bad {
        drawn_for.flat_map(it => history.showing(unit, it))
      } else {
        history.counting(unit)
      }

      if held.any(it => alike.has(it)) { "{unit}" } else { "[{unit}]" }
    })

    expected.add("{ends.join("")} {trips_among(alike)} {if is_bad { "bad" } else { "good" }}")
  }

  drawn = lines(history.saved(), Choice { symptom })
  expect drawn.size == expected.size and Set.of(drawn) == expected
}

// A title names the repair at one end, and then says that it explains the other.
test "a dashed end is explained unless its own unit was repaired since, and then its partner was" (
  history: History,
  symptom: Symptom?,
) {
  for link in draw(history.saved(), Choice { symptom }, max_links).links {
    alike = history.trips()
      .filter(it => it.pair() == link.pair() and had(it.symptoms, symptom) == link.is_bad)
    for (end, other) in [(link.tractor, link.trailer), (link.trailer, link.tractor)] {
      expect (end.bearing == :repaired_since)
        == alike.all(it => history.is_repaired_since(end.unit.id, it))
      if end.bearing == :explained { expect other.bearing == :repaired_since }
    }
  }
}

fn had(symptoms: [Symptom], chosen: Symptom?) -> Bool {
  if chosen is some(symptom) { symptoms.has(symptom) } else { symptoms.size > 0 }
}

test "a suspect that isn't quiet is drawn with all the partners that accuse it, whatever the period" (
  history: History,
  since: Hour,
) {
  db = history.saved()
  drawn = draw(db, Choice { focus: :trouble, since: at_hour(since) }, max_links)
  named = Survey(db).suspects()
  for node in drawn.nodes {
    expect node.suspect_for.size == named.count(it => it.unit == node.unit)
    expect named.all(it => it.unit != node.unit or node.suspect_for.has(it.symptom))
  }

  for it in named.filter(it => not history.is_quiet(it.unit.id, it.symptom)) {
    expect drawn.nodes.any(node => node.unit == it.unit and node.suspect_for.has(it.symptom))
    for trip in history.showing(it.unit.id, it.symptom) {
      expect drawn.links.any(link => link.is_bad and link.pair() == trip.pair())
    }
  }
}

test "with just enough room, the lines that are drawn are those that fresh findings rest on" (
  history: History,
) {
  db = history.saved()
  (survey, choice) = (Survey(db), Choice { focus: each(Focus.trouble, Focus.fleet) })
  var needed = Set.of(
    survey.toss_ups()
      .filter(pair => not pair.is_quiet)
      .map(pair => pair.tractor.id + pair.trailer.id)
  )
  for it in survey.suspects().filter(it => not it.is_quiet) {
    for trip in history.showing(it.unit.id, it.symptom) { needed.add(trip.pair()) }
  }

  bad_links = draw(db, choice, needed.size).links.filter(link => link.is_bad)
  expect Set.of(bad_links.map(link => link.pair())) == needed
}

// ## Through the page

fn plates(tab: BrowserTab, class: Str) -> Text {
  tab.texts(css(".plate{class} b")).sorted().join("")
}

test "the board draws the units and their trips, and follows its filters"
    with scenarios, test_tabs {
  play(() => {
    depot = open_depot()
    for i, pair in ["AX", "BX"] { depot.drive(pair, hours_ago(9 + i), [:shake]) }
    depot.drive("CY", hours_ago(8), [:pull])
    depot.drive("DZ", hours_ago(7))
    depot.drive("DX", hours_ago(8 * 24))
    tab = depot.dee.open_tab("/")
    expect plates(tab, ".tractor") == "ABCD" and plates(tab, ".trailer") == "XY"
    expect plates(tab, ".suspect") == "X" and plates(tab, ".undecided") == "CY"
    expect tab.count(css(".line")) == 4 and tab.count(css(".line.bad")) == 3

    tab.focus("Trailer X. Suspect: shake")
    expect tab.count(css(".line.faded")) == 1
    tab.type("Period", "Last 7 days")
    expect plates(tab, "") == "ABCXY"
    tab.click("Pull")
    expect plates(tab, "") == "CY"
    tab.click("Whole fleet")
    expect plates(tab, "") == "ABCDXYZ" and tab.count(css(".line.bad")) == 1
  })
}

test "a line joins its two units, and is dashed at the end that was repaired"
    with scenarios, test_tabs {
  play(() => {
    depot = open_depot()
    depot.drive("AX", hours_ago(9), [:shake])
    depot.drive("BX", hours_ago(8))
    depot.mend("A", hours_ago(1))
    tab = depot.dee.open_tab("/")
    expect tab.attribute(css(".plate", text: "A"), "style") == "top: 24px;"
    expect tab.attribute(css(".plate", text: "X"), "style") == "top: 48px;"
    expect tab.attribute(css(".line.bad .discounted"), "d") == "M 0 20 Q 28 20 50 32"
    expect tab.attribute(css(".line.bad path:not(.discounted)"), "d") == "M 100 44 Q 72 44 50 32"
    expect tab.name_of(css(".line.bad"))
      == "Tractor A with Trailer X: 1 bad trip, before the tractor's repair"
  })
}

test "a line's title says that a repair explains it, until the partner is repaired too"
    with scenarios, test_tabs {
  play(() => {
    depot = open_numbered_depot()
    depot.drive("101 5301", day(91), [:shake])
    depot.mend("101", day(92), [:shake])
    tab = depot.dee.open_tab("/")
    start = "Tractor 101 with Trailer 5301: 1 bad trip, before the tractor's repair"
    expect tab.count(css(".line .discounted")) == 2
    expect line_titles(tab) == ["{start}, which explains what went wrong"]

    depot.mend("5301", day(93))
    tab.reload()
    expect tab.count(css(".line .discounted")) == 2
    expect line_titles(tab) == ["{start}, before the trailer's repair"]
  })
}

test "the board draws the latest 150 lines, and says how many it left out"
    with scenarios, test_tabs {
  set_time_limit(3m)
  play(() => {
    var depot = open_numbered_depot()
    numbers = List.filled_by(152, i => "{i + 1}")
    tractor_id = depot.id("101")  // There's about to be a trailer with that number too.
    depot.add(:trailer, numbers)
    for i, number in numbers {
      sent = Report { tractor_id, trailer_id: depot.id(number), set_off: hours_ago(152 - i) }
      _ = depot.dee.send(Server.trips.report(sent))
    }

    tab = depot.dee.open_tab("/")
    expect tab.count(css(".line")) == 150
    expect tab.texts(css(".plate.trailer b")).sorted() == numbers[2..].sorted()
    expect tab.is_visible(
      "There's no room for 2 more lines. Choose a symptom or a shorter period, or open a unit."
    )
  })
}

test "a period with no trips says so" with scenarios, test_tabs {
  play(() => {
    depot = open_numbered_depot()
    depot.drive("101 5301", hours_ago(10 * 24))
    tab = depot.dee.open_tab("/")
    expect line_titles(tab) == ["Tractor 101 with Trailer 5301: 1 good trip"]
    tab.type("Period", "Last 7 days")
    expect tab.count(css(".line")) == 0
    expect tab.is_visible("No trips were reported for this period.")
  })
}

test "a suspect's whole number is on its plate, however narrow the screen"
    with scenarios, test_tabs {
  set_time_limit(3m)
  play(() => {
    number = each("530112", "MSKU12345678")
    var depot = open_depot()
    depot.add(:trailer, [number])
    for hours, tractor in ["A", "B"] {
      depot.drive("{tractor}{number}", hours_ago(hours), Symptom.all)
    }

    tab = depot.dee.open_tab("/")
    for width in [360, 780, 1280] {
      tab.resize(width, 800)
      (plate, words) = (css(".plate.trailer"), css(".plate.trailer span"))
      expect not tab.overflows_horizontally(css(".plate.trailer b"))
      expect tab.bounding_box(words).height <= tab.bounding_box(plate).height <= 48.0  // one row
    }
  })
}
