// Two drivers' reports of one trip.
import test_tabs { BrowserTab, css }
import extra/data_table { Query }
import server/backend { fake_user }
import server/scenarios { TestClient }
import ../share/terms { Symptom }
import ./board
import ./findings { Survey }
import ./helpers/accounts { invited }
import ./helpers/browsing { line_titles }
import ./helpers/depot { Depot, day, open_depot, open_numbered_depot }
import ./main { play }
import ./model { History }
import ./pairings
import ./records { Trip }
import ./swaps
import ./trip_log
import ./trips
import ./units

with scenarios

// Has Dee and Eve both report the trip, and returns the id of Eve's report.
fn drive_both(
  depot: Depot,
  eve: TestClient,
  pair: Str,
  set_off: Moment,
  symptoms: List<Symptom> = [],
) -> Text {
  depot.drive(pair, set_off, symptoms)
  eve.send(Server.trips.report(depot.trip(pair, set_off, symptoms))).id
}

// The titles of the lines in the drawing of the whole fleet.
fn lines(tab: BrowserTab) -> List<Text> {
  tab.visit("/")
  tab.type("Period", "All time")
  tab.click("Whole fleet")
  line_titles(tab)
}

fn fleet_rows(tab: BrowserTab) -> List<Text> {
  tab.visit("/fleet")
  tab.texts(css("tbody tr"))
}

test "a trip that two drivers report counts once, everywhere but in a table of trips"
    with test_tabs {
  play(() => {
    (depot, (eve, _)) = (open_depot(), invited("eve"))
    for number in 1..=2 { _ = drive_both(depot, eve, "BY", day(number)) }
    for number in 1..=3 { depot.drive("CZ", day(number)) }
    pull_id = drive_both(depot, eve, "AX", day(4), [:pull])
    is_taken_back = each(false, true)
    if is_taken_back { eve.send(Server.trips.take_back(pull_id)) }

    tab = depot.mo.open_tab("/")
    expect tab.texts(css(".toss-up > p")) == ["One bad trip together, on Nov 24, 2026."]
    expect tab.texts(css(".swap p")) == [
      "Send Tractor A out with Trailer Z Trailer Z has had 3 good trips and no trouble.",
      "Send Trailer X out with Tractor C Tractor C has had 3 good trips and no trouble.",
    ]
    expect lines(tab) == [
      "Tractor A with Trailer X: 1 bad trip",
      "Tractor B with Trailer Y: 2 good trips",
      "Tractor C with Trailer Z: 3 good trips",
    ]

    rows = fleet_rows(tab)
    expect rows.has("Y Trailer Dry van Trouble-free 2 0")
    expect rows.has("A Tractor Sleeper Undecided 1 1")
    tab.visit("/fleet/{depot.id("A")}")
    expect tab.texts(css(".stats div"))[1] == "Sideways pull 1 partner On 1 of 1 trip"

    log = depot.dee.send(Server.trip_log.page(:everyone, Query {}))
    expect log.total == (if is_taken_back { 8 } else { 9 }) and log.rows.size == log.total
  })
}

test "a trip has a symptom if either driver says so, and one a minute later is another"
    with test_tabs {
  play(() => {
    (depot, (eve, _)) = (open_depot(), invited("eve"))
    depot.drive("AX", day(1), [:shake])
    _ = eve.send(Server.trips.report(depot.trip("AX", day(1))))
    _ = drive_both(depot, eve, "AY", day(2), [:shake])
    tab = depot.dee.open_tab("/")
    expect tab.texts(css(".suspects p"))[0] == "It shook with trailers X and Y, on 2 of 2 trips."
    expect fleet_rows(tab).has("X Trailer Dry van Had trouble 1 1")
    expect lines(tab) == [
      "Tractor A with Trailer X: 1 bad trip",
      "Tractor A with Trailer X: 1 good trip",
      "Tractor A with Trailer Y: 1 bad trip",
    ]

    later = depot.trip("AY", day(2) + 1m)
    _ = eve.send(Server.trips.report(later))
    tab.reload()
    expect tab.texts(css(".suspects p"))[0] == "It shook with trailers X and Y, on 2 of 3 trips."
  })
}

test "once a shake is explained, a co-driver's good report of that trip still counts"
    with test_tabs {
  play(() => {
    (depot, (eve, _)) = (open_numbered_depot(), invited("eve"))
    depot.drive("101 5301", day(91), [:shake])
    _ = eve.send(Server.trips.report(depot.trip("101 5301", day(91))))
    depot.mend("5301", day(92), [:shake])
    tab = depot.mo.open_tab("/")
    expect tab.count(css("article")) == 0
    expect line_titles(tab) == [
      "Tractor 101 with Trailer 5301: 1 bad trip, before the trailer's repair, which explains what went wrong",
      "Tractor 101 with Trailer 5301: 1 good trip, before the trailer's repair",
    ]

    rows = fleet_rows(tab)
    expect rows.has("101 Tractor Trouble-free 1 0")
    expect rows.has("5301 Trailer Untested 0 0 Feb 20, 2027")
  })
}

// This compares whole answers, so it covers any figure that's added to them later.
test "a co-driver who repeats reports changes no finding, figure or line" (history: History) {
  alone = history.saved()
  var together = copy alone
  for (id, trip) in alone.trips.all().to_list() {
    together.trips.insert("{id} again", Trip { ..trip, driver_id: "eve" })
  }

  dee = fake_user("dee")
  expect board.current(dee, together) == board.current(dee, alone)
  expect swaps.plan(Survey(together)) == swaps.plan(Survey(alone))
  expect units.list(dee, together) == units.list(dee, alone)
  expect pairings.drawing(dee, together, day(1), :fleet, none, :ever)
    == pairings.drawing(dee, alone, day(1), :fleet, none, :ever)
  for id in alone.units.all().keys() {
    expect board.verdict(dee, together, id) == board.verdict(dee, alone, id)
  }
}
