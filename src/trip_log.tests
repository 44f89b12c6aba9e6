import test_tabs { css }
import server/backend { fake_user }
import server/scenarios { TestClient }
import ../share/spellings { Spelling }
import ./helpers/accounts { invited }
import ./helpers/browsing { fill_in_trip, open_tab_in, trip_rows }
import ./helpers/depot {
  all_trips, hours_ago, open_depot, open_depot_with_lookalikes, open_numbered_depot,
}
import ./helpers/rows { drive, lettered_fleet }
import ./main { play }

with scenarios

fn pairs(viewer: TestClient, query: Query) -> Text {
  all_trips(viewer, query).map(trip => "{trip.tractor.number}{trip.trailer.number}").join(" ")
}

test "a trip is logged as it was reported, by the driver's own clock" with test_tabs {
  play(() => {
    depot = open_depot()
    tab = open_tab_in("America/Denver", "dee", "/report")
    expect tab.has_text(css("form"), "this device's time zone, America/Denver")
    fill_in_trip(tab, "B", "Y", "2027-02-28T06:30")
    tab.click("Flickering lights")
    tab.click("Shake")
    tab.type("Note for the mechanics", "Over 60 mph")
    tab.click("Send report")
    tab.click("Trips")
    expect trip_rows(tab)
      == ["Feb 28, 2027, 6:30 AM Tractor B Trailer Y Shake Flickering lights dee “Over 60 mph”"]
    expect "{all_trips(depot.mo)[0].set_off}" == "2027-02-28T13:30:00.000Z"
  })
}

test "a time that happened twice, as the clocks went back, is taken as the first" with test_tabs {
  play(() => {
    depot = open_numbered_depot()
    tab = open_tab_in("America/Chicago", "dee", "/report")
    fill_in_trip(tab, "101", "5301", "2026-11-01T01:30")
    tab.click("Send report")
    expect all_trips(depot.mo).map(trip => "{trip.set_off}") == ["2026-11-01T06:30:00.000Z"]
  })
}

test "the log goes by when trips set off, and can be searched, filtered and paged" {
  play(() => {
    depot = open_depot()
    depot.drive("AX", hours_ago(2), [:shake, :pull])
    depot.drive("BX", hours_ago(900_000), [:pull])
    depot.drive("AY", hours_ago(1))
    expect pairs(depot.mo, Query {}) == "AY AX BX"
    expect pairs(depot.mo, Query { sort: "set_off" }) == "BX AX AY"
    expect pairs(depot.mo, Query { search: "x" }) == "AX BX"
    expect pairs(depot.mo, Query { search: "x a" }) == "AX"
    expect pairs(depot.mo, Query { filter: "outcome:fine,outcome:shake" }) == "AY AX"
    expect pairs(depot.mo, Query { page: 2, page_size: 2 }) == "BX"
  })
}

test "a search or a filter stays within the chosen scope" {
  play(() => {
    depot = open_depot()
    depot.drive("AX", hours_ago(25), [:shake])
    _ = invited("eve").0.send(Server.trips.report(depot.trip("AY", hours_ago(24), [:shake])))
    for query in [Query { filter: "outcome:shake" }, Query { search: "a" }] {
      for (scope, trailer) in [(Scope.mine, "X"), (Scope.of_unit(depot.id("Y")), "Y")] {
        found = depot.dee.send(Server.trip_log.page(scope, query))
        expect found.rows.map(trip => trip.trailer.number) == [trailer] and found.total == 1
      }
    }
  })
}

test "a trip with two symptoms is listed once under either, and not under a third" {
  play(() => {
    depot = open_depot()
    depot.drive("AX", hours_ago(25), [:shake, :pull])
    for filter in ["outcome:pull", "outcome:shake", "outcome:shake,outcome:pull"] {
      expect pairs(depot.dee, Query { filter }) == "AX"
    }

    expect pairs(depot.dee, Query { filter: "outcome:flicker" }) == ""
  })
}

test "the log finds a unit without its dash, or by the name that it shows" {
  play(() => {
    var depot = open_depot()
    depot.add(:trailer, ["R-12"])
    for pair in ["AR-12", "BX"] { depot.drive(pair, hours_ago(1)) }
    expect pairs(depot.mo, Query { search: each("r12", "Trailer R-12") }) == "AR-12"
  })
}

test "the log finds a whole number whatever its leading zeros, but a part only as it's written" {
  play(() => {
    dee = open_depot_with_lookalikes().dee
    for search in ["012", "trailer 012", "a 012"] { expect pairs(dee, Query { search }) == "A12" }
    for search in ["R-012", "R 012", "Trailer R 012"] {
      expect pairs(dee, Query { search }) == "AR-12"
    }

    expect pairs(dee, Query { search: "01" }) == "A5301"
  })
}

test "any spelling of a number finds just that unit's trips" (listed: Spelling, typed: Spelling) {
  var db = lettered_fleet()
  db.units.put("X", Unit { kind: :trailer, number: listed.text() })
  for pair in ["AX", "AY"] { drive(edit db, pair, 1) }
  found = page(fake_user("dee"), db, :everyone, Query { search: typed.text() })
  expect found.rows.map(trip => trip.trailer.id) == ["X"]
}

test "a query that would keep the server busy is refused, but not the longest that's any use" {
  play(() => {
    depot = open_depot()
    depot.drive("AX", hours_ago(1))
    every_outcome = "outcome:fine,outcome:shake,outcome:pull,outcome:flicker"
    longest = "Tractor {"車".repeat(12)} Trailer {"車".repeat(12)}"
    expect pairs(depot.dee, Query { search: longest, filter: every_outcome, sort: "-set_off" })
      == ""

    many = List.filled_by(1000, i => "outcome:{i}")
    for query in [
      Query { search: many.join(" ") },
      Query { filter: many.join(",") },
      Query { sort: many.join(",") },
    ] {
      expect pairs(depot.dee, query) fails e and e.message == "That search is too long."
    }
  })
}

test "a long log says how many trips there are, and shows ten at a time" with test_tabs {
  play(() => {
    depot = open_depot()
    for hours in 1..=11 { depot.drive("AX", hours_ago(hours)) }
    tab = depot.dee.open_tab("/trips")
    expect trip_rows(tab).size == 10 and tab.is_visible("1–10 of 11")
    tab.click("Next page")
    expect trip_rows(tab) == ["Feb 28, 2027, 10:00 PM Tractor A Trailer X Ran fine dee"]
  })
}

test "a driver sees another's trip without its name or note, which the staff see" with test_tabs {
  play(() => {
    depot = open_depot()
    depot.drive("AX", hours_ago(1), [], "Slept in Reno")
    tab = invited("dan").0.open_tab("/trips")
    expect tab.is_visible("No trips have been reported yet.")
    tab.click("Everyone's")
    expect trip_rows(tab) == ["Mar 1, 2027, 8:00 AM Tractor A Trailer X Ran fine Someone else"]
    for viewer in [depot.mo, depot.manager] {
      expect all_trips(viewer).map(trip => "{trip.driver}: {trip.note}") == ["dee: Slept in Reno"]
    }
  })
}

test "a trip is taken back by its driver or a manager, once they've confirmed it" with test_tabs {
  play(() => {
    depot = open_depot()
    depot.drive("AX", hours_ago(1), [:shake], "Wrong trailer")
    tab = each(depot.dee, depot.manager).open_tab("/trips")
    tab.click("Take back Tractor A with Trailer X")
    tab.click("Cancel")
    expect all_trips(depot.mo).size == 1
    tab.click("Take back Tractor A with Trailer X")
    tab.click(css("dialog button", text: "Take back"))
    expect tab.is_visible("No trips have been reported yet.")
  })
}

test "nobody else is offered to take a trip back, or can" {
  play(() => {
    depot = open_depot()
    depot.drive("AX", hours_ago(1))
    for other in [copy depot.mo, invited("dan").0] {
      trip = copy all_trips(other)[0]
      expect not trip.may_take_back
      expect other.send(Server.trips.take_back(trip.id)) fails e
        and e.message == "Only its driver or a manager can take a trip back."
    }
  })
}
