// Searching a table of repairs by what its rows show.
import test_tabs { css }
import time
import server/scenarios
import ../share/terms { Work }
import ./helpers/browsing { open_tab_in, search_in, trip_rows, units_found }
import ./helpers/depot { Depot, day, open_depot, open_numbered_depot }
import ./main { play }
import ./repairs

with scenarios

fn Depot.record(self, number: Str, work: Work, finished: Str) {
  @mo.send(Server.repairs.record(@id(number), work, time.parse(finished) else never))
}

// The times are 8:15 PM and 10:40 AM in Chicago.
fn open_brake_depot() -> Depot {
  var depot = open_depot()
  depot.add(:tractor, ["101"])
  depot.add(:trailer, ["5301"])
  depot.record("101", "Replaced brake pads", "2026-11-04T20:15:00-06:00")
  depot.record("5301", "New brake hose", "2026-12-09T10:40:00-06:00")
  depot
}

test "a repair is found by its unit's kind, beside other words or alone" with test_tabs {
  play(() => {
    depot = open_brake_depot()
    tab = open_tab_in("America/Chicago", "dee", "/repairs")
    for search in ["Tractor 101 brake", "brake tractor 0101", "tractor"] {
      expect units_found(tab, :repairs, search) == ["Tractor 101"]
    }

    expect units_found(tab, :repairs, "Trailer 5301 hose") == ["Trailer 5301"]
    expect units_found(tab, :repairs, "brake") == ["Trailer 5301", "Tractor 101"]
    expect units_found(tab, :repairs, "Trailer 101 brake").is_empty()

    tab.visit("/fleet/{depot.id("101")}")
    expect units_found(tab, :repairs, "Tractor 101 brake") == ["Tractor 101"]
    expect units_found(tab, :repairs, "Trailer 101 brake").is_empty()
  })
}

test "ticks aren't searched, and a dash finds just the repairs that show one, but every trip"
    with test_tabs {
  play(() => {
    depot = open_numbered_depot()
    depot.mo.send(Server.repairs.record(depot.id("101"), "Replaced brake pads", none, [:shake]))
    depot.mo.send(Server.repairs.record(depot.id("5301"), "Cured a shake", none))
    depot.mo.send(Server.repairs.record(depot.id("R-12"), "New hose", none))
    for pair in ["101 5301", "102 R-12"] { depot.drive(pair, day(91)) }
    tab = depot.dee.open_tab("/repairs")
    expect units_found(tab, :repairs, "shake") == ["Trailer 5301"]
    expect units_found(tab, :repairs, "-") == ["Trailer R-12"]

    tab.click("Trips")
    search_in(tab, :trips, "-")
    expect trip_rows(tab).size == 2
  })
}

test "a number can match a repair's date, so it may find other units' repairs" with test_tabs {
  play(() => {
    depot = open_numbered_depot()
    for number in ["101", "5301"] { depot.mend(number, day(91)) }
    expect units_found(depot.dee.open_tab("/repairs"), :repairs, "Tractor 202") == ["Tractor 101"]
  })
}

// `rows` has the last digit of each unit whose repair the word is in, worked out by hand.
table Term | text: Str | rows: Str {
  tractor  | "Tractor" | "12"
  trailer  | "trailer" | "23"
  rail     | "rail"    | "2"
  trac     | "trac"    | "1"
  brake    | "BRAKE"   | "13"
  mechanic | "mo"      | "123"
  padded   | "0071"    | "1"
  zeros    | "007"     | ""
  dashed   | "r7-3"    | "3"
}

test "a search finds just the repairs that have each of its words" with test_tabs {
  set_time_limit(3m)
  play(() => {
    var depot = open_depot()
    depot.add(:tractor, ["71", "72"])
    depot.add(:trailer, ["R73"])
    depot.record("R73", "New brake hose", "2026-12-02T12:00:00Z")
    depot.record("71", "Brake traction light", "2026-12-04T12:00:00Z")
    depot.record("72", "Trailer hitch rail", "2026-12-03T12:00:00Z")
    tab = depot.dee.open_tab("/repairs")
    for i, first in Term.all {
      for second in Term.all[i..] {
        expected =
          ["1", "2", "3"].filter(it => first.rows.contains(it) and second.rows.contains(it))
        search = "{first.text} {second.text}"
        expect units_found(tab, :repairs, search).map(name => name[name.size - 1..]) == expected
      }
    }
  })
}

test "a repair is found by its time, as that device shows it" with test_tabs {
  play(() => {
    depot = open_brake_depot()
    (zone, shown, other) =
      each(("America/Chicago", "8:15", "7:15"), ("America/Denver", "7:15", "8:15"))
    tab = open_tab_in(zone, "dee", "/repairs")
    expect units_found(tab, :repairs, shown) == ["Tractor 101"]
    expect units_found(tab, :repairs, "10:40 am")
      == if zone == "America/Chicago" { ["Trailer 5301"] } else { [] }
    for address in ["/repairs", "/fleet/{depot.id("101")}"] {
      tab.visit(address)
      for search in [shown, "Nov 4, 2026, {shown} PM", "101 {shown}", "tractor 0101 {shown}"] {
        expect units_found(tab, :repairs, search) == ["Tractor 101"]
      }

      // Some browsers put a narrow space there, which is copied with the text.
      expect units_found(tab, :repairs, "{shown}\u{202f}PM") == ["Tractor 101"]
      expect units_found(tab, :repairs, other).is_empty()
        and units_found(tab, :repairs, "{shown} AM").is_empty()
    }
  })
}

// The words are read from the page, so this covers whatever those columns come to show.
test "a repair is found by all that its row shows, and by each word of it, in any time zone"
    with test_tabs {
  set_time_limit(3m)
  play(() => {
    _ = open_brake_depot()
    tab = open_tab_in(each("UTC", "America/St_Johns", "Pacific/Kiritimati"), "dee", "/repairs")
    (units_shown, rows) = (units_found(tab, :repairs, ""), tab.texts(css(".repairs tbody tr")))
    expect rows.size == 2
    for i, row in rows {
      expect units_found(tab, :repairs, row) == [units_shown[i]]
      for word in row.words() { expect units_found(tab, :repairs, word).has(units_shown[i]) }
    }
  })
}
