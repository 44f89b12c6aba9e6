// Searching a table of repairs by what its rows show.
import test_tabs { BrowserTab, css, open_blank_tab }
import time
import server/scenarios
import ../share/terms { Work }
import ./helpers/browsing { sign_in_by_form }
import ./helpers/depot { Depot, open_depot }
import ./main { play }
import ./repairs

with scenarios

fn Depot.record(self, number: Str, work: Work, finished: Str) {
  @mo.send(Server.repairs.record(@id(number), work, time.parse(finished) else never))
}

// The times are 8:15 PM and 10:40 AM in Chicago.
fn open_brake_depot() -> Depot {
  var depot = open_depot()
  depot.add(:tractor, ["101"])
  depot.add(:trailer, ["5301"])
  depot.record("101", "Replaced brake pads", "2026-11-04T20:15:00-06:00")
  depot.record("5301", "New brake hose", "2026-12-09T10:40:00-06:00")
  depot
}

fn open_repairs_in(zone: Str) -> BrowserTab {
  tab = open_blank_tab()
  tab.set_time_zone(zone)
  tab.visit("/repairs")
  sign_in_by_form(tab, "dee", "a-password")
  tab
}

// The units of the repairs that the table shows for this search, newest first.
fn found(tab: BrowserTab, search: Str) -> List<Text> {
  tab.type(css(":has(> .repairs) input[type=search]"), search)
  scenarios.wait(1s)
  tab.texts(css(".repairs tbody .unit-link"))
}

test "a repair is found by its unit's kind, beside other words or alone" with test_tabs {
  play(() => {
    depot = open_brake_depot()
    tab = open_repairs_in("America/Chicago")
    for search in ["Tractor 101 brake", "brake tractor 0101", "tractor"] {
      expect found(tab, search) == ["Tractor 101"]
    }

    expect found(tab, "Trailer 5301 hose") == ["Trailer 5301"]
    expect found(tab, "brake") == ["Trailer 5301", "Tractor 101"]
    expect found(tab, "Trailer 101 brake").is_empty()

    tab.visit("/fleet/{depot.id("101")}")
    expect found(tab, "Tractor 101 brake") == ["Tractor 101"]
    expect found(tab, "Trailer 101 brake").is_empty()
  })
}

// `rows` has the last digit of each unit whose repair the word is in, worked out by hand.
table Term | text: Str | rows: Str {
  tractor  | "Tractor" | "12"
  trailer  | "trailer" | "23"
  rail     | "rail"    | "2"
  trac     | "trac"    | "1"
  brake    | "BRAKE"   | "13"
  mechanic | "mo"      | "123"
  padded   | "0071"    | "1"
  zeros    | "007"     | ""
  dashed   | "r7-3"    | "3"
}

test "a search finds just the repairs that have each of its words" with test_tabs {
  set_time_limit(3m)
  play(() => {
    var depot = open_depot()
    depot.add(:tractor, ["71", "72"])
    depot.add(:trailer, ["R73"])
    depot.record("R73", "New brake hose", "2026-12-02T12:00:00Z")
    depot.record("71", "Brake traction light", "2026-12-04T12:00:00Z")
    depot.record("72", "Trailer hitch rail", "2026-12-03T12:00:00Z")
    tab = depot.dee.open_tab("/repairs")
    for i, first in Term.all {
      for second in Term.all[i..] {
        expected =
          ["1", "2", "3"].filter(it => first.rows.contains(it) and second.rows.contains(it))
        search = "{first.text} {second.text}"
        expect found(tab, search).map(name => name[name.size - 1..]) == expected
      }
    }
  })
}

test "a repair is found by its time, as that device shows it" with test_tabs {
  play(() => {
    depot = open_brake_depot()
    (zone, shown, other) =
      each(("America/Chicago", "8:15", "7:15"), ("America/Denver", "7:15", "8:15"))
    tab = open_repairs_in(zone)
    expect found(tab, shown) == ["Tractor 101"]
    expect found(tab, "10:40 am") == if zone == "America/Chicago" { ["Trailer 5301"] } else { [] }
    for address in ["/repairs", "/fleet/{depot.id("101")}"] {
      tab.visit(address)
      for search in [shown, "Nov 4, 2026, {shown} PM", "101 {shown}", "tractor 0101 {shown}"] {
        expect found(tab, search) == ["Tractor 101"]
      }

      // Some browsers put a narrow space there, which is copied with the text.
      expect found(tab, "{shown}\u{202f}PM") == ["Tractor 101"]
      expect found(tab, other).is_empty() and found(tab, "{shown} AM").is_empty()
    }
  })
}

// The words are read from the page, so this covers whatever those columns come to show.
test "a repair is found by all that its row shows, and by each word of it, in any time zone"
    with test_tabs {
  set_time_limit(3m)
  play(() => {
    _ = open_brake_depot()
    tab = open_repairs_in(each("UTC", "America/St_Johns", "Pacific/Kiritimati"))
    (units_shown, rows) = (found(tab, ""), tab.texts(css(".repairs tbody tr")))
    expect rows.size == 2
    for i, row in rows {
      expect found(tab, row) == [units_shown[i]]
      for word in row.words() { expect found(tab, word).has(units_shown[i]) }
    }
  })
}
