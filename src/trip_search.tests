// Searching trips by their units, their drivers' names and their notes.
import test_tabs { BrowserTab, css }
import extra/data_table { Query }
import server/scenarios { TestClient, becomes_true, kill, start }
import ../share/terms { Note, Symptom }
import ./helpers/accounts { invited }
import ./helpers/browsing { search_in, trip_rows }
import ./helpers/depot { Depot, day, open_empty_depot }
import ./main { play }
import ./people
import ./trip_log { Scope }
import ./trips

with scenarios

// Trip 1 set off on day 1, and so on.
data Yard { depot: Depot, jose: TestClient, jose_id: Text }

fn open_yard() -> Yard {
  var depot = open_empty_depot(dees_name: "Dee Okafor")
  depot.add(:tractor, ["101", "102"])
  depot.add(:trailer, ["5301", "5302", "R-12"])
  (jose, jose_id) = invited("jose", full_name: "José Marín")
  yard = Yard { depot: copy depot, jose, jose_id }
  depot.drive("101 5301", day(1), [:shake], "Worse in the wet, above 55 mph")
  yard.jose_drives("102 5301", day(2), [:shake], "Only when WET and loaded")
  depot.drive("102 R-12", day(3))
  yard.jose_drives("101 5302", day(4), [:pull], "Off-ramp at Reno. 5302 in front, 5301 behind")
  depot.drive("101 R-12", day(5), [], "Wet roads, no trouble")
  yard
}

fn Yard.jose_drives(self, pair: Str, set_off: Moment, symptoms: List<Symptom>, note: Note) {
  _ = @jose.send(Server.trips.report(@depot.trip(pair, set_off, symptoms, note)))
}

// The numbers of the trips on a page, and the total.
fn page_of(viewer: TestClient, query: Query, scope: Scope = :everyone) -> (List<Int>, Int) {
  page = viewer.send(Server.trip_log.page(scope, query))
  numbers = page.rows.map(trip => (trip.set_off - day(0)).ms() / 24h.ms())
  (numbers, page.total)
}

fn trips_found(viewer: TestClient, search: Str, scope: Scope = :everyone) -> List<Int> {
  (numbers, total) = page_of(viewer, Query { search }, scope)
  expect total == numbers.size
  numbers
}

fn notes_shown(tab: BrowserTab) -> List<Text> { tab.texts(css(".trips tbody small")) }

test "a mechanic or a manager finds a word in anyone's note, and can filter those trips" {
  play(() => {
    depot = open_yard().depot
    for viewer in [depot.mo, depot.manager] {
      expect trips_found(viewer, "wet") == [5, 2, 1]
      expect page_of(viewer, Query { search: "wet", filter: "outcome:shake" }) == ([2, 1], 2)
      expect page_of(viewer, Query { search: "wet", sort: "set_off" }) == ([1, 2, 5], 3)
    }
  })
}

test "any part of a name finds its trips, even once that account is disabled" {
  play(() => {
    Yard { depot, jose_id, .. } = open_yard()
    for is_disabled in [false, true] {
      if is_disabled {
        depot.manager.send(Server.people.set_disabled(jose_id, true))
      }

      for search in ["jose", "MARÍN", "Jose\u{301}"] {
        expect trips_found(depot.mo, search) == [4, 2]
      }

      expect trips_found(depot.mo, "okaf") == [5, 3, 1]
    }
  })
}

test "each word has to be somewhere, in any place and any order" {
  play(() => {
    mo = open_yard().depot.mo
    expect trips_found(mo, "dee wet") == [5, 1]
    expect trips_found(mo, "wet 102") == [2] and trips_found(mo, "loaded 5301 jose wet") == [2]
    expect trips_found(mo, "dee loaded").is_empty()
    expect trips_found(mo, "r012 wet") == [5]

    // A word can't run from the name into the note.
    expect trips_found(mo, "okaforworse").is_empty()
  })
}

test "dashes and leading zeros make a difference in a note, but not in a unit's number" {
  play(() => {
    mo = open_yard().depot.mo
    expect trips_found(mo, "5301") == [4, 2, 1] and trips_found(mo, "05301") == [2, 1]
    expect trips_found(mo, "5302") == [4]
    expect trips_found(mo, "R 012") == [5, 3]
    expect trips_found(mo, "off-ramp") == [4] and trips_found(mo, "offramp").is_empty()
  })
}

test "a unit's screen searches the notes of its own trips" with test_tabs {
  play(() => {
    depot = open_yard().depot
    tab = depot.mo.open_tab("/fleet/{depot.id("5301")}")
    search_in(tab, :trips, "wet")
    expect notes_shown(tab) == ["“Only when WET and loaded”", "“Worse in the wet, above 55 mph”"]
    search_in(tab, :trips, "reno")
    expect notes_shown(tab).is_empty()
  })
}

test "a driver searches their own notes, and an open search follows a take-back" with test_tabs {
  play(() => {
    depot = open_yard().depot
    (hers, his) = (depot.dee.open_tab("/trips"), depot.mo.open_tab("/trips"))
    search_in(hers, :trips, "wet")
    expect notes_shown(hers) == ["“Wet roads, no trouble”", "“Worse in the wet, above 55 mph”"]
    search_in(hers, :trips, "55 mph")
    expect notes_shown(hers) == ["“Worse in the wet, above 55 mph”"]

    search_in(his, :trips, "wet")
    expect trip_rows(his).size == 3
    hers.click("Take back Tractor 101 with Trailer 5301")
    hers.click(css("dialog button", text: "Take back"))
    expect becomes_true(10s, () => trip_rows(his).size == 2)
    expect notes_shown(his) == ["“Wet roads, no trouble”", "“Only when WET and loaded”"]
  })
}

test "what's found comes in pages, also after a restart" with test_tabs {
  play(() => {
    yard = open_yard()
    for number in 6..=25 { yard.jose_drives("102 5302", day(number), [], "Wet again") }

    for is_restarted in [false, true] {
      if is_restarted {
        kill()
        start([])
      }

      pages = [1, 2, 3].map(page => {
        page_of(yard.depot.mo, Query { search: "wet", page, page_size: 10 })
      })

      expect pages[0] == (List.filled_by(10, i => 25 - i), 23)
      expect pages[1] == (List.filled_by(10, i => 15 - i), 23)
      expect pages[2] == ([5, 2, 1], 23)
    }

    tab = yard.depot.mo.open_tab("/trips")
    search_in(tab, :trips, "wet")
    for _ in 0..2 { tab.click("Next page") }
    expect tab.is_visible("21–23 of 23") and trip_rows(tab).size == 3
  })
}

test "a driver finds someone else's trip only by its units" {
  play(() => {
    depot = open_yard().depot
    expect trips_found(depot.dee, "wet") == [5, 1] and trips_found(depot.dee, "okaf") == [5, 3, 1]
    expect trips_found(depot.dee, "5301") == [2, 1] and trips_found(depot.dee, "102") == [3, 2]
    for search in ["jose", "reno", "102 wet", "5302 marin", "someone else"] {
      expect trips_found(depot.dee, search).is_empty()
    }

    on_its_screen = Scope.of_unit(depot.id("5301"))
    expect trips_found(depot.dee, "wet", on_its_screen) == [1]
    expect trips_found(depot.dee, "jose", on_its_screen).is_empty()
  })
}

test "a mechanic who is made a driver can no longer search others' names and notes" {
  play(() => {
    (depot, (max, max_id)) = (open_yard().depot, invited("max", :mechanic))
    expect trips_found(max, "jose wet") == [2]
    depot.manager.send(Server.people.set_role(max_id, :driver))
    expect trips_found(max, "jose").is_empty() and trips_found(max, "wet").is_empty()
  })
}

test "the line under the heading says what each person can search" with test_tabs {
  play(() => {
    depot = open_yard().depot
    (viewer, searched) = each(
      (depot.mo, "a driver's name or a note"),
      (depot.dee, "or by the name or note on your own trips"),
    )

    correcting = "To correct a report, take it back and send it again."
    expect viewer.open_tab("/trips").texts(css("hgroup p"))
      == ["Search by a unit's number, {searched}. {correcting}"]
  })
}
