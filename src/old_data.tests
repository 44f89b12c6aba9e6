// Starts the server on rows that an older release let in, and that today's rules would refuse.
import calls { Edit }
import system
import test_tabs { css }
import server/rules
import server/saved_state
import server/scenarios { TestClient, run_command, start }
import server/store
import ./account { signed_in }
import ./board
import ./depot { hours_ago }
import ./main
import ./records { Trip, Unit }
import ./trips { Report, fill_in_trip }
import ./units { Details }

with scenarios

// The same tables as State's, with no rules.
type OldState {
  units: store.Table<Text, Unit> = store.Table(),
  trips: store.Table<Text, Trip> = store.Table(),
}

OldState is store.Tables

OldState is saved_state.Stored {
  fn rules(_before: OldState, _after: OldState, edit _tx: saved_state.Tx) {}
}

// A has shaken with both X and Y at 8:00, and 12 is also listed as 012. A unit's id is its number.
fn save_old_rows() {
  database = saved_state.Database<OldState>.new()
  with saved_state.Store = database.open() {
    database.change(rules.no_caller(), (db, _) => {
      for id in ["A", "B"] { db.units.insert(id, Unit { kind: :tractor, number: id }) }
      for id in ["X", "Y", "12", "012"] { db.units.insert(id, Unit { kind: :trailer, number: id }) }
      for id in ["X", "Y"] {
        db.trips.insert("A{id}", Trip {
          tractor_id: "A",
          trailer_id: id,
          driver_id: "dee",
          set_off: hours_ago(25),
          symptoms: [:shake],
        })
      }
    })
  }
}

fn either_build() -> u8 {
  if Env.get("BUILD") != "old" { return main.main() }
  save_old_rows() catch e { panic("the old rows weren't saved") }
  0
}

// The scene is given the manager.
fn play_on_old_rows(scene: fn(TestClient)) {
  settings: [Str] = ["ADMIN_EMAIL=admin@example.com", "ADMIN_PASSWORD=a-password"]
  scenarios.run(either_build, autostart: false, settings: settings, () => {
    expect run_command("BUILD=old").exit_code == 0
    start([])
    scene(signed_in("admin"))
  })
}

test "old data opens with the same suspects and units, and takes new reports" with test_tabs {
  play_on_old_rows(manager => {
    tab = manager.open_tab("/")
    expect tab.texts(css(".suspects"))[0]
      == "Shake Tractor A It shook with trailers X and Y, on 2 of 2 trips."
    tab.click("Fleet")
    expect tab.texts(css("tbody tr > :first-child")).sorted() == ["012", "12", "A", "B", "X", "Y"]

    tab.click("Report")
    fill_in_trip(tab, "B", "012", "2027-02-28T09:00")
    tab.click("Send report")
    expect manager.send(Server.board.verdict("012")).trips == 1
  })
}

test "neither of two old trips that clash can be reported again, until the other is taken back" {
  play_on_old_rows(manager => {
    again = Server.trips.report(Report { tractor_id: "A", trailer_id: "X", set_off: hours_ago(25) })
    expect manager.send(again) fails e and e.message.starts_with("Tractor A and Trailer Y are on")
    manager.send(Server.trips.take_back("AY"))
    _ = manager.send(again)
  })
}

test "one of two old spellings can be renumbered, but not to a third" {
  play_on_old_rows(manager => {
    was = Details { number: "012", description: "" }
    respelled = Edit.of(was, Details { ..was, number: "0012" })
    expect manager.send(Server.units.update("012", respelled)) fails e
      and e.message == "Trailer 12 is already listed."
    _ = manager.send(Server.units.update("012", Edit.of(was, Details { ..was, number: "13" })))
  })
}
