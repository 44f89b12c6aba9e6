// Starts the server on rows that an older release let in, and that today's rules would refuse.
import calls { Edit }
import test_tabs { css }
import server/members
import server/password_reset
import server/rules
import server/saved_state
import server/scenarios { Checkpoint, TestClient, run_command, start }
import server/store
import ../share/terms { Symptom, Work }
import ./board
import ./helpers/accounts { accepts, id_of, invited, mailed_code, signed_in }
import ./helpers/browsing { fill_in_trip }
import ./helpers/depot { chain_of_shakes, day, hours_ago }
import ./main { scene_settings }
import ./people
import ./records { Trip, Unit }
import ./repairs
import ./state { store_options }
import ./trips { Report }
import ./units { Details }

with scenarios

// A repair as it was saved before it had ticks.
data OldRepair { unit_id: Text, mechanic_id: Text, done_at: Moment, work: Work }

// The same tables as State's, with no rules.
type OldState {
  units: store.Table<Text, Unit> = store.Table(),
  trips: store.Table<Text, Trip> = store.Table(),
  repairs: store.Table<Text, OldRepair> = store.Table(),
}

OldState is store.Tables

OldState is saved_state.Stored {
  keeps_members = true
  keeps_jobs = true

  fn rules(_before: OldState, _after: OldState, edit _tx: saved_state.Tx) {}
}

// A has shaken with both X and Y at 8:00, and 12 is also listed as 012. A unit's id is its number.
fn add_clashes(edit db: OldState) {
  for id in ["A", "B"] { db.units.insert(id, Unit { kind: :tractor, number: id }) }
  for id in ["X", "Y", "12", "012"] { db.units.insert(id, Unit { kind: :trailer, number: id }) }
  for pair in ["AX", "AY"] { add_trip(edit db, pair, hours_ago(25), [:shake]) }
}

// X and Y have both been repaired since they shook.
fn add_repairs(edit db: OldState) {
  for id in ["A", "B", "C"] { db.units.insert(id, Unit { kind: :tractor, number: id }) }
  for id in ["W", "X", "Y"] { db.units.insert(id, Unit { kind: :trailer, number: id }) }
  for i, pair in chain_of_shakes { add_trip(edit db, pair, day(i + 1), [:shake]) }
  add_trip(edit db, "AW", day(5), [])
  for i, unit_id in ["X", "Y"] {
    done_at = day(6 + i)
    db.repairs.insert(unit_id, OldRepair { unit_id, mechanic_id: "mo", done_at, work: "Fixed it" })
  }
}

fn add_trip(edit db: OldState, pair: Str, set_off: Moment, symptoms: List<Symptom>) {
  db.trips.insert(pair, Trip {
    tractor_id: pair[..1],
    trailer_id: pair[1..],
    driver_id: "dee",
    set_off,
    symptoms,
  })
}

fn save_old_rows() {
  rows = Env.get("ROWS") else ""
  database = saved_state.Database<OldState>.new()
  with saved_state.Store = database.open(store_options) {
    database.change(rules.no_caller(), (db, tx) => match rows {
      "repairs" => add_repairs(edit db)
      "invitation" =>
        _ = password_reset.invite(edit tx, "bo@example.com", members.allowed_by_app(), database)
      else => add_clashes(edit db)
    })
  }
}

fn either_build() -> u8 {
  if Env.get("BUILD") != "old" { return main.main() }
  save_old_rows() catch e { panic("the old rows weren't saved") }
  0
}

// The scene is given the manager.
fn play_on_old_rows(scene: fn(TestClient), rows: Str = "clashes") {
  scenarios.run(either_build, autostart: false, settings: scene_settings(), () => {
    expect run_command("BUILD=old ROWS={rows}").exit_code == 0
    start([])
    scene(signed_in("admin"))
  })
}

test "old data opens with the same suspects and units, and takes new reports" with test_tabs {
  play_on_old_rows(manager => {
    tab = manager.open_tab("/")
    expect tab.texts(css(".suspects"))[0]
      == "Shake Tractor A It shook with trailers X and Y, on 2 of 2 trips."
    tab.click("Fleet")
    expect tab.texts(css("tbody tr > :first-child")).sorted() == ["012", "12", "A", "B", "X", "Y"]

    tab.click("Report")
    fill_in_trip(tab, "B", "012", "2027-02-28T09:00")
    tab.click("Send report")
    expect manager.send(Server.board.verdict("012")).trips == 1
  })
}

test "neither of two old trips that clash can be reported again, until the other is taken back" {
  play_on_old_rows(manager => {
    again = Server.trips.report(Report { tractor_id: "A", trailer_id: "X", set_off: hours_ago(25) })
    expect manager.send(again) fails e and e.message.starts_with("Tractor A and Trailer Y are on")
    manager.send(Server.trips.take_back("AY"))
    _ = manager.send(again)
  })
}

test "one of two old spellings can be renumbered, but not to a third" {
  play_on_old_rows(manager => {
    was = Details { number: "012", description: "" }
    respelled = Edit.of(was, Details { ..was, number: "0012" })
    expect manager.send(Server.units.update("012", respelled)) fails e
      and e.message == "Trailer 12 is already listed."
    _ = manager.send(Server.units.update("012", Edit.of(was, Details { ..was, number: "13" })))
  })
}

test "old repairs have no ticks, so they clear no partner" with test_tabs {
  play_on_old_rows(manager => {
    tab = manager.open_tab("/")
    expect tab.texts(css("article")) == [
      "Tractor A It shook with trailers X and Y, on 2 of 3 trips.",
      "Tractor C Shake It shook with Trailer Y on Nov 24, 2026. That trailer has been repaired since.",
      "Tractor B Shake It shook with Trailer X on Nov 22, 2026. That trailer has been repaired since.",
    ]
    expect manager.send(Server.board.verdict("B")).standing == :had_trouble
    expect manager.send(Server.repairs.list(none)).map(it => it.found.size) == [0, 0]
  }, rows: "repairs")
}

test "an old invitation has no sender on record, so it outlasts any manager" {
  play_on_old_rows(first => {
    code = mailed_code("bo", Checkpoint {})
    (pat, _) = invited("pat", :manager)
    pat.send(Server.people.set_disabled(id_of(first, "admin"), true))
    expect accepts(code)
  }, rows: "invitation")
}
