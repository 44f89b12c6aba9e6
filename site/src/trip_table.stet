// A table of trips, which the server sends a page at a time.
import icons { Icon }
import locale
import extra/data_table { Column, FilterOption, Query }
import widgets/dialog
import ../../share/terms { Symptom }
import ../../src/trip_log { LoggedTrip, Scope }
import ../../src/trips
import ./labels { SymptomBadge, UnitLink }

pub view TripTable(scope: Scope, empty: Str) {
  var query = Query { page_size: 10 }
  live found = Server.trip_log.page(scope, @query)
  live table = data_table.table(
    @found?.rows,
    trip => trip.id,
    columns(),
    @query,
    default_sort: "-set_off",
    server_total: @found?.total else 0,
    on.query: @query = value,
  )

  <data_table.DataTable table={@table} label="Trips" empty={empty} class="trips" cell={TripCell}/>
}

fn columns() -> List<Column> {
  var outcomes: List<FilterOption> = [FilterOption { value: "fine", label: "Ran fine" }]
  outcomes += Symptom.all.map(symptom => FilterOption { value: symptom.name, label: symptom.title })
  [
    data_table.column("set_off", "Set off"),
    data_table.column("tractor", "Tractor", sortable: false),
    data_table.column("trailer", "Trailer", sortable: false),
    data_table.column(
      "outcome",
      "How it went",
      sortable: false,
      options: outcomes,
      cell_class: "wrap",
    ),
    data_table.column("driver", "Driver", sortable: false, cell_class: "wrap"),
    data_table.actions_column("Take back"),
  ]
}

view TripCell(trip: LoggedTrip, field: Text) {
  match field {
    "set_off" => "{locale.date_time(trip.set_off)}"
    "tractor" => <UnitLink unit={trip.tractor}/>
    "trailer" => <UnitLink unit={trip.trailer}/>
    "outcome" => <Outcome trip={trip}/>
    "driver" => <div>
      if trip.driver.is_empty() { <span class="muted">"Someone else"</span> } else { {trip.driver} }
      if not trip.note.is_empty() { <small class="aside">"“{trip.note}”"</small> }
    </div>
    else => if trip.may_take_back { <TakeBack trip={trip}/> }
  }
}

view Outcome(trip: LoggedTrip) {
  <div>
    <div class="badges">
      if trip.symptoms.is_empty() { <span class="badge success">"Ran fine"</span> }
      for symptom in trip.symptoms { <SymptomBadge symptom={symptom}/> }
    </div>
    for unit in trip.discounted_for {
      <small class="aside">"Discounted for {unit.name()}, repaired since"</small>
    }
    for it in trip.explained key (it.unit.id, it.symptom) {
      <small class="aside">{it.sentence()}</small>
    }
  </div>
}

// A trip is never edited, so its id is enough to say what was seen.
view TakeBack(trip: LoggedTrip) {
  live pair = "{trip.tractor.name()} with {trip.trailer.name()}"

  <button
    class="ghost icon small"
    aria-label="Take back {@pair}"
    title="Take back"
    on.click={
      detail = "{@pair}, on {locale.date_time(trip.set_off)}, will no longer count for either unit."
      if await dialog.confirm(
        "Take back this report?",
        detail: detail,
        accept: "Take back",
        is_destructive: true,
      ) {
        await Server.trips.take_back(trip.id)
      }
    }
  >
    <Icon name={icons.undo_2}/>
  </button>
}
