// Every tractor and trailer.
import icons { Icon }
import locale
import extra/data_table { Column, DataTable, FilterOption }
import ../../share/terms { Kind, Standing }
import ../../src/account
import ../../src/units { ListedUnit }
import ./labels { StandingBadge }
import ./layout { Shell }
import ./unit_forms { AddUnits }

view FleetScreen() at "/fleet" in Shell {
  live me = await Server.account.me()
  live fleet = await Server.units.list()
  live table =
    data_table.table(@fleet, unit => unit.id, columns(), default_sort: "standing,kind,number")
  var is_adding = false

  <title>"Fleet"</title>
  <header>
    <hgroup>
      <h1>"Fleet"</h1>
      <p>"The tractors and trailers that drivers can report on."</p>
    </hgroup>
    if @me.may.has(:change_units) {
      <button class="primary" on.click={@is_adding = true}>
        <Icon name={icons.plus}/>"Add units"
      </button>
    }
  </header>
  <DataTable
    table={@table}
    label="Units"
    empty="No units yet. A mechanic or a manager can add them."
    cell={UnitCell}
  />
  if @is_adding { <AddUnits on.close={@is_adding = false}/> }
}

fn columns() -> List<Column> {
  kinds = Kind.all.map(kind => FilterOption { value: kind.name, label: kind.title })
  standings = Standing.all.map(it => FilterOption { value: it.name, label: it.title })
  [
    data_table.column("number", "Number"),
    data_table.column("kind", "Kind", options: kinds),
    data_table.column("description", "Description", cell_class: "wrap"),
    data_table.column("standing", "Standing", options: standings, cell_class: "card-top"),
    data_table.column("trips", "Trips that count", searchable: false),
    data_table.column("bad_trips", "Bad trips", searchable: false),
    data_table.column("repaired_at", "Last repair", searchable: false),
  ]
}

view UnitCell(unit: ListedUnit, field: Text) {
  match field {
    "number" => <a class="row-link unit-link" href="/fleet/{unit.id}">{unit.number}</a>
    "kind" => "{unit.kind.title}"
    "description" => "{unit.description}"
    "standing" => <StandingBadge standing={unit.standing}/>
    "trips" => "{unit.trips}"
    "bad_trips" => "{unit.bad_trips}"
    else => if unit.repaired_at is some(time) { {locale.moment_date(time)} }
  }
}
