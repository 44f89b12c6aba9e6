// Every tractor and trailer.
import icons { Icon }
import locale
import extra/data_table { Column, DataTable, FilterOption, Query }
import ../../share/terms { Kind, Standing, UnitTag }
import ../../src/account
import ../../src/units { ListedUnit }
import ./labels { StandingBadge }
import ./layout { Shell }
import ./table_search { Found }
import ./unit_forms { AddUnits }

view FleetScreen() at "/fleet" in Shell {
  live me = await Server.account.me()
  live fleet = await Server.units.list()
  var query = Query {}
  live search = @query.search
  live searchable = table_search.searchable(
    @fleet,
    unit_of: it => UnitTag { id: it.id, kind: it.kind, number: it.number },
    text_of: it => "{it.kind.title} {it.description} {it.standing.title}",
  )

  live rows = @searchable.rows_found(@search)
  live table = data_table.table(
    @rows,
    it => it.row.id,
    table_search.columns(columns(), number_field: "row.number"),
    @query,
    default_sort: "row.standing,row.kind,row.number",
    on.query: @query = value,
  )
  var is_adding = false

  <title>"Fleet"</title>
  <header>
    <hgroup>
      <h1>"Fleet"</h1>
      <p>"The tractors and trailers that drivers can report on."</p>
    </hgroup>
    if @me.may.has(:change_units) {
      <button class="primary" on.click={@is_adding = true}>
        <Icon name={icons.plus}/>"Add units"
      </button>
    }
  </header>
  <DataTable
    table={@table}
    label="Units"
    empty="No units yet. A mechanic or a manager can add them."
    cell={UnitCell}
  />
  if @is_adding { <AddUnits on.close={@is_adding = false}/> }
}

fn columns() -> List<Column> {
  kinds = Kind.all.map(kind => FilterOption { value: kind.name, label: kind.title })
  standings = Standing.all.map(it => FilterOption { value: it.name, label: it.title })
  [
    data_table.column("row.number", "Number"),
    data_table.column("row.kind", "Kind", options: kinds),
    data_table.column("row.description", "Description", cell_class: "wrap"),
    data_table.column("row.standing", "Standing", options: standings, cell_class: "card-top"),
    data_table.column("row.trips", "Trips that count"),
    data_table.column("row.bad_trips", "Bad trips"),
    data_table.column("row.repaired_at", "Last repair"),
  ]
}

view UnitCell(found: Found<ListedUnit>, field: Text) {
  unit = found.row

  match field {
    "row.number" => <a class="row-link unit-link" href="/fleet/{unit.id}">{unit.number}</a>
    "row.kind" => "{unit.kind.title}"
    "row.description" => "{unit.description}"
    "row.standing" => <StandingBadge standing={unit.standing}/>
    "row.trips" => "{unit.trips}"
    "row.bad_trips" => "{unit.bad_trips}"
    else => if unit.repaired_at is some(time) { {locale.moment_date(time)} }
  }
}
