// Every tractor and trailer.
import icons { Icon }
import extra/data_table { DataTable }
import ../../src/account
import ../../src/units
import ./layout { Shell }
import ./unit_forms { AddUnits }

view FleetScreen() at "/" in Shell {
  live me = await Server.account.me()
  live fleet = await Server.units.list()
  live columns = [
    data_table.column("number", "Number"),
    data_table.column("kind", "Kind", filter: true),
    data_table.column("description", "Description"),
  ]
  live table = data_table.table(@fleet, unit => unit.id, @columns, default_sort: "kind,number")
  var is_adding = false

  <title>"Fleet"</title>
  <header>
    <hgroup>
      <h1>"Fleet"</h1>
      <p>"The tractors and trailers that drivers can report on."</p>
    </hgroup>
    if @me.may.has(:change_units) {
      <button class="primary" on.click={@is_adding = true}>
        <Icon name={icons.plus}/>"Add units"
      </button>
    }
  </header>
  <DataTable
    table={@table}
    label="Units"
    empty="No units yet. A mechanic or a manager can add them."
  >
    view cell(unit, field) {
      match field {
        "number" => <a class="row-link unit-link" href="/fleet/{unit.id}">{unit.number}</a>
        else => "{@table.cell_text(unit, field)}"
      }
    }
  </DataTable>
  if @is_adding { <AddUnits on.close={@is_adding = false}/> }
}
