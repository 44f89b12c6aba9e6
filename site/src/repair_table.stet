// A table of repairs, newest first.
import icons { Icon }
import locale
import extra/data_table { Column, Query }
import widgets/dialog
import ../../src/repairs { ListedRepair }
import ./labels { SymptomBadge, UnitLink }
import ./table_search

pub view RepairTable(listed: List<ListedRepair>, may_take_back: Bool) {
  var query = Query {}
  live search = @query.search
  live searchable = table_search.searchable(
    listed,
    unit_of: it => it.unit,
    text_of: it => "{finished(it)} {it.work} {it.mechanic}",
  )

  live rows = @searchable.rows_found(@search)
  live table = data_table.table(
    @rows,
    it => it.row.id,
    table_search.columns(columns(), number_field: "row.unit.number"),
    @query,
    default_sort: "-row.done_at",
    on.query: @query = value,
  )

  <data_table.DataTable
    table={@table}
    label="Repairs"
    class="repairs"
    empty="No repairs have been recorded yet."
  >
    view cell(found, field) {
      repair = found.row
      match field {
        "row.done_at" => "{finished(repair)}"
        "row.unit.number" => <UnitLink unit={repair.unit}/>
        "row.found" => if not repair.found.is_empty() {
          <div class="badges">
            for symptom in repair.found { <SymptomBadge symptom={symptom}/> }
          </div>
        }
        "actions" => if may_take_back { <TakeBack repair={repair}/> }
        else => "{@table.cell_text(found, field)}"
      }
    }
  </data_table.DataTable>
}

fn columns() -> List<Column> {
  [
    data_table.column("row.done_at", "Finished"),
    data_table.column("row.unit.number", "Unit"),
    data_table.column("row.work", "What was done", sortable: false, cell_class: "wrap"),
    data_table.column("row.found", "Cause found", sortable: false, cell_class: "wrap"),
    data_table.column("row.mechanic", "Mechanic"),
    data_table.actions_column("Take back"),
  ]
}

fn finished(repair: ListedRepair) -> Text { locale.date_time(repair.done_at) }

// A repair is never edited, so its id is enough to say what was seen.
view TakeBack(repair: ListedRepair) {
  <button
    class="ghost icon small"
    aria-label="Take back the repair of {repair.unit.name()}"
    title="Take back"
    on.click={
      var detail =
        "Trips that only this repair discounts will count for {repair.unit.name()} again."
      if not repair.found.is_empty() {
        detail.add(" Symptoms that only it explains will weigh on the partners again.")
      }

      if await dialog.confirm(
        "Take back this repair?",
        detail: detail,
        accept: "Take back",
        is_destructive: true,
      ) {
        await Server.repairs.take_back(repair.id)
      }
    }
  >
    <Icon name={icons.undo_2}/>
  </button>
}
