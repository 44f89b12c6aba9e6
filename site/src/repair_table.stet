// A table of repairs, newest first.
import icons { Icon }
import locale
import extra/data_table { Query }
import widgets/dialog
import ../../src/repairs { ListedRepair }
import ./labels { SymptomBadge, UnitLink }
import ./number_search { Searched }

pub view RepairTable(listed: List<ListedRepair>, may_take_back: Bool) {
  live columns = [
    data_table.column("row.done_at", "Finished"),
    data_table.column("row.unit.number", "Unit", also_shows: ["found_by"]),
    data_table.column("row.work", "What was done", sortable: false, cell_class: "wrap"),
    data_table.column(
      "row.found",
      "Cause found",
      sortable: false,
      cell_class: "wrap",
      searchable: false,
    ),
    data_table.column("row.mechanic", "Mechanic"),
    data_table.actions_column("Take back"),
  ]
  var query = Query {}
  live search = @query.search
  live rows = number_search
    .rows(
      listed,
      @search,
      unit_of: it => it.unit,
      text_of: it => "{finished(it)} {it.work} {it.mechanic}",
    )
    .map(it => Searched { ..it, found_by: "{it.found_by} {finished(it.row)}" })
  live table = data_table.table(
    @rows,
    it => it.row.id,
    @columns,
    @query,
    default_sort: "-row.done_at",
    on.query: @query = value,
  )

  <data_table.DataTable
    table={@table}
    label="Repairs"
    class="repairs"
    empty="No repairs have been recorded yet."
  >
    view cell(searched, field) {
      repair = searched.row
      match field {
        "row.done_at" => "{finished(repair)}"
        "row.unit.number" => <UnitLink unit={repair.unit}/>
        "row.found" => if not repair.found.is_empty() {
          <div class="badges">
            for symptom in repair.found { <SymptomBadge symptom={symptom}/> }
          </div>
        }
        "actions" => if may_take_back { <TakeBack repair={repair}/> }
        else => "{@table.cell_text(searched, field)}"
      }
    }
  </data_table.DataTable>
}

// Each row's `found_by` has this too, since the table would only search the date.
fn finished(repair: ListedRepair) -> Text { locale.date_time(repair.done_at) }

// A repair is never edited, so its id is enough to say what was seen.
view TakeBack(repair: ListedRepair) {
  <button
    class="ghost icon small"
    aria-label="Take back the repair of {repair.unit.name()}"
    title="Take back"
    on.click={
      var detail =
        "Trips that only this repair discounts will count for {repair.unit.name()} again."
      if not repair.found.is_empty() {
        detail.add(" Symptoms that only it explains will weigh on the partners again.")
      }

      if await dialog.confirm(
        "Take back this repair?",
        detail: detail,
        accept: "Take back",
        is_destructive: true,
      ) {
        await Server.repairs.take_back(repair.id)
      }
    }
  >
    <Icon name={icons.undo_2}/>
  </button>
}
