// A table of repairs, newest first.
import icons { Icon }
import locale
import extra/data_table
import widgets/dialog
import ../../src/repairs { ListedRepair }
import ./labels { UnitLink }

pub view RepairTable(listed: List<ListedRepair>, may_take_back: Bool) {
  live columns = [
    data_table.column("done_at", "Finished"),
    data_table.column("unit.number", "Unit"),
    data_table.column("work", "What was done", sortable: false, cell_class: "wrap"),
    data_table.column("mechanic", "Mechanic"),
    data_table.actions_column("Take back"),
  ]
  live table = data_table.table(listed, repair => repair.id, @columns, default_sort: "-done_at")

  <data_table.DataTable
    table={@table}
    label="Repairs"
    class="repairs"
    empty="No repairs have been recorded yet."
  >
    view cell(repair, field) {
      match field {
        "done_at" => "{locale.date_time(repair.done_at)}"
        "unit.number" => <UnitLink unit={repair.unit}/>
        "actions" => if may_take_back { <TakeBack repair={repair}/> }
        else => "{@table.cell_text(repair, field)}"
      }
    }
  </data_table.DataTable>
}

// A repair is never edited, so its id is enough to say what was seen.
view TakeBack(repair: ListedRepair) {
  <button
    class="ghost icon small"
    aria-label="Take back the repair of {repair.unit.name()}"
    title="Take back"
    on.click={
      detail = "Trips that only this repair discounts will count for {repair.unit.name()} again."
      if await dialog.confirm(
        "Take back this repair?",
        detail: detail,
        accept: "Take back",
        is_destructive: true,
      ) {
        await Server.repairs.take_back(repair.id)
      }
    }
  >
    <Icon name={icons.undo_2}/>
  </button>
}
