// The dialog in which a mechanic records a repair.
import widgets/dialog
import widgets/toasts
import ../../share/terms { UnitTag }
import ../../src/repairs
import ./time_field { TimeField }
import ./unit_picker { AnyUnitPicker }

// With no `unit`, the mechanic picks one.
pub view RecordRepair(unit: UnitTag?, on.close) {
  <dialog.AlertDialog aria-label="New repair" on.close={on.close()}>
    <form
      on.submit={
        // allow(unchecked-edit): This form only adds a repair, and replaces nothing.
        await Server.repairs.record(form)
        toasts.show("The repair has been recorded.", kind: :success)
        on.close()
      }
    >
      if unit is some(known) {
        <h2>"Record a repair of {known.name()}"</h2>
        <input type="hidden" name="unit_id" value={known.id}/>
      } else {
        <h2>"Record a repair"</h2>
        <AnyUnitPicker/>
      }
      <div>
        <label>
          "What was done?"
          <textarea
            name="work"
            required
            placeholder="Or what you checked, if you found no fault"
          ></textarea>
        </label>
      </div>
      <div class="field-group">
        <TimeField label="When was it finished?" name="done_at"/>
        <small class="muted">
          "Leave this blank for just now. Trips that set off earlier stop counting for this unit, even if they're reported later."
        </small>
      </div>
      <footer>
        <button type="button" on.click={on.close()}>"Cancel"</button>
        <button class="primary">"Record repair"</button>
      </footer>
    </form>
  </dialog.AlertDialog>
}
