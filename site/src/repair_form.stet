// The dialog in which a mechanic records a repair.
import widgets/dialog
import widgets/toasts
import ../../share/terms { Symptom, UnitTag, days_explained }
import ../../src/repairs
import ./time_field { TimeField }
import ./unit_picker { AnyUnitPicker }

// With no `unit`, the mechanic picks one.
pub view RecordRepair(unit: UnitTag?, on.close) {
  <dialog.AlertDialog aria-label="New repair" on.close={on.close()}>
    <form
      on.submit={
        // allow(unchecked-edit): This form only adds a repair, and replaces nothing.
        await Server.repairs.record(form)
        toasts.show("The repair has been recorded.", kind: :success)
        on.close()
      }
    >
      if unit is some(known) {
        <h2>"Record a repair of {known.name()}"</h2>
        <input type="hidden" name="unit_id" value={known.id}/>
      } else {
        <h2>"Record a repair"</h2>
        <AnyUnitPicker/>
      }
      <div>
        <label>
          "What was done?"
          <textarea
            name="work"
            required
            placeholder="Or what you checked, if you found no fault"
          ></textarea>
        </label>
      </div>
      <FoundChoices/>
      <div class="field-group">
        <TimeField label="When was it finished?" name="done_at"/>
        <small class="muted">
          "Leave this blank for just now. Trips that set off earlier stop counting for this unit, even if they're reported later."
        </small>
      </div>
      <footer>
        <button type="button" on.click={on.close()}>"Cancel"</button>
        <button class="primary">"Record repair"</button>
      </footer>
    </form>
  </dialog.AlertDialog>
}

view FoundChoices() {
  <fieldset>
    <legend>"Did you find and fix the cause of any of these?"</legend>
    for symptom in Symptom.all {
      <label><input type="checkbox" name="found" value={symptom.name}/>{symptom.title}</label>
    }
    <small class="muted">
      "A tick explains that symptom on this unit's trips in the {days_explained} days before the repair, so it stops weighing on the partners. Tick nothing if you found no fault in this unit."
    </small>
  </fieldset>
}
