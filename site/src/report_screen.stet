// Where a driver reports a trip, usually on a phone.
import icons { Icon }
import widgets/toasts
import ../../share/terms { Symptom, UnitTag }
import ../../src/trips { Receipt }
import ../../src/units
import ./labels
import ./layout { Shell }
import ./unit_picker { UnitPicker }

view ReportScreen() at "/report" in Shell {
  live fleet = await Server.units.tags()

  <title>"Report a trip"</title>
  <header>
    <hgroup>
      <h1>"Report a trip"</h1>
      <p>"Report the good ones too. They show which units can be trusted."</p>
    </hgroup>
  </header>
  <ReportForm fleet={@fleet}/>
}

view ReportForm(fleet: List<UnitTag>) {
  <form
    class="card form"
    on.submit={
      // allow(unchecked-edit): This form only adds a trip, and starts out blank.
      receipt = await Server.trips.report(form)
      form.reset()
      acknowledge(receipt)
    }
  >
    <div class="pair">
      <UnitPicker name="tractor_id" kind={:tractor} fleet={fleet}/>
      <UnitPicker name="trailer_id" kind={:trailer} fleet={fleet}/>
    </div>
    <div>
      <label>
        "When did you set off?"
        <input name="set_off" type="datetime-local" required/>
      </label>
    </div>
    <SymptomChoices/>
    <div>
      <label>
        "Note for the mechanics"
        <textarea name="note" placeholder="At what speed? Loaded or empty? In the wet?"></textarea>
      </label>
    </div>
    <button class="primary send">"Send report"</button>
  </form>
}

view SymptomChoices() {
  <fieldset name="symptoms">
    <legend>"Did anything go wrong?"</legend>
    <div class="symptoms">
      for symptom in Symptom.all {
        <label>
          <input type="checkbox" name="symptoms" value={symptom.name}/>
          <Icon name={labels.symptom_icon(symptom)}/>
          {symptom.title}
        </label>
      }
    </div>
    <small class="muted">"Leave these clear if it ran fine."</small>
  </fieldset>
}

fn acknowledge(receipt: Receipt) {
  toasts.show("Thanks. Your trip has been reported.", kind: :success)
  for unit in receipt.discounted_for {
    toasts.show(
      "{unit.name()} has been repaired since, so this trip doesn't count for it.",
      duration: 12s,
    )
  }
}
