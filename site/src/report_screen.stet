// Where a driver reports a trip, usually on a phone.
import drafts
import editing { Draft }
import icons { Icon }
import widgets/toasts
import ../../share/terms { Symptom, UnitTag }
import ../../src/trips { Receipt, Report }
import ../../src/units
import ./labels
import ./layout { Shell }
import ./time_field { TimeField }
import ./unit_picker { UnitPicker }

view ReportScreen() at "/report" in Shell {
  live fleet = await Server.units.tags()

  <title>"Report a trip"</title>
  <header>
    <hgroup>
      <h1>"Report a trip"</h1>
      <p>"Report the good ones too. They show which units can be trusted."</p>
    </hgroup>
  </header>
  <ReportForm fleet={@fleet}/>
}

// The draft is kept on the device until it's sent, since a driver may have no signal.
view ReportForm(fleet: List<UnitTag>) {
  var draft = Draft<Report>.blank()

  <form
    class="card form"
    edits={edit @draft}
    key={1}
    on.submit={
      receipt = await Server.trips.report(form)
      form.reset()
      acknowledge(receipt)
    }
  >
    <div class="pair">
      <UnitPicker unit_id={edit @draft.tractor_id} kind={:tractor} fleet={fleet}/>
      <UnitPicker unit_id={edit @draft.trailer_id} kind={:trailer} fleet={fleet}/>
    </div>
    <TimeField label="When did you set off?" value={edit @draft.set_off} required/>
    <SymptomChoices symptoms={edit @draft.symptoms}/>
    <div>
      <label>
        "Note for the mechanics"
        <textarea
          value={edit @draft.note}
          placeholder="At what speed? Loaded or empty? In the wet?"
        ></textarea>
      </label>
    </div>
    <drafts.Autosave name="report"/>
    <button class="primary send">"Send report"</button>
  </form>
}

view SymptomChoices(edit symptoms: Draft<List<Symptom>>) {
  <fieldset>
    <legend>"Did anything go wrong?"</legend>
    <div class="symptoms">
      for symptom in Symptom.all {
        <label>
          <input type="checkbox" value={symptom.name} checked={edit @symptoms}/>
          <Icon name={labels.symptom_icon(symptom)}/>
          {symptom.title}
        </label>
      }
    </div>
    <small class="muted">"Leave these clear if it ran fine."</small>
  </fieldset>
}

fn acknowledge(receipt: Receipt) {
  toasts.show("Thanks. Your trip has been reported.", kind: :success)
  for unit in receipt.discounted_for {
    toasts.show(
      "{unit.name()} has been repaired since, so this trip doesn't count for it.",
      duration: 12s,
    )
  }

  if not receipt.explained.is_empty() {
    toasts.show(receipt.explained.map(it => "{it.sentence()}.").join(" "), duration: 12s)
  }
}
