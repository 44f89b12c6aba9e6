// The dialogs that change the list of units.
import editing { Draft }
import widgets/combobox
import widgets/dialog
import widgets/toasts
import ../../share/terms { Kind, max_added_at_once }
import ../../src/units { Profile }
import ./layout { Field }

pub view AddUnits(on.close) {
  var numbers: List<combobox.Option> = []

  <dialog.AlertDialog aria-label="Add to the fleet" on.close={on.close()}>
    <form
      on.submit={
        // allow(unchecked-edit): This form only adds units, and starts out blank.
        await Server.units.add(form)
        toasts.show("Added to the fleet.", kind: :success)
        on.close()
      }
    >
      <h2>"Add to the fleet"</h2>
      <fieldset class="row" name="kind">
        <legend>"What are they?"</legend>
        for kind in Kind.all {
          <label><input type="radio" name="kind" value={kind.name} required/>"{kind.title}s"</label>
        }
      </fieldset>
      <div class="field-group">
        <label for="numbers">"Numbers"</label>
        <combobox.MultiSelect
          id="numbers"
          name="numbers"
          allows_custom={true}
          options={[]}
          no_options=""
          chosen={@numbers}
          on.change={@numbers = value}
        />
        <small class="muted">
          "Type or paste up to {max_added_at_once.with_commas()}, with commas between them."
        </small>
      </div>
      <Field label="Description" name="description" placeholder="Such as 53 ft dry van"/>
      <footer>
        <button type="button" on.click={on.close()}>"Cancel"</button>
        <button class="primary">"Add"</button>
      </footer>
    </form>
  </dialog.AlertDialog>
}

pub view EditUnit(profile: Profile, on.close) {
  var draft = Draft.of(profile.details)

  <dialog.AlertDialog aria-label="Edit {profile.unit.name()}" on.close={on.close()}>
    <form
      edits={edit @draft}
      key={profile.unit.id}
      on.submit={
        await Server.units.update(profile.unit.id, form)
        on.close()
      }
    >
      <h2>"Edit {profile.unit.name()}"</h2>
      <Field label="Number" value={edit @draft.number} required/>
      <Field label="Description" value={edit @draft.description}/>
      <footer>
        <button type="button" on.click={on.close()}>"Cancel"</button>
        <button class="primary">"Save"</button>
      </footer>
    </form>
  </dialog.AlertDialog>
}
