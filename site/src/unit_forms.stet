// The dialogs that change the list of units.
import widgets/combobox
import widgets/dialog
import widgets/toasts
import ../../share/terms { Kind }
import ../../src/units
import ./layout { Field }

pub view AddUnits(on.close) {
  var numbers: List<combobox.Option> = []

  <dialog.Dialog aria-label="Add to the fleet" on.close={on.close()}>
    <form
      on.submit={
        // allow(unchecked-edit): This form only adds units, and starts out blank.
        await Server.units.add(form)
        toasts.show("Added to the fleet.", kind: :success)
        on.close()
      }
    >
      <h2>"Add to the fleet"</h2>
      <fieldset class="row" name="kind">
        <legend>"What are they?"</legend>
        for kind in Kind.all {
          <label><input type="radio" name="kind" value={kind.name} required/>"{kind.title}s"</label>
        }
      </fieldset>
      <div class="field-group">
        <label for="numbers">"Numbers"</label>
        <combobox.MultiSelect
          id="numbers"
          name="numbers"
          allows_custom={true}
          options={[]}
          no_options=""
          chosen={@numbers}
          on.change={@numbers = value}
        />
        <small class="muted">"Type or paste as many as you like, with commas between them."</small>
      </div>
      <Field label="Description" name="description" placeholder="Such as 53 ft dry van"/>
      <footer>
        <button type="button" on.click={on.close()}>"Cancel"</button>
        <button class="primary">"Add"</button>
      </footer>
    </form>
  </dialog.Dialog>
}
