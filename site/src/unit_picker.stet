// Fields for choosing a unit by its number.
import editing { Draft }
import locale
import text_search
import widgets/combobox { Option }
import ../../share/terms { Kind, UnitTag }
import ../../src/units

const max_offered = 50

// Picks a unit of one kind, for a form that has a draft.
pub view UnitPicker(edit unit_id: Draft<Text?>, kind: Kind, fleet: List<UnitTag>) {
  var typed = ""
  live options = fleet
    .filter(unit => unit.kind == kind)
    .map(unit => Option { value: unit.id, label: unit.number })

  <div class="field-group">
    <label for="pick-{kind.name}">{kind.title}</label>
    <combobox.SelectField
      id="pick-{kind.name}"
      value={edit @unit_id}
      required
      placeholder="Its number"
      options={matches(@options, @typed)}
      saved={@options.first_where(option => option.value == @unit_id.value())}
      no_options="No {kind.name} has that number. A mechanic or a manager can add it."
      not_an_option="Choose a {kind.name} from the list."
      on.search={@typed = value}
    />
  </div>
}

// Picks a tractor or a trailer, as a form's field named `unit_id`.
pub view AnyUnitPicker() {
  var typed = ""
  live fleet = Server.units.tags()
  live options = (@fleet else []).map(unit => Option { value: unit.id, label: unit.name() })

  <div class="field-group">
    <label for="pick-unit">"Unit"</label>
    <combobox.SearchableSelect
      id="pick-unit"
      name="unit_id"
      required
      placeholder="Its number"
      options={matches(@options, @typed)}
      not_an_option="Choose a unit from the list."
      on.search={@typed = value}
    />
  </div>
}

fn matches(options: [Option], typed: Str) -> List<Option> {
  var found = options.filter(option => text_search.contains(option.label, typed))
  locale.sort_by(edit found, option => option.label)

  // An exact match goes first, so that it's never cut off.
  found.sort_by(option => text_search.fold(option.label) != text_search.fold(typed))
  found.truncate(max_offered)
  found
}
