// A form's field for choosing a unit by its number.
import locale
import text_search
import widgets/combobox
import ../../share/terms { Kind, UnitTag }

const max_offered = 50

pub view UnitPicker(name: HtmlName, kind: Kind, fleet: List<UnitTag>) {
  var typed = ""

  <div class="field-group">
    <label for={name}>{kind.title}</label>
    <combobox.SearchableSelect
      id={name}
      name={name}
      required
      placeholder="Its number"
      options={matches(fleet, kind, @typed)}
      no_options="No {kind.name} has that number. A mechanic or a manager can add it."
      not_an_option="Choose a {kind.name} from the list."
      on.search={@typed = value}
    />
  </div>
}

fn matches(fleet: [UnitTag], kind: Kind, typed: Str) -> List<combobox.Option> {
  var found = fleet.filter(unit => unit.kind == kind and text_search.contains(unit.number, typed))
  locale.sort_by(edit found, unit => unit.number)

  // An exact match goes first, so that it's never cut off.
  found.sort_by(unit => text_search.fold(unit.number) != text_search.fold(typed))
  found.truncate(max_offered)
  found.map(unit => combobox.Option { value: unit.id, label: unit.number })
}
