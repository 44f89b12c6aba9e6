// A form's field for choosing a unit by its number.
import locale
import text_search
import widgets/combobox
import ../../share/terms { Kind, UnitTag }

const max_offered = 50

// With no `kind`, it offers both tractors and trailers.
pub view UnitPicker(name: HtmlName, kind: Kind?, fleet: List<UnitTag>) {
  var typed = ""
  live noun = kind?.name else "unit"

  <div class="field-group">
    <label for={name}>{kind?.title else "Unit"}</label>
    <combobox.SearchableSelect
      id={name}
      name={name}
      required
      placeholder="Its number"
      options={matches(fleet, kind, @typed)}
      no_options="No {@noun} has that number. A mechanic or a manager can add it."
      not_an_option="Choose a {@noun} from the list."
      on.search={@typed = value}
    />
  </div>
}

fn matches(fleet: [UnitTag], kind: Kind?, typed: Str) -> List<combobox.Option> {
  var found = fleet.filter(unit => kind is none or kind == unit.kind).map(unit => {
    combobox.Option { value: unit.id, label: if kind is none { unit.name() } else { unit.number } }
  })

  found.retain(option => text_search.contains(option.label, typed))
  locale.sort_by(edit found, option => option.label)

  // An exact match goes first, so that it's never cut off.
  found.sort_by(option => text_search.fold(option.label) != text_search.fold(typed))
  found.truncate(max_offered)
  found
}
