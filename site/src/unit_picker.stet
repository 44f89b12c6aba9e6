// Fields for choosing a unit by its number.
import editing { Draft }
import locale
import widgets/combobox { Option }
import ../../share/numbering { Wanted, folded }
import ../../share/terms { Kind, UnitTag }
import ../../src/units

const max_offered = 50

// Picks a unit of one kind, for a form that has a draft.
pub view UnitPicker(edit unit_id: Draft<Text?>, kind: Kind, fleet: List<UnitTag>) {
  var typed = ""
  live of_kind = fleet.filter(unit => unit.kind == kind)

  <div class="field-group">
    <label for="pick-{kind.name}">{kind.title}</label>
    <combobox.SelectField
      id="pick-{kind.name}"
      value={edit @unit_id}
      required
      placeholder="Its number"
      options={matches(@of_kind, @typed).map(by_number)}
      saved={@of_kind.first_where(unit => unit.id == @unit_id.value()).map(by_number)}
      no_options="No {kind.name} has that number. A mechanic or a manager can add it."
      not_an_option="Choose a {kind.name} from the list."
      on.search={@typed = value}
    />
  </div>
}

// Picks a tractor or a trailer, as a form's field named `unit_id`.
pub view AnyUnitPicker() {
  var typed = ""
  live fleet = Server.units.tags()

  <div class="field-group">
    <label for="pick-unit">"Unit"</label>
    <combobox.SearchableSelect
      id="pick-unit"
      name="unit_id"
      required
      placeholder="Its number"
      options={matches(@fleet else [], @typed).map(by_name)}
      not_an_option="Choose a unit from the list."
      on.search={@typed = value}
    />
  </div>
}

fn by_number(unit: UnitTag) -> Option { Option { value: unit.id, label: unit.number } }

fn by_name(unit: UnitTag) -> Option { Option { value: unit.id, label: unit.name() } }

// Finds a unit by any part of its number, or by the start of its name, as in "Trailer 5".
fn matches(fleet: [UnitTag], typed: Str) -> List<UnitTag> {
  wanted = Wanted(typed)
  var found = fleet.filter(unit => wanted.finds(unit) or unit.kind.name.starts_with(wanted.text))
  locale.sort_by(edit found, unit => unit.name())

  // A whole number goes first, so that it's never cut off. An older release may have let in both 12
  // and 012, and then the one with the zeros that were typed is first.
  found.sort_by(
    unit => (
      not wanted.spells(unit),
      folded(unit.number) != wanted.text and folded(unit.name()) != wanted.text,
    )
  )
  found.truncate(max_offered)
  found
}
