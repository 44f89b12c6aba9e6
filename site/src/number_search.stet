// Lets a data table's search find a unit by its kind, and its number by the spellings that a picker
// does. A table only looks for the words in its rows' fields, so each row that's found here gets a
// field with the whole search. With only some words there, "trailer" would also pass for "rail".
import fields
import text_search
import extra/data_table { Query }
import ../../share/numbering { Wanted }
import ../../share/terms { UnitTag }

// Name `found_by` in the `also_shows` of the number's column.
pub data Searched<T: Owned> { row: T, found_by: Text }

pub Searched<T: fields.Fields> is fields.Fields

// `text_of` gives what a row shows in the other columns that are searched.
pub fn rows<T: Owned + Copy>(
  listed: [T],
  search: Str,
  unit_of: fn(T) -> UnitTag,
  text_of: fn(T) -> Text,
) -> List<Searched<T>> {
  words = Query { search }.search_words().map(word => (word, Wanted(word)))
  whole = Wanted(search)
  listed.map(row => {
    unit = unit_of(row)
    others = words.filter(((word, wanted)) => not is_of_unit(word, wanted, unit))
    is_found = others.is_empty() or (not whole.text.is_empty() and whole.finds(unit)) or {
      shown = text_search.fold("{unit.number} {text_of(row)}")
      others.all(((word, _)) => shown.contains(word))
    }

    Searched { row, found_by: if is_found { Text(search) } else { "" } }
  })
}

fn is_of_unit(word: Str, wanted: Wanted, unit: UnitTag) -> Bool {
  // A word such as "-" would be in every number.
  word == unit.kind.name or (not wanted.text.is_empty() and wanted.is_in(unit.number))
}
