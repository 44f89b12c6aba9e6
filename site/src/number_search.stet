// Lets a data table's search find a unit by its kind, and its number by the spellings that a picker
// does. A table only looks for the words in its rows' fields, so each row gets a field with the
// words that find it.
import fields
import text_search
import extra/data_table { Query }
import ../../share/numbering { Wanted }
import ../../share/terms { UnitTag }

// Name `found_by` in the `also_shows` of the number's column.
pub data Searched<T: Owned> { row: T, found_by: Text }

pub Searched<T: fields.Fields> is fields.Fields

// `text_of` gives what a row shows in the other columns that are searched.
pub fn rows<T: Owned + Copy>(
  listed: [T],
  search: Str,
  unit_of: fn(T) -> UnitTag,
  text_of: fn(T) -> Text,
) -> List<Searched<T>> {
  words = Query { search }.search_words().map(word => (word, Wanted(word)))
  whole = Wanted(search)
  listed.map(row => {
    unit = unit_of(row)
    if not whole.text.is_empty() and whole.finds(unit) { return Searched { row, found_by: search } }

    found_by = words.filter(it => is_of_unit(it.0, it.1, unit)).map(it => it.0).join(" ")

    // The table looks for any part of that field, so "trailer" there would pass for "rail" too.
    has_false_match = words.any(((word, wanted)) => {
      found_by.contains(word)
        and not is_of_unit(word, wanted, unit)
        and not text_search.contains("{unit.number} {text_of(row)}", word)
    })

    Searched { row, found_by: if has_false_match { "" } else { found_by } }
  })
}

fn is_of_unit(word: Str, wanted: Wanted, unit: UnitTag) -> Bool {
  // A word such as "-" would be in every number.
  word == unit.kind.name or (not wanted.text.is_empty() and wanted.is_in(unit.number))
}
