// Lets a data table's search find a unit's number by the spellings that a picker does. A table only
// looks for the words in its rows' fields, so each row gets a field with the words that find it.
import fields
import extra/data_table { Query }
import ../../share/numbering { Wanted }
import ../../share/terms { UnitTag }

// Name `found_by` in the `also_shows` of the number's column.
pub data Searched<T: Owned> { row: T, found_by: Text }

pub Searched<T: fields.Fields> is fields.Fields

pub fn rows<T: Owned + Copy>(
  listed: [T],
  search: Str,
  unit_of: fn(T) -> UnitTag,
) -> List<Searched<T>> {
  // A word such as "-" would be in every number.
  words = Query { search }.search_words()
    .map(word => (word, Wanted(word)))
    .filter(((_, it)) => not it.text.is_empty())
  whole = Wanted(search)
  listed.map(row => {
    unit = unit_of(row)
    found_by = if words.is_empty() {
      ""
    } else if whole.finds(unit) {
      Text(search)
    } else {
      words.filter(((_, it)) => it.is_in(unit.number)).map(((word, _)) => word).join(" ")
    }

    Searched { row, found_by }
  })
}
