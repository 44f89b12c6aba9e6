// The search of Fleet and of Repairs. `Search.finds` says which rows match, and a data table is
// given just those. Its own search wouldn't know a unit's kind, or the spellings of a number.
import fields
import text_search
import extra/data_table { Column, Query }
import ../../share/numbering { Wanted }
import ../../share/terms { UnitTag }

// ## Which rows match

// All that a row can be found by. `text` is already folded.
pub type Entry { unit: UnitTag, text: Text }

pub fn Entry.new(unit: UnitTag, other_text: Str) -> Entry {
  Entry { unit, text: text_search.fold("{unit.number} {other_text}") }
}

pub type Search { whole: Wanted, words: List<Word> }

// `text` is already folded, and `plain` is the same without thousands' marks.
type Word { text: Text, plain: Text, as_number: Wanted }

pub fn Search.new(typed: Str) -> Search {
  words = Query { search: typed }.search_words()
  Search {
    whole: Wanted(typed),
    words: words.map(text => Word { text, plain: plain(text), as_number: Wanted(text) }),
  }
}

// A row has to have every word, unless the whole search finds its unit as it would in a picker.
pub fn Search.finds(self, entry: Entry) -> Bool {
  @words.all(word => word.is_in(entry.text) or word.is_of(entry.unit))
    or (not @whole.text.is_empty() and @whole.finds(entry.unit))
}

fn Word.is_in(self, text: Str) -> Bool {
  text.contains(@text) or (@plain != @text and text.contains(@plain))
}

// A word such as "-" is empty as a number, and would be in every one.
fn Word.is_of(self, unit: UnitTag) -> Bool {
  @text == unit.kind.name or (not @as_number.text.is_empty() and @as_number.is_in(unit.number))
}

// Both "1,200.5" and "1.200,5" become "1200.5".
fn plain(word: Str) -> Text {
  mark = [",", "."].first_where(it => separates_thousands(it, word))
  (if mark is some(it) { word.replace(it, "") } else { Text(word) }).replace(",", ".")
}

fn separates_thousands(mark: Str, word: Str) -> Bool {
  parts = word.split_text(mark).list()
  parts.size > 1
    and parts[0] != "0"
    and parts[1..].all(part => part.size >= 3 and part.bytes[..3].all(it => it.is_digit()))
}

// ## Giving them to a data table

// A data table always runs its own search too. So a row that's found carries the whole search,
// which the table can't fail to find in it.
pub data Found<T: Owned> { row: T, search: Text }

pub Found<T: fields.Fields> is fields.Fields

// `text_of` gives all that a row can be found by, apart from its unit.
pub helper searchable<T: Owned + Copy>(
  listed: List<T>,
  unit_of: fn(T) -> UnitTag,
  text_of: fn(T) -> Text,
) {
  // Folding the text is slow, so it's left until the first search, and kept for the next key.
  live entries = listed.map(row => Entry(unit_of(row), text_of(row)))

  pub fn rows_found(typed: Str) -> List<Found<T>> {
    if typed.is_empty() { return listed.map(row => Found { row, search: "" }) }
    search = Search(typed)
    var found = List<Found<T>>()
    for i, entry in @entries {
      if search.finds(entry) { found.push(Found { row: listed[i], search: typed }) }
    }

    found
  }
}

// Has the table's own search read only `Found.search`, and the column that has to name it.
pub fn columns(declared: [Column], number_field: Str) -> List<Column> {
  declared.map(column => if column.field == number_field {
    Column { ..column, also_shows: ["search"] }
  } else {
    Column { ..column, searchable: false }
  })
}
