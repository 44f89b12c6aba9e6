// How units' numbers are compared, both to keep one from being listed twice and to search for one.
import text_search
import unicode
import ./terms { UnitTag }

// What was typed to find a unit, made ready to be compared with every number in the fleet.
pub type Wanted { pub readonly text: Text, whole: Text }

pub fn Wanted.new(typed: Str) -> Wanted {
  text = folded(typed)
  Wanted { text, whole: unpadded(text) }
}

// Whether it's all or part of this number, however either is spelled. Leading zeros only make no
// difference in a whole number, or "01" would find every number that has a 1.
pub fn Wanted.is_in(self, number: Str) -> Bool {
  listed = folded(number)
  listed.contains(@text) or unpadded(listed) == @whole
}

// Whether it's any part of the unit's number, or its kind and then the start of its number, as in
// "Trailer 5".
pub fn Wanted.finds(self, unit: UnitTag) -> Bool {
  if @is_in(unit.number) { return true }
  start = @text.strip_prefix(unit.kind.name) else return false
  not start.is_empty() and (folded(unit.number).starts_with(start) or @spells(unit))
}

// Whether it's the unit's whole number, by itself or after its kind, as in "Trailer 012".
pub fn Wanted.spells(self, unit: UnitTag) -> Bool {
  number = unpadded(folded(unit.number))
  @whole == number or @whole.strip_prefix(unit.kind.name) == number
}

// A search also ignores case and accents.
pub fn folded(text: Str) -> Text { text_search.fold(bare(text)) }

// Leaves out the leading zeros of each run of digits, so "R0012" becomes "R12", and "00" becomes
// "0". Give it a bare number, since "1-02" is 102.
pub fn unpadded(number: Str) -> Text {
  var kept = "", is_in_digits = false
  chars = number.chars.list()
  for i, c in chars {
    is_padding = not is_in_digits
      and unicode.digit_value(c) == 0
      and chars.get(i + 1) is some(next)
      and unicode.is_digit(next)
    if is_padding { continue }
    kept.push_char(c)
    is_in_digits = unicode.is_digit(c)
  }

  kept
}

// Leaves out spaces, dashes and the like, so "R-12" becomes "R12".
pub fn bare(number: Str) -> Text {
  unicode.split_where(unicode.nfkc(number), is_ignored).join("")
}

// Spaces, dashes, and the invisible characters that come with pasted text.
fn is_ignored(c: Char) -> Bool {
  match unicode.category(c) {
    :space_separator | :line_separator | :paragraph_separator | :control | :format => true
    :dash_punctuation => true
    else => unicode.is_default_ignorable(c) or ignored_symbols.has(c)
  }
}

// Unicode counts the minus sign, the swung dash and the blank Braille cell as symbols.
const ignored_symbols: List<Char> = ['\u{2212}', '\u{2053}', '\u{2800}']
