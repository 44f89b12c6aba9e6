// How units' numbers are compared, both to keep one from being listed twice and to search for one.
import text_search
import unicode

// Whether `typed` is all or part of this number, however either is spelled.
pub fn contains(number: Str, typed: Str) -> Bool { text_search.contains(bare(number), bare(typed)) }

// Leaves out what makes no difference, so "R-12" becomes "R12".
pub fn bare(number: Str) -> Text {
  unicode.split_where(unicode.nfkc(number), is_ignored).join("")
}

// Spaces, dashes, and the invisible characters that come with pasted text.
fn is_ignored(c: Char) -> Bool {
  match unicode.category(c) {
    :space_separator | :line_separator | :paragraph_separator | :control | :format => true
    :dash_punctuation => true
    else => unicode.is_default_ignorable(c) or ignored_symbols.has(c)
  }
}

// Unicode counts the minus sign, the swung dash and the blank Braille cell as symbols.
const ignored_symbols: List<Char> = ['\u{2212}', '\u{2053}', '\u{2800}']
