// Generates the ways in which people might write one unit's number.

pub table Gap | text: Str {
  closed      | ""
  space       | " "
  hyphen      | "-"
  en_dash     | "\u{2013}"
  invisible   | "\u{200b}"
}

pub data Spelling { is_capital: Bool, gaps: (Gap, Gap, Gap) }

// Every spelling is of the number R-12.
pub fn Spelling.text(self) -> Text {
  letter = if @is_capital { "R" } else { "r" }
  "{letter}{@gaps.0.text}1{@gaps.1.text}2{@gaps.2.text}"
}
