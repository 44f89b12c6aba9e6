// Generates the ways in which people might write one unit's number.

pub table Gap | text: Str {
  closed      | ""
  space       | " "
  hyphen      | "-"
  en_dash     | "\u{2013}"
  invisible   | "\u{200b}"
}

pub type Zeros = Int where 0 <= it <= 2

pub data Spelling { is_capital: Bool, zeros: (Zeros, Zeros), gaps: (Gap, Gap, Gap, Gap) }

// Every spelling is of the number R-12.
pub fn Spelling.text(self) -> Text {
  letter = if @is_capital { "R" } else { "r" }
  padding = "0".repeat(@zeros.0) + @gaps.0.text + "0".repeat(@zeros.1)
  "{letter}{@gaps.1.text}{padding}1{@gaps.2.text}2{@gaps.3.text}"
}
