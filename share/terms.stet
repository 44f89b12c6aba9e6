// The fleet's own words, which the server and the page both use.

pub table Kind | title: Str {
  tractor      | "Tractor"
  trailer      | "Trailer"
}

// A form shows the message that follows each `where`.
pub type UnitNumber = Text
  where not it.is_blank() and it.char_count() <= 12, "Enter a number of up to 12 characters."

pub type Description = Text where it.char_count() <= 80, "Keep the description to 80 characters."
