// Every character that Unicode gives this property, rather than those that we've thought of.
pub fn chars_with(property: Str) -> List<Char> {
  var chars = List<Char>()
  for range in (unicode.property_ranges(property) else panic("no such property")).chunks(2) {
    for code in range[0]..=range[1] { chars.push(Char.of(u32(code)) else panic("not a character")) }
  }

  chars
}

fn is_same(first: Str, second: Str) -> Bool {
  number_key(:trailer, first) == number_key(:trailer, second)
}

test "no space, dash or invisible character makes a number different" {
  for c in chars_with(each("Default_Ignorable_Code_Point", "White_Space", "Dash", "Control")) {
    expect number_key(:trailer, "{c}R{c}12{c}") == number_key(:trailer, "R12")
  }
}

test "a letter or a digit is the same in its full-width form" {
  for c in chars_with("ASCII").filter(c => unicode.is_letter(c) or c.is_digit()) {
    wide = Char.of(u32(c) + 0xfee0) else panic("not a character")
    expect is_same("7{wide}", "7{c}")
  }
}

test "every letter or digit that can be seen makes a number different" {
  invisible = Set.of(chars_with("Default_Ignorable_Code_Point"))
  for c in chars_with(each("Letter", "Decimal_Number")) {
    expect is_same("7{c}", "7") == invisible.has(c)
  }
}
