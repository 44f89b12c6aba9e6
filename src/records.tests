import ../share/spellings { Spelling }

// Every character that Unicode gives this property, rather than those that we've thought of.
fn chars_with(property: Str) -> List<Char> {
  var chars = List<Char>()
  for range in (unicode.property_ranges(property) else panic("no such property")).chunks(2) {
    for code in range[0]..=range[1] { chars.push(Char.of(u32(code)) else panic("not a character")) }
  }

  chars
}

fn is_same(first: Str, second: Str) -> Bool {
  number_key(:trailer, first) == number_key(:trailer, second)
}

test "no space, dash or invisible character makes a number different" {
  for c in chars_with(each("Default_Ignorable_Code_Point", "White_Space", "Dash", "Control")) {
    expect number_key(:trailer, "{c}R{c}12{c}") == number_key(:trailer, "R12")
  }
}

test "a letter or a digit is the same in its full-width form" {
  for c in chars_with("ASCII").filter(c => unicode.is_letter(c) or c.is_digit()) {
    wide = Char.of(u32(c) + 0xfee0) else panic("not a character")
    expect is_same("7{wide}", "7{c}")
  }
}

test "every letter or digit that can be seen makes a number different" {
  invisible = Set.of(chars_with("Default_Ignorable_Code_Point"))
  for c in chars_with(each("Letter", "Decimal_Number")) {
    expect is_same("7{c}", "7") == invisible.has(c)
  }
}

test "any two spellings of a number are the same number" (first: Spelling, second: Spelling) {
  expect is_same(first.text(), second.text())
}

test "each run of digits goes by its value, once spaces and dashes are left out" {
  (before, after) = each(("", ""), ("R", ""), ("", "R"), ("07R", "B-007"))
  var seen = Set<(Text, Text)>()
  for value in 0..=1100 {
    expect is_same("{before}{value.zero_pad(5)}{after}", "{before}{value}{after}")
    seen.add(number_key(:trailer, "{before}{value}{after}"))
  }

  expect seen.size == 1101
  expect is_same("1-02", "102") and not is_same("1-02", "1-2") and not is_same("R0", "R")
}

test "a zero is only dropped from the front, in any script's digits" {
  for zero in chars_with("Decimal_Number").filter(c => unicode.digit_value(c) == 0) {
    one = Char.of(u32(zero) + 1) else panic("not a character")
    expect is_same("{zero}{one}", "{one}") and not is_same("{one}{zero}{one}", "{one}{one}")
  }
}
