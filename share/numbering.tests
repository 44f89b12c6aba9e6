// Every text of up to four of these characters.
fn short_texts() -> List<Text> {
  var texts: List<Text> = [""]
  for _ in 0..4 {
    texts = [Text("")] + texts.flat_map(it => ["{it}0", "{it}1", "{it}r"])
  }

  texts
}

// What the digits on each side of each "r" are worth, if there are any.
fn values(text: Str) -> List<Int?> { text.split('r').list().map(digits => digits.to_int()) }

test "a search finds the numbers that it's part of, or that have just its letters and values" {
  texts = short_texts()
  for number in texts {
    expect texts.filter(typed => Wanted(typed).is_in(number))
      == texts.filter(typed => number.contains(typed) or values(number) == values(typed))
  }
}
