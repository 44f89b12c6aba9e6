fn lettered(pairs: [Str]) -> List<(Text, Text)> {
  pairs.map(pair => (Text(pair[..1]), Text(pair[1..])))
}

test "lines that needn't cross don't" {
  pairs = lettered(["AX", "BY", "CX", "AZ", "DY"])
  placed = arrange(pairs)
  for (tractor, trailer) in pairs {
    for (other_tractor, other_trailer) in pairs {
      if placed.center(tractor) < placed.center(other_tractor) {
        expect placed.center(trailer) <= placed.center(other_trailer)
      }
    }
  }
}

test "a lone unit is level with the middle of its partners" {
  placed = arrange(lettered(["AX", "BX", "CX"]))
  expect placed.height == 144 and placed.center("X") == 72
}

test "units never overlap, or leave the drawing" (numbers: List<(u8, u8)>) {
  placed = arrange(numbers.map(((tractor, trailer)) => ("A{tractor % 16}", "X{trailer % 16}")))
  for id, center in placed.centers {
    expect row_height / 2 <= center <= placed.height - row_height / 2
    for other_id, other in placed.centers {
      if other_id != id and other_id[0] == id[0] { expect (center - other).abs() >= row_height }
    }
  }
}
