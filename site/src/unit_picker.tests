import ../../share/spellings { Spelling }

test "any spelling of a number offers that unit first" (listed: Spelling, typed: Spelling) {
  numbers = List.filled_by(max_offered, i => "{i}R-12") + [listed.text()]
  options = numbers.map(number => Option { value: number, label: number })
  expect matches(options, typed.text()).first()?.label == listed.text()
}
