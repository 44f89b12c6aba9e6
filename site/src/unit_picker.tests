import messages { Intl }
import ../../share/spellings { Spelling }

with Intl = messages.English {}

test "any spelling of a number offers that unit first" (listed: Spelling, typed: Spelling) {
  numbers = List.filled_by(max_offered, i => "{i}R-12") + [listed.text()]
  fleet = numbers.map(number => UnitTag { id: number, kind: :trailer, number })
  expect matches(fleet, each("", "trailer ") + typed.text()).first()?.number == listed.text()
}
