import messages { Intl }
import ../../share/spellings { Spelling }
import ./table_search { Entry, Search }

with Intl = messages.English {}

test "any spelling of a number offers that unit first" (listed: Spelling, typed: Spelling) {
  numbers = List.filled_by(max_offered, i => "{i}R-12") + [listed.text()]
  fleet = numbers.map(number => UnitTag { id: number, kind: :trailer, number })
  expect matches(fleet, each("", "trailer ") + typed.text()).first()?.number == listed.text()
}

test "of two old spellings of a number, both are offered, and the one that was typed is first" {
  numbers: List<Text> = ["012", "12"]
  fleet = numbers.map(number => UnitTag { id: number, kind: :trailer, number })
  expect matches(fleet, "012").map(unit => unit.id) == ["012", "12"]
  expect matches(fleet, "12").map(unit => unit.id) == ["12", "012"]
}

test "a table finds whatever a picker offers" (listed: Spelling, typed: Spelling) {
  fleet = [UnitTag { id: "1", kind: :trailer, number: listed.text() }]
  whole = each("", "trailer ") + typed.text()
  search = each(copy whole, whole.replace("2", ""))
  if not matches(fleet, search).is_empty() { expect Search(search).finds(Entry(fleet[0], "")) }
}
