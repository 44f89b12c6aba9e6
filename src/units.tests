import test_tabs { css }
import server/scenarios
import ./helpers/accounts { invited, signed_in }
import ./helpers/browsing { trip_rows }
import ./helpers/depot { hours_ago, open_depot }
import ./main { play }

test "a mechanic pastes in several trailers at once" with scenarios, test_tabs {
  play(() => {
    tab = invited("mo", :mechanic).0.open_tab("/fleet")
    expect tab.is_visible("No units yet. A mechanic or a manager can add them.")
    tab.click("Add units")
    tab.click("Trailers")
    tab.paste("Numbers", "530, 54, R-9")
    tab.type("Description", "Dry van")
    tab.click("Add")
    expect tab.texts(css("tbody tr > :first-child")) == ["54", "530", "R-9"]
    expect tab.count(css("td", text: "Dry van")) == 3
  })
}

test "a number is listed once for each kind, however it's spelled" with scenarios {
  play(() => {
    manager = signed_in("admin")
    manager.send(Server.units.add(:trailer, ["R-12"], ""))
    manager.send(Server.units.add(:tractor, ["R-12"], ""))

    // Pasted text often has other dashes, a no-break space or an invisible one.
    for typed in [
      "r12",
      " R 12 ",
      "R\u{2013}12",
      "R\u{2011}12",
      "R\u{2212}12",
      "R\u{a0}12",
      "R\t12",
      "R\u{200b}12",
      "R-12\u{fe0f}",
      "R-12\u{3164}",
      "R-12\u{2800}",
      "R-１２",
    ] {
      expect manager.send(Server.units.add(:trailer, ["7", typed], "")) fails e
        and e.message == "Trailer R-12 is already listed."
    }

    expect manager.send(Server.units.list()).size == 2
  })
}

test "leading zeros don't make a new number, but a number is shown as it was typed" with scenarios {
  play(() => {
    var depot = open_depot()
    depot.add(:trailer, ["12", "R-12"])
    expect depot.add(:trailer, ["012"]) fails e and e.message == "Trailer 12 is already listed."
    expect depot.add(:trailer, ["r0012"]) fails e and e.message == "Trailer R-12 is already listed."
    was = depot.mo.send(Server.units.profile(depot.id("X"))).details
    renumbering =
      Server.units.update(depot.id("X"), Edit.of(was, Details { ..was, number: "0012" }))
    expect depot.mo.send(renumbering) fails e and e.message == "Trailer 12 is already listed."

    depot.add(:trailer, ["102", "120"])
    depot.add(:tractor, ["012"])
    expect depot.mo.send(Server.units.tags())[8..].map(unit => unit.name())
      == ["Trailer 12", "Trailer R-12", "Trailer 102", "Trailer 120", "Tractor 012"]
  })
}

test "a thousand numbers can be added at once, and none is added if there are more" with scenarios {
  set_time_limit(3m)
  play(() => {
    manager = signed_in("admin")
    manager.send(Server.units.add(:tractor, ["A", "B"], ""))
    manager.send(Server.units.add(:trailer, ["X", "Y"], ""))
    numbers = List.filled_by(1001, i => "{i + 1}")
    expect manager.send(Server.units.add(:trailer, numbers, "")) fails e
      and e.message == "Add up to 1,000 numbers at once."
    expect manager.send(Server.units.tags()).size == 4
    manager.send(Server.units.add(:trailer, numbers[..1000], ""))
    expect manager.send(Server.units.tags()).size == 1004
  })
}

test "a mechanic who pastes too many numbers is told the limit" with scenarios, test_tabs {
  set_time_limit(3m)
  play(() => {
    tab = invited("mo", :mechanic).0.open_tab("/fleet")
    tab.click("Add units")
    expect tab.is_visible("Type or paste up to 1,000, with commas between them.")
    tab.click("Trailers")
    tab.paste("Numbers", List.filled_by(1001, i => "{i + 1}").join(","))
    tab.click("Add")
    expect tab.is_visible("Add up to 1,000 numbers at once.")
  })
}

test "a driver isn't offered to add units, and is refused" with scenarios, test_tabs {
  play(() => {
    (dee, _) = invited("dee")
    expect not dee.open_tab("/fleet").is_visible("Add units")
    expect dee.send(Server.units.add(:tractor, ["1"], "")) fails e
      and e.message == "Only a mechanic or a manager can change the list of units."
  })
}

test "a unit's screen has just its own trips and repairs" with scenarios, test_tabs {
  play(() => {
    depot = open_depot()
    depot.drive("AX", hours_ago(1), [:pull])
    depot.drive("AY", hours_ago(2))
    depot.drive("BX", hours_ago(3))
    depot.mend("X", hours_ago(5))
    depot.mend("Z", hours_ago(6))
    tab = depot.mo.open_tab("/fleet/{depot.id("X")}")
    expect trip_rows(tab) == [
      "Mar 1, 2027, 8:00 AM Tractor A Trailer X Sideways pull dee",
      "Mar 1, 2027, 6:00 AM Tractor B Trailer X Ran fine dee",
    ]
    expect tab.texts(css(".repairs tbody tr")) == ["Mar 1, 2027, 4:00 AM Trailer X Fixed it mo"]
    tab.visit("/fleet/unknown")
    expect tab.is_visible("There's no such unit in the fleet.")
  })
}

test "a unit is renumbered, but not to a number in use, or over another's edit"
    with scenarios, test_tabs {
  play(() => {
    depot = open_depot()
    before = depot.manager.send(Server.units.profile(depot.id("X"))).details
    tab = depot.mo.open_tab("/fleet/{depot.id("X")}")
    tab.click("Edit")
    tab.type("Number", "y")
    tab.click("Save")
    expect tab.is_visible("Trailer Y is already listed.")
    tab.type("Number", "5301")
    tab.type("Description", "Reefer")
    tab.click("Save")
    expect tab.texts(css("hgroup")) == ["Trailer 5301 Untested Reefer"]

    late = Edit.of(before, Details { ..before, number: "77" })
    expect depot.manager.send(Server.units.update(depot.id("X"), late)) fails e
      and e.code == "changed_elsewhere"
  })
}

test "a retired unit takes late reports, but no new trips until it returns"
    with scenarios, test_tabs {
  play(() => {
    depot = open_depot()
    tab = depot.manager.open_tab("/fleet/{depot.id("X")}")
    tab.click("Retire")
    scenarios.wait(3h)
    depot.drive("AX", hours_ago(1))
    expect depot.drive("AX", hours_ago(-1)) fails e
      and e.message == "That trailer had been retired by then."
    tab.click("Return to service")
    depot.drive("AX", hours_ago(-1))
  })
}

test "a driver isn't offered to edit, retire or repair a unit, and is refused"
    with scenarios, test_tabs {
  play(() => {
    depot = open_depot()
    (dee, id) = (depot.dee, depot.id("X"))
    tab = dee.open_tab("/fleet/{id}")
    expect not ["Edit", "Retire", "Record a repair"].any(label => tab.is_visible(label))
    seen = dee.send(Server.units.profile(id))
    change = Edit.of(seen.details, Details { number: "1", description: "" })
    expect dee.send(Server.units.update(id, change)) fails e and e.kind is :forbidden
    expect dee.send(Server.units.set_retired(Seen.of(seen), true)) fails e and e.kind is :forbidden
  })
}

test "the fleet's table has each unit's standing and the trips that count"
    with scenarios, test_tabs {
  play(() => {
    depot = open_depot()
    for i, pair in ["AX", "BX", "CY"] { depot.drive(pair, hours_ago(30 + i), [:shake]) }
    depot.drive("DX", hours_ago(5))
    depot.mend("B", hours_ago(24))
    expect depot.dee.open_tab("/fleet").texts(css("tbody tr")) == [
      "X Trailer Dry van Suspect 3 2",
      "C Tractor Sleeper Undecided 1 1",
      "Y Trailer Dry van Undecided 1 1",
      "A Tractor Sleeper Had trouble 1 1",
      "D Tractor Sleeper Trouble-free 1 0",
      "B Tractor Sleeper Untested 0 0 Feb 28, 2027",
      "W Trailer Dry van Untested 0 0",
      "Z Trailer Dry van Untested 0 0",
    ]
  })
}
