import test_tabs { css }
import server/scenarios { anonymous, wait }
import ./helpers/accounts { invited }
import ./helpers/browsing { fill_in_trip, open_tab_in, trip_rows }
import ./helpers/depot { hours_ago, open_depot }
import ./main { play }
import ./people

with scenarios

const only_mechanics = "Only a mechanic can record a repair or take one back."

test "a mechanic records a repair, and takes it back" with test_tabs {
  play(() => {
    tab = open_depot().mo.open_tab("/repairs")
    tab.click("Record a repair")
    tab.type(css("dialog [role=combobox]"), "Trailer X")
    tab.type("What was done?", "Balanced the wheels")
    tab.type("When was it finished?", "2027-03-02T08:00")
    tab.click("Record repair")
    expect tab.is_visible("That's in the future. Record a repair once it's done.")
    tab.type("When was it finished?", "2027-02-27T16:00")
    tab.click("Record repair")
    expect tab.texts(css(".repairs tbody tr"))
      == ["Feb 27, 2027, 4:00 PM Trailer X Balanced the wheels mo"]

    tab.click("Take back the repair of Trailer X")
    tab.click(css("dialog button", text: "Take back"))
    expect tab.is_visible("No repairs have been recorded yet.")
  })
}

test "the ticks show in Repairs and on the unit's screen" with test_tabs {
  play(() => {
    depot = open_depot()
    tab = depot.mo.open_tab("/repairs")
    tab.click("Record a repair")
    expect Symptom.all.all(symptom => not tab.is_checked(symptom.title))
    expect tab.has_text(css("dialog fieldset"), "A tick explains that symptom on this unit's trips")
    tab.type(css("dialog [role=combobox]"), "Trailer X")
    tab.type("What was done?", "New axle")
    tab.type("When was it finished?", "2027-02-27T16:00")
    tab.click("Sideways pull")
    tab.click("Shake")
    tab.click("Record repair")
    for address in ["/repairs", "/fleet/{depot.id("X")}"] {
      expect depot.dee.open_tab(address).texts(css(".repairs tbody tr"))
        == ["Feb 27, 2027, 4:00 PM Trailer X New axle Shake Sideways pull mo"]
    }
  })
}

test "each tick is saved once, in the usual order" {
  play(() => {
    depot = open_depot()
    depot.mend("X", hours_ago(1), [:flicker, :shake, :flicker])
    expect depot.dee.send(Server.repairs.list(none))[0].found == [:shake, :flicker]
  })
}

test "a tick isn't carried over from the last form, whether that was sent or not" with test_tabs {
  play(() => {
    depot = open_depot()
    tab = depot.mo.open_tab("/repairs")
    tab.click("Record a repair")
    tab.type(css("dialog [role=combobox]"), "Trailer X")
    tab.type("What was done?", "New shocks")
    tab.click("Shake")
    tab.click(each("Record repair", "Cancel"))
    tab.click("Record a repair")
    expect not tab.is_checked("Shake")
  })
}

test "a form that's left open doesn't pass its ticks to another unit's" with test_tabs {
  play(() => {
    depot = open_depot()
    for i, pair in ["AX", "BX", "AY"] { depot.drive(pair, hours_ago(9 + i), [:shake]) }
    tab = depot.mo.open_tab("/")
    tab.click("Repair Trailer X")
    tab.click(css("dialog [value=shake]"))
    if each(true, false) { tab.reload() } else { tab.press("escape") }
    tab.click("Repair Tractor A")
    expect not tab.is_checked(css("dialog [value=shake]"))
  })
}

test "a mechanic finds a unit by its number, even if a great many others contain it"
    with test_tabs {
  play(() => {
    mo = open_depot().mo
    mo.send(Server.units.add(:tractor, List.filled_by(60, i => "{100 + i}"), ""))
    mo.send(Server.units.add(:trailer, ["1"], ""))
    tab = mo.open_tab("/repairs")
    tab.click("Record a repair")
    tab.type(css("dialog [role=combobox]"), "1")
    expect tab.texts(css("[role=option]"))[..2] == ["Trailer 1", "Tractor 100"]
  })
}

// If this form and the driver's disagreed about the time zone, a repair would discount the wrong
// trips.
test "a repair's time goes by the mechanic's own clock" with test_tabs {
  play(() => {
    depot = open_depot()
    tab = open_tab_in("America/Denver", "mo", "/fleet/{depot.id("X")}")
    tab.click("Record a repair")
    tab.type("What was done?", "New shocks")
    expect tab.has_text(css("dialog form"), "this device's time zone, America/Denver")
    tab.type("When was it finished?", "2027-02-28T23:00")
    tab.click("Record repair")
    saved = depot.mo.send(Server.repairs.list(none))
    expect saved.map(it => "{it.unit.number} at {it.done_at}") == ["X at {hours_ago(3)}"]
  })
}

test "a driver or a manager isn't offered repairs, and is refused" with test_tabs {
  play(() => {
    depot = open_depot()
    depot.mend("X", hours_ago(1))
    recording = Server.repairs.record(depot.id("A"), "Kicked the tires", none)
    taking_back = Server.repairs.take_back(depot.mo.send(Server.repairs.list(none))[0].id)
    for other in [depot.dee, depot.manager] {
      tab = other.open_tab("/repairs")
      expect tab.is_visible("Trailer X") and not tab.is_visible("Record a repair")
      expect not tab.is_visible("Take back the repair of Trailer X")
      expect other.send(recording) fails e and e.message == only_mechanics
      expect other.send(taking_back) fails e and e.message == only_mechanics
    }

    expect anonymous().send(recording) fails e and e.kind is :signed_out
  })
}

test "a mechanic who is made a driver can't record a repair that was on its way" with test_tabs {
  play(() => {
    (depot, (max, max_id)) = (open_depot(), invited("max", :mechanic))
    tab = max.open_tab("/repairs")
    tab.click("Record a repair")
    tab.type(css("dialog [role=combobox]"), "Trailer X")
    tab.type("What was done?", "New shocks")
    tab.set_network(:late_request(5s))
    tab.click("Record repair")
    depot.manager.send(Server.people.set_role(max_id, :driver))
    wait(20s)
    expect tab.is_visible(only_mechanics)
    expect depot.mo.send(Server.repairs.list(none)).is_empty()
  })
}

test "a repair of a unit that isn't in the fleet is refused" {
  play(() => {
    expect open_depot().mo.send(Server.repairs.record("unknown", "Fixed", none)) fails e
      and e.message == "Choose a unit from the list."
  })
}

test "a driver who reports late is told that a repair discounts their trip" with test_tabs {
  play(() => {
    depot = open_depot()
    depot.mend("X", hours_ago(3))
    tab = depot.dee.open_tab("/report")
    fill_in_trip(tab, "A", "X", "2027-03-01T05:59")
    tab.click("Shake")
    tab.click("Send report")
    expect tab.is_visible("Trailer X has been repaired since, so this trip doesn't count for it.")

    depot.drive("BX", hours_ago(3), [:shake])
    tab.click("Trips")
    expect trip_rows(tab) == [
      "Mar 1, 2027, 6:00 AM Tractor B Trailer X Shake dee",
      "Mar 1, 2027, 5:59 AM Tractor A Trailer X Shake Discounted for Trailer X, repaired since dee",
    ]
  })
}
