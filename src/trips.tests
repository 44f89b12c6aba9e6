import test_tabs { BrowserTab }
import server/scenarios { anonymous }
import ./depot { hours_ago, open_depot }
import ./main { play }

with scenarios

pub fn fill_in_trip(tab: BrowserTab, tractor: Str, trailer: Str, set_off: Str) {
  tab.type("Tractor", tractor)
  tab.type("Trailer", trailer)
  tab.type("When did you set off?", set_off)
}

test "a driver reports a trip, and the form is cleared for the next" with test_tabs {
  play(() => {
    tab = open_depot().dee.open_tab("/report")
    expect tab.value("When did you set off?") == ""
    fill_in_trip(tab, "A", "X", "2027-02-28T06:30")
    tab.click("Shake")
    tab.click("Send report")
    expect tab.is_visible("Thanks. Your trip has been reported.")
    expect tab.value("Trailer") == "" and not tab.is_checked("Shake")
  })
}

test "a mistake in a report is explained, and what was typed stays" with test_tabs {
  (trailer, set_off, message) = each(
    ("Q", "2027-02-28T06:30", "Choose a trailer from the list."),
    ("B", "2027-02-28T06:30", "Choose a trailer from the list."),
    ("X", "2027-03-01T10:00", "That's in the future. Enter the time that you set off."),
  )

  play(() => {
    tab = open_depot().dee.open_tab("/report")
    fill_in_trip(tab, "A", trailer, set_off)
    tab.click("Send report")
    expect tab.is_visible(message) and tab.value("Tractor") == "A"
  })
}

test "the server refuses a trip that isn't a tractor and a trailer, or is a visitor's" {
  play(() => {
    depot = open_depot()
    expect depot.drive("XY", 1) fails e and e.message == "Choose a tractor from the list."
    expect depot.drive("AA", 1) fails e and e.message == "Choose a trailer from the list."
    unknown = Report { ..depot.trip("AX", 1), trailer_id: "unknown" }
    expect depot.dee.send(Server.trips.report(unknown)) fails e and e.kind is :invalid
    expect anonymous().send(Server.trips.report(depot.trip("AX", 1))) fails e
      and e.kind is :signed_out
  })
}

test "a driver can't report the same trip twice, but their co-driver can report it too" {
  play(() => {
    depot = open_depot()
    depot.drive("AX", 5)
    expect depot.drive("AX", 5, [:pull]) fails e and e.message.contains("already reported")
    _ = depot.mo.send(Server.trips.report(depot.trip("AX", 5)))
  })
}
