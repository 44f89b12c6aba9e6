import test_tabs { css }
import server/scenarios
import ./account { signed_in }
import ./main { play }
import ./people { invited }

test "a mechanic pastes in several trailers at once" with scenarios, test_tabs {
  play(() => {
    tab = invited("mo", :mechanic).0.open_tab("/")
    expect tab.is_visible("No units yet. A mechanic or a manager can add them.")
    tab.click("Add units")
    tab.click("Trailers")
    tab.paste("Numbers", "530, 54, R-9")
    tab.type("Description", "Dry van")
    tab.click("Add")
    expect tab.texts(css("tbody tr > :first-child")) == ["54", "530", "R-9"]
    expect tab.count(css("td", text: "Dry van")) == 3
  })
}

test "a number is listed once for each kind, however it's spelled" with scenarios {
  play(() => {
    manager = signed_in("admin")
    manager.send(Server.units.add(:trailer, ["R-12"], ""))
    manager.send(Server.units.add(:tractor, ["R-12"], ""))
    expect manager.send(Server.units.add(:trailer, ["7", each("r12", " R 12 ")], "")) fails e
      and e.message == "Trailer R-12 is already listed."
    expect manager.send(Server.units.list()).size == 2
  })
}

test "a driver isn't offered to add units, and is refused" with scenarios, test_tabs {
  play(() => {
    (dee, _) = invited("dee")
    expect not dee.open_tab("/").is_visible("Add units")
    expect dee.send(Server.units.add(:tractor, ["1"], "")) fails e
      and e.message == "Only a mechanic or a manager can change the list of units."
  })
}
