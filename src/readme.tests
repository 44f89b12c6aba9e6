// The example in README.md, step by step.
import test_tabs { css, open_tab }
import server/scenarios { checkpoint }
import ./helpers/accounts { mailed_code }
import ./helpers/browsing { fill_in_trip, sign_in_by_form }
import ./main { play }

test "README.md's example takes an empty fleet to a suspect and its repair"
    with scenarios, test_tabs {
  play(() => {
    (tab, since) = (open_tab("/"), checkpoint())
    sign_in_by_form(tab, "admin", "a-password")
    tab.click(css("nav a", text: "Fleet"))
    for (kind, numbers) in [("Tractors", "101, 102"), ("Trailers", "5301")] {
      tab.click("Add units")
      tab.click(kind)
      tab.paste("Numbers", numbers)
      tab.click("Add")
    }

    for (tractor, time, named) in [
      ("101", "08:00", "Tractor 101 or Trailer 5301?"),
      ("102", "14:00", "Trailer 5301"),
    ] {
      tab.click("Report")
      fill_in_trip(tab, tractor, "5301", "2027-02-28T{time}")
      tab.click("Shake")
      tab.click("Send report")
      tab.click("Board")
      expect tab.texts(css("article h3")) == [named]
    }

    expect tab.is_visible("It shook with tractors 101 and 102, on 2 of 2 trips.")

    tab.click("People")
    tab.click("Invite someone")
    tab.type("Their name", "Mo")
    tab.type("Their email", "mo@example.com")
    tab.type("Their role", "mechanic")
    tab.click("Invite")
    tab.visit("/reset#{mailed_code("mo", since)}")
    tab.type("Password", "another-password")
    tab.click("Set password")
    tab.click("Sign in with it")
    sign_in_by_form(tab, "mo", "another-password")

    tab.click("Repair Trailer 5301")
    tab.type("What was done?", "Replaced a bent rim")
    tab.click(css("dialog [value=shake]"))
    tab.click("Record repair")
    expect tab.is_visible("The repair has been recorded.") and tab.count(css("article")) == 0
  })
}
