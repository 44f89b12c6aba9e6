// Scenes run the real main on a simulated network, disk and clock.
import test_tabs { css }
import server/scenarios { TestClient }
import ../share/terms { Symptom }
import ./helpers/accounts { signed_in }
import ./helpers/depot { hours_ago, open_depot }

pub fn scene_settings() -> List<Text> {
  [
    "ADMIN_EMAIL=admin@example.com",
    "ADMIN_PASSWORD=a-password",
    "SMTP={scenarios.mail_relay_address("smtp")}",
    "MAIL_FROM=app@example.com",
    "SITE_URL=https://app.example",
  ]
}

// Starts the server and runs a scene.
pub fn play(scene: fn()) { scenarios.run(main, settings: scene_settings(), scene) }

test "each link in the bar opens its screen" with scenarios, test_tabs {
  play(() => {
    tab = signed_in("admin").open_tab("/account")
    for (label, address) in [
      ("Board", "/"), ("Report", "/report"), ("Trips", "/trips"),
      ("Fleet", "/fleet"), ("Repairs", "/repairs"), ("People", "/people"),
    ] {
      tab.click(css("nav a", text: label))
      expect tab.address() == address
    }
  })
}

test "no screen is wider than a phone or a tablet" with scenarios, test_tabs {
  set_time_limit(3m)
  play(() => {
    depot = open_depot()
    for i, pair in ["AX", "BX", "CY"] {
      depot.drive(pair, hours_ago(9 + i), [:shake, :flicker], "Worse in the wet")
    }

    depot.drive("DZ", hours_ago(5), Symptom.all)
    depot.mend("Z", hours_ago(1), Symptom.all)
    depot.drive("DW", hours_ago(4), [:flicker])
    depot.mend("W", hours_ago(1))
    tab = depot.manager.open_tab("/")
    for address in [
      "/",
      "/report",
      "/trips",
      "/fleet",
      "/fleet/{depot.id("X")}",
      "/repairs",
      "/people",
    ] {
      tab.visit(address)
      for width in [360, 780] {
        tab.resize(width, 800)
        expect not tab.overflows_horizontally(css("body"))
      }
    }
  })
}

test "a stray click beside a dialog doesn't lose what was typed in it" with scenarios, test_tabs {
  set_time_limit(3m)
  play(() => {
    depot = open_depot()
    forms: List<(TestClient, Text, Text, Text)> = [
      (depot.mo, "/repairs", "Record a repair", "What was done?"),
      (depot.mo, "/fleet", "Add units", "Description"),
      (depot.mo, "/fleet/{depot.id("X")}", "Edit", "Description"),
      (depot.manager, "/people", "Invite someone", "Their name"),
    ]

    (person, address, opener, field) = each(forms)
    tab = person.open_tab(address)
    tab.click(opener)
    tab.type(field, "Half done")
    tab.point_at(css("dialog[open]"), -50.0, 30.0)
    tab.pointer_down()
    tab.pointer_up()
    expect tab.count(css("dialog[open]")) == 1 and tab.value(field) == "Half done"
    tab.press_in(field, "escape")
    expect tab.count(css("dialog[open]")) == 0
  })
}
