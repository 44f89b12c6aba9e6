// Suspects and pairs that have gone quiet, as people see them.
import test_tabs { BrowserTab, css }
import server/scenarios { becomes_true }
import ./helpers/accounts { invited }
import ./helpers/depot { Depot, day, noon, open_depot }
import ./main { play }
import ./trips

with scenarios

fn Depot.run_fine(self, pair: Str, from: Int, to: Int) {
  for number in from..=to { @drive(pair, day(number)) }
}

// A has shaken with X and Y, and has since had nine good trips.
fn open_nearly_quiet_depot() -> Depot {
  depot = open_depot()
  depot.drive("AX", day(1), [:shake])
  depot.drive("AY", day(2), [:shake])
  depot.run_fine("AW", 3, 11)
  depot
}

// Waits for the shake card to show just this, since the board follows other people's changes.
fn comes_to_show(tab: BrowserTab, text: Str) -> Bool {
  becomes_true(15s, () => tab.texts(css(".suspects"))[0] == "Shake {text}")
}

test "a suspect folds away after ten trips without its symptom, and is still a suspect"
    with test_tabs {
  play(() => {
    depot = open_nearly_quiet_depot()
    _ = invited("eve").0.send(Server.trips.report(depot.trip("AW", day(11))))
    tab = depot.dee.open_tab("/")
    expect comes_to_show(tab, "Tractor A It shook with trailers X and Y, on 2 of 11 trips.")
    expect tab.count(css("details")) == 0

    depot.drive("AW", day(12), [:flicker])
    expect comes_to_show(tab, "Gone quiet (1)") and depot.standings("A") == [:suspect]
    tab.click("Gone quiet (1)")
    expect comes_to_show(
      tab,
      "Gone quiet (1) Tractor A It shook with trailers X and Y, on 2 of 12 trips.",
    )

    depot.drive("AZ", noon(2), [:shake])
    expect comes_to_show(
      tab,
      "Gone quiet (1) Tractor A It shook with trailers X, Y, and Z, on 3 of 13 trips.",
    )
    depot.drive("AZ", noon(3), [:shake])
    expect comes_to_show(tab, "Tractor A It shook with trailers X, Y, and Z, on 4 of 14 trips.")
  })
}

test "a new shake brings a suspect out of the fold, until a repair explains it" with test_tabs {
  play(() => {
    depot = open_nearly_quiet_depot()
    depot.drive("AW", day(12))
    tab = depot.mo.open_tab("/")
    expect comes_to_show(tab, "Gone quiet (1)")
    depot.drive("AZ", day(13), [:shake])
    expect comes_to_show(
      tab,
      "Tractor A It shook with trailers X, Y, and Z, on 3 of 13 trips. Repair",
    )

    depot.mend("Z", day(14), [:shake])
    expect comes_to_show(tab, "Gone quiet (1)")
    tab.click("Gone quiet (1)")
    expect comes_to_show(
      tab,
      "Gone quiet (1) Tractor A It shook with trailers X and Y, on 2 of 12 trips. Repair",
    )
    tab.click("Repair Tractor A")
    expect tab.is_visible("Record a repair of Tractor A")
  })
}

test "a unit's screen folds nothing, and says which suspicions and pairs are quiet" with test_tabs {
  play(() => {
    depot = open_depot()
    depot.drive("AX", day(1), [:shake, :pull, :flicker])
    depot.drive("AY", day(2), [:shake])
    depot.run_fine("AX", 3, 12)
    depot.drive("AX", day(13), [:flicker])
    tab = depot.dee.open_tab("/fleet/{depot.id("A")}")
    expect tab.count(css("details")) == 0 and tab.texts(css("h1 .badge")) == ["Suspect"]
    expect tab.texts(css(".stats div")) == [
      "Shake 2 partners On 2 of 13 trips Gone quiet",
      "Sideways pull 1 partner On 1 of 13 trips",
      "Flickering lights 1 partner On 2 of 13 trips",
    ]
    expect tab.texts(css(".toss-up .title")) == [
      "Tractor A or Trailer X? Flickering lights",
      "Tractor A or Trailer X? Sideways pull Gone quiet",
    ]
  })
}

test "a board with only quiet pairs doesn't say that there are none" with test_tabs {
  play(() => {
    depot = open_depot()
    depot.drive("AX", day(1), [:shake, :pull])
    depot.run_fine("AX", 2, 11)
    tab = depot.dee.open_tab("/")
    expect tab.texts(css(".toss-ups")) == ["Points at both Gone quiet (2)"]
    tab.click("Gone quiet (2)")
    expect tab.texts(css(".toss-up")) == [
      "Tractor A or Trailer X? Shake One bad trip together, on Nov 21, 2026.",
      "Tractor A or Trailer X? Sideways pull One bad trip together, on Nov 21, 2026.",
    ]
  })
}

// The runs that show, each as "W to A".
fn offers(tab: BrowserTab) -> Text {
  tab.texts(css(".swap p"))
    .map(text => {
      words = text.words().list()
      "{words[6]} to {words[2]}"
    })
    .join(", ")
}

test "a quiet pair picks its partners last, and isn't drawn" with test_tabs {
  play(() => {
    depot = open_depot()
    depot.drive("BY", day(1), [:shake])
    depot.drive("AX", day(2), [:shake])
    depot.drive("DZ", day(3))
    depot.run_fine("AW", 3, 12)
    depot.run_fine("CX", 3, 11)
    tab = depot.mo.open_tab("/")
    expect tab.count(css("details")) == 0

    // Both units of the first pair have run clean since, so its tractor's run is first.
    expect offers(tab) == "W to A, C to X, Z to B, D to Y"

    is_retired = each(false, true)
    if is_retired { depot.retire("X") } else { depot.drive("CX", day(12)) }
    tab.reload()
    expect tab.texts(css(".toss-up h3")) == ["Tractor B or Trailer Y?"]
    tab.click("Gone quiet (1)")
    expect tab.texts(css("details h3")) == ["Tractor A or Trailer X?"]
    last = if is_retired { "" } else { ", D to X" }
    expect offers(tab) == "W to B, C to Y, Z to A{last}"

    tab.type("Period", "All time")
    expect tab.name_of(css(".line")) == "Tractor B with Trailer Y: 1 bad trip"
  })
}
