// Units that are still to check, as people see them.
import test_tabs { BrowserTab, css }
import server/scenarios { becomes_true }
import ./helpers/depot { day, noon, open_depot }
import ./main { play }
import ./repairs

with scenarios

fn entries(tab: BrowserTab) -> List<Text> { tab.texts(css(".to-check article")) }

const a_is_left =
  "Tractor A Shake It shook with Trailer X on Nov 21, 2026. That trailer has been repaired since."

test "finding nothing wrong with one unit leaves the other on everyone's board" with test_tabs {
  play(() => {
    depot = open_depot()
    depot.drive("AX", day(1), [:shake])
    before = depot.dee.open_tab("/")
    expect before.count(css(".toss-up")) == 1 and not before.is_visible("Still to check")

    depot.mend("X", noon(2))
    for viewer in [depot.dee, depot.mo, depot.manager] {
      tab = viewer.open_tab("/")
      expect tab.is_visible("Still to check") and entries(tab) == [a_is_left]
      expect tab.count(css(".toss-up")) == 0
    }

    expect depot.standings("A") == [:had_trouble]
  })
}

test "a unit stays to check until it's repaired, explained, retired or listed some other way"
    with test_tabs {
  play(() => {
    depot = open_depot()
    depot.drive("AX", day(1), [:shake])
    depot.mend("X", noon(2))
    tab = depot.dee.open_tab("/")
    expect entries(tab) == [a_is_left]

    a_pair = "Tractor A or Trailer X? Shake One bad trip together, on"
    left: List<Text> = match each(
      "taken back",
      "repaired",
      "ticked",
      "retired",
      "suspect",
      "again",
    ) {
      "taken back" => {
        depot.mo.send(Server.repairs.take_back(depot.mo.send(Server.repairs.list(none))[0].id))
        ["{a_pair} Nov 21, 2026."]
      }
      "repaired" => {
        depot.mend("A", noon(3))
        []
      }
      "ticked" => {
        depot.mend("X", noon(3), [:shake])
        []
      }
      "retired" => {
        depot.retire("A")
        []
      }
      "suspect" => {
        depot.drive("AY", day(3), [:shake])
        ["Tractor A It shook with trailers X and Y, on 2 of 2 trips."]
      }
      else => {
        depot.drive("AX", day(3), [:shake])
        ["{a_pair} Nov 23, 2026."]
      }
    }

    expect becomes_true(15s, () => not tab.is_visible("Still to check"))
    expect tab.texts(css("article")) == left
  })
}

test "the latest is first, and a unit folds away after ten trips without the symptom"
    with test_tabs {
  play(() => {
    depot = open_depot()
    depot.drive("AX", day(1), [:shake, :pull])
    depot.drive("BY", day(2), [:flicker])
    depot.mend("X", noon(3), [:shake])
    depot.mend("B", noon(3))
    for number in 4..=12 { depot.drive("AZ", day(number)) }
    both: List<Text> = [
      "Trailer Y Flickering lights It had flickering lights with Tractor B on Nov 22, 2026. That tractor has been repaired since.",
      "Tractor A Sideways pull It pulled sideways with Trailer X on Nov 21, 2026. That trailer has been repaired since.",
    ]
    tab = depot.dee.open_tab("/")
    expect entries(tab) == both and tab.count(css("details")) == 0

    depot.drive("AZ", day(13))
    tab.reload()
    expect tab.texts(css(".to-check")) == ["Still to check {both[0]} Gone quiet (1)"]
    tab.click("Gone quiet (1)")
    expect tab.texts(css("details article")) == [both[1]]
  })
}

test "a unit stays to check if its repaired partner is retired, or becomes a suspect"
    with test_tabs {
  play(() => {
    depot = open_depot()
    depot.drive("AX", day(1), [:shake])
    depot.mend("X", noon(2))
    if each(true, false) {
      depot.retire("X")
    } else {
      for i, pair in ["AX", "BX"] { depot.drive(pair, day(3 + i), [:shake]) }
    }

    expect entries(depot.dee.open_tab("/")) == [a_is_left]
  })
}
