// Units that are still to check, as people see them.
import test_tabs { BrowserTab, css }
import server/scenarios
import ./depot { Depot, day, open_depot }
import ./main { play }

with scenarios

fn noon(number: Int) -> Int { day(number) - 4 }

fn entries(tab: BrowserTab) -> List<Text> { tab.texts(css(".to-check article")) }

const a_is_left =
  "Tractor A Shake It shook with Trailer X on Nov 21, 2026. That trailer has been repaired since."

test "finding nothing wrong with one unit leaves the other on everyone's board" with test_tabs {
  play(() => {
    depot = open_depot()
    depot.drive("AX", day(1), [:shake])
    before = depot.dee.open_tab("/")
    expect before.count(css(".toss-up")) == 1 and not before.is_visible("Still to check")

    depot.mend("X", noon(2))
    for viewer in [depot.dee, depot.mo, depot.manager] {
      tab = viewer.open_tab("/")
      expect tab.is_visible("Still to check") and entries(tab) == [a_is_left]
      expect tab.count(css(".toss-up")) == 0
    }

    expect depot.standings("A") == [:had_trouble]
  })
}
