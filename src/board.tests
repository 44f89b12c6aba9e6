import tasks
import test_tabs { BrowserTab, css }
import server/scenarios { becomes_true, kill, start, wait }
import ./helpers/depot { all_trips, hours_ago, open_depot }
import ./main { play }
import ./repairs
import ./trips

with scenarios

fn suspect_cards(tab: BrowserTab) -> List<Text> { tab.texts(css(".suspects")) }

// Waits for the board to name just these suspects, since it follows other people's changes.
fn comes_to_name(tab: BrowserTab, names: List<Text>) -> Bool {
  becomes_true(15s, () => tab.texts(css(".suspects h3")) == names)
}

test "a board with no trips says that there's nothing to look into" with test_tabs {
  play(() => {
    tab = open_depot().dee.open_tab("/")
    expect suspect_cards(tab)
      == ["Shake No suspects", "Sideways pull No suspects", "Flickering lights No suspects"]
    expect tab.is_visible("There's no pair to split.")
  })
}

test "the board names each symptom's suspects and the toss-ups, with the evidence" with test_tabs {
  play(() => {
    depot = open_depot()
    depot.drive("BX", hours_ago(90), [:shake])
    depot.drive("AX", hours_ago(80), [:shake, :flicker])
    depot.drive("AX", hours_ago(70), [:shake])
    depot.drive("DX", hours_ago(60))
    depot.drive("AW", hours_ago(50), [:flicker])
    for hours in [20, 40] { depot.drive("CY", hours_ago(hours), [:pull]) }
    tab = depot.dee.open_tab("/")
    expect suspect_cards(tab) == [
      "Shake Trailer X It shook with tractors A and B, on 3 of 4 trips.",
      "Sideways pull No suspects",
      "Flickering lights Tractor A It had flickering lights with trailers W and X, on 2 of 3 trips.",
    ]
    expect tab.texts(css(".toss-up"))
      == ["Tractor C or Trailer Y? Sideways pull 2 bad trips together, the last on Feb 28, 2027."]
    expect not tab.is_visible("Repair Trailer X")
  })
}

test "a suspect's partners are counted when there are too many to name" with test_tabs {
  play(() => {
    var depot = open_depot()
    depot.add(:tractor, ["E", "F"])
    for hours, tractor in ["A", "A", "B", "C", "D", "E", "F"] {
      depot.drive("{tractor}X", hours_ago(hours), [:shake])
    }

    expect suspect_cards(depot.dee.open_tab("/"))[0]
      == "Shake Trailer X It shook with 6 tractors, on 7 of 7 trips."
  })
}

test "a repair clears a suspect on everyone's board, and late reports don't bring it back"
    with test_tabs {
  play(() => {
    depot = open_depot()
    for i, pair in ["AX", "BX"] { depot.drive(pair, hours_ago(9 + i), [:shake]) }
    (shop, cab) = (depot.mo.open_tab("/"), depot.dee.open_tab("/"))
    shop.click("Repair Trailer X")
    shop.type("What was done?", "Replaced a bent rim")
    shop.click("Record repair")
    expect comes_to_name(cab, [])

    wait(3h)
    for i, pair in ["CX", "DX"] { depot.drive(pair, hours_ago(1 + i), [:shake]) }
    depot.drive("AX", hours_ago(-1), [:shake])
    expect depot.dee.send(Server.board.current()).suspects.is_empty()
    depot.drive("BX", hours_ago(-2), [:shake])
    expect comes_to_name(shop, ["Trailer X"])
  })
}

test "taking back a repair or a report changes the verdict" with test_tabs {
  play(() => {
    depot = open_depot()
    for i, pair in ["AX", "BX"] { depot.drive(pair, hours_ago(9 + i), [:shake]) }
    depot.mend("X", hours_ago(1))
    tab = depot.manager.open_tab("/")
    depot.mo.send(Server.repairs.take_back(depot.mo.send(Server.repairs.list(none))[0].id))
    expect comes_to_name(tab, ["Trailer X"]) and not tab.is_visible("Repair Trailer X")
    depot.dee.send(Server.trips.take_back(all_trips(depot.dee)[0].id))
    expect comes_to_name(tab, [])
  })
}

test "a unit's screen has its standing, its tallies and its own toss-ups" with test_tabs {
  play(() => {
    depot = open_depot()
    depot.drive("DX", hours_ago(99), [:shake, :flicker])
    depot.mend("X", hours_ago(50))
    for hours in [10, 20] { depot.drive("AX", hours_ago(hours), [:shake]) }
    depot.drive("BX", hours_ago(30), [:shake, :pull])
    depot.drive("CX", hours_ago(40))
    depot.drive("CY", hours_ago(5), [:flicker])
    tab = depot.mo.open_tab("/fleet/{depot.id("X")}")
    expect tab.texts(css("h1 .badge")) == ["Suspect"]
    expect tab.texts(css(".stats div")) == [
      "Shake 2 partners On 3 of 4 trips",
      "Sideways pull 1 partner On 1 of 4 trips",
      "Flickering lights None On 0 of 4 trips",
    ]
    expect tab.texts(css(".toss-up h3")) == ["Tractor B or Trailer X?"]
    expect tab.texts(css(".plate b")).sorted() == ["A", "B", "C", "D", "X"]
  })
}

test "a retired unit isn't called a suspect, even beside one that's in service" with test_tabs {
  play(() => {
    depot = open_depot()
    for hours, pair in ["AX", "AY", "BX"] { depot.drive(pair, hours_ago(hours), [:shake]) }
    tab = depot.manager.open_tab("/fleet/{depot.id("A")}")
    expect tab.has_text(css(".toss-up"), "Both are suspects.")
    expect tab.texts(css(".stats .danger")) == ["2 partners"]

    tab.click("Retire")
    expect tab.texts(css(".toss-up > p")) == ["One bad trip together, on Mar 1, 2027."]
    expect tab.count(css(".stats .danger")) == 0
    expect tab.texts(css(".plate")).sorted() == ["A", "X Suspect", "Y"]
  })
}

test "reports that race a repair give one verdict in any order, which survives a restart" {
  set_time_limit(3m)
  play(() => {
    depot = open_depot()
    pairs = ["AX", "BX", "AY"]
    simulate(only: [], () => {
      _ = tasks.map_index(4, i => if i == 3 {
        depot.mend("X", hours_ago(1))
      } else {
        depot.drive(pairs[i], hours_ago(9 + i), [:shake])
      })
    })

    kill()
    start([])
    found = depot.dee.send(Server.board.current())
    expect found.suspects.map(suspect => suspect.unit.number) == ["A"] and found.swaps.is_empty()
  })
}
