// What a repair that found a fault does for its unit's partners, as people see it.
import tasks
import test_tabs { css }
import server/scenarios { TestClient, becomes_true, kill, start }
import ../share/terms { Symptom }
import ./board
import ./helpers/browsing { fill_in_trip, trip_rows }
import ./helpers/depot { Depot, chain_of_shakes, day, hours_ago, open_depot }
import ./main { play }
import ./repairs

with scenarios

// The suspects on the board, then the pairs, and then the units that are still to check.
fn named(viewer: TestClient) -> List<Text> { viewer.open_tab("/").texts(css("article h3")) }

const all_in_question: List<Text> = [
  "Tractor A",
  "Trailer X",
  "Trailer Y",
  "Tractor A or Trailer Y?",
  "Tractor A or Trailer X?",
]

fn open_shaky_depot() -> Depot {
  depot = open_depot()
  for i, pair in chain_of_shakes { depot.drive(pair, day(i + 1), [:shake]) }
  depot.drive("AW", day(5))
  depot
}

fn tallies(depot: Depot, number: Str) -> List<Text> {
  depot.dee.open_tab("/fleet/{depot.id(number)}").texts(css(".stats div"))
}

test "found faults clear the sound partners, until the repairs are taken back" with test_tabs {
  play(() => {
    depot = open_shaky_depot()
    expect named(depot.dee) == all_in_question

    depot.mend("X", day(6), [:shake])
    expect named(depot.dee) == ["Trailer Y"]
    expect depot.standings("AB") == [:had_trouble, :untested]
    expect tallies(depot, "A")[0] == "Shake 1 partner On 1 of 2 trips"

    depot.mend("Y", day(7), [:shake])
    expect named(depot.dee).is_empty()
    expect depot.dee.open_tab("/fleet")
      .texts(css("tbody tr"))
      .has("A Tractor Sleeper Trouble-free 1 0")

    tab = depot.mo.open_tab("/repairs")
    for trailer in ["X", "Y"] {
      tab.click("Take back the repair of Trailer {trailer}")
      expect tab.has_text(
        css("dialog"),
        "Symptoms that only it explains will weigh on the partners",
      )
      tab.click(css("dialog button", text: "Take back"))
    }

    expect named(depot.dee) == all_in_question
  })
}

test "repairs that found nothing, or something else, clear no partner" with test_tabs {
  play(() => {
    depot = open_shaky_depot()
    found: List<Symptom> = if each(true, false) { [] } else { [:pull] }
    depot.mend("X", day(6), found)
    depot.mend("Y", day(7), found)
    expect named(depot.dee) == ["Tractor A", "Tractor C", "Tractor B"]
    expect depot.standings("ABC") == [:suspect, :had_trouble, :had_trouble]
    expect tallies(depot, "A")[0] == "Shake 2 partners On 2 of 3 trips"
  })
}

// A shook and pulled with X and with Y, and X's repair explains the first shake.
fn open_half_explained_depot() -> Depot {
  depot = open_depot()
  depot.drive("AX", day(1), [:shake, :pull])
  depot.drive("AY", day(2), [:shake, :pull])
  depot.mend("X", day(3), [:shake])
  depot
}

test "a trip's other symptoms still weigh on the partner" with test_tabs {
  play(() => {
    depot = open_half_explained_depot()
    tab = depot.dee.open_tab("/")
    expect tab.texts(css(".suspects")) == [
      "Shake No suspects",
      "Sideways pull Tractor A It pulled sideways with trailers X and Y, on 2 of 2 trips.",
      "Flickering lights No suspects",
    ]
    expect tab.texts(css(".toss-up .title")) == ["Tractor A or Trailer Y? Shake"]
    expect tallies(depot, "A")[..2]
      == ["Shake 1 partner On 1 of 2 trips", "Sideways pull 2 partners On 2 of 2 trips"]
  })
}

test "the log says which symptoms are explained, and still filters them as reported"
    with test_tabs {
  play(() => {
    tab = open_half_explained_depot().dee.open_tab("/trips")
    rows: List<Text> = [
      "Nov 22, 2026, 8:00 AM Tractor A Trailer Y Shake Sideways pull dee",
      "Nov 21, 2026, 8:00 AM Tractor A Trailer X Shake Sideways pull Discounted for Trailer X, repaired since Trailer X's repair explains the shake dee",
    ]
    expect trip_rows(tab) == rows
    tab.click(css("button:not(th *)", text: "How it went"))
    tab.click(css("label", showing: "Shake"))
    expect trip_rows(tab) == rows
  })
}

test "a line is dashed at the partner's end only for the symptom that's explained" with test_tabs {
  play(() => {
    tab = open_half_explained_depot().dee.open_tab("/")
    tab.type("Period", "All time")
    expect tab.is_visible("Before that unit's repair, or explained by its partner's")
    for (filter, ends) in [("Shake", 2), ("Pull", 1), ("All", 1)] {
      tab.click(filter)
      expect tab.count(css(".line .discounted")) == ends
      expect tab.count(css(`.line .discounted[d^="M 100"]`)) == 1
      why = if ends == 2 { ", which explains what went wrong" } else { "" }
      expect tab.name_of(css(".line:has(.discounted)"))
        == "Tractor A with Trailer X: 1 bad trip, before the trailer's repair{why}"
    }
  })
}

test "a receipt names each unit whose repair explains a symptom" with test_tabs {
  play(() => {
    depot = open_depot()
    depot.mend("A", hours_ago(1), [:shake, :pull])
    depot.mend("X", hours_ago(2), [:shake, :flicker])
    tab = depot.dee.open_tab("/report")
    fill_in_trip(tab, "A", "X", "2027-02-28T08:00")
    for symptom in ["Shake", "Flickering lights"] { tab.click(symptom) }
    tab.click("Send report")
    expect tab.is_visible(
      "Tractor A's repair explains the shake. Trailer X's repair explains the shake. Trailer X's repair explains the flickering lights."
    )
  })
}

test "a fault explains late reports of the 60 days before it, whatever else happens to its unit"
    with test_tabs {
  play(() => {
    depot = open_depot()
    depot.mend("X", day(70), [:shake])
    tab = depot.dee.open_tab("/report")

    // These are days 10 and 70.
    for (tractor, set_off, is_explained) in [
      ("A", "2026-11-30T08:00", true),
      ("B", "2026-11-30T07:59", false),
      ("C", "2027-01-29T08:00", false),
    ] {
      tab.reload()
      fill_in_trip(tab, tractor, "X", set_off)
      tab.click("Shake")
      tab.click("Send report")
      expect tab.is_visible("Thanks. Your trip has been reported.")
      expect tab.is_visible("Trailer X's repair explains the shake.") == is_explained
    }

    for step in 0..3 {
      if step == 1 { depot.mend("X", day(40)) }
      if step == 2 { depot.retire("X") }
      expect depot.standings("AB") == [:untested, :had_trouble]
      expect named(depot.dee) == ["Tractor C or Trailer X?", "Tractor B"]
    }
  })
}

test "a mechanic's ticks clear the partners on everyone's board, and survive a restart"
    with test_tabs {
  play(() => {
    depot = open_depot()
    depot.drive("AX", day(1), [:shake])
    depot.drive("BX", day(2), [:shake])
    (shop, cab) = (depot.mo.open_tab("/"), depot.dee.open_tab("/"))
    shop.click("Repair Trailer X")
    expect Symptom.all.all(it => not shop.is_checked(css("dialog [value={it.name}]")))
    for name in ["shake", "flicker"] { shop.click(css("dialog [value={name}]")) }
    shop.type("What was done?", "New axle")
    shop.type("When was it finished?", "2026-11-23T08:00")
    shop.click("Record repair")
    expect becomes_true(15s, () => cab.count(css(".suspects h3")) == 0)

    for other in [depot.dee, depot.manager] {
      again = Server.repairs.record(depot.id("X"), "New axle", day(3), [:shake, :flicker])
      expect other.send(again) fails e and e.kind is :forbidden
    }

    for is_restarted in [false, true] {
      if is_restarted {
        kill()
        start([])
      }

      for address in ["/repairs", "/fleet/{depot.id("X")}"] {
        expect depot.dee.open_tab(address).texts(css(".repairs tbody tr"))
          == ["Nov 23, 2026, 8:00 AM Trailer X New axle Shake Flickering lights mo"]
      }

      expect depot.standings("AB") == [:untested, :untested]
    }
  })
}

test "reports that race two found faults clear the sound unit in any order" {
  set_time_limit(3m)
  play(() => {
    depot = open_depot()
    trailers = ["X", "Y"]
    simulate(only: [], () => {
      _ = tasks.map_index(4, i => if i < 2 {
        depot.mend(trailers[i], hours_ago(1), [:shake])
      } else {
        depot.drive("A{trailers[i - 2]}", hours_ago(9 + i), [:shake])
      })
    })

    found = depot.dee.send(Server.board.current())
    expect found.suspects.is_empty() and found.swaps.is_empty()
    expect depot.standings("AXY") == [:untested, :untested, :untested]
  })
}
