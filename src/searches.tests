// Searching the Fleet and Repairs tables, which the page does by itself.
import test_tabs { BrowserTab, css }
import server/scenarios
import ../share/spellings { Gap, Spelling }
import ./helpers/depot { open_depot_with_lookalikes }
import ./main { play }
import ./repairs

with scenarios

// The numbers of the trailers that a table shows for this search.
fn found(tab: BrowserTab, search: Str) -> List<Text> {
  tab.type(css("input[type=search]"), search)
  scenarios.wait(1s)
  tab.texts(css("tbody .unit-link")).map(name => name.replace("Trailer ", "")).sorted()
}

test "Fleet and Repairs find a number without its dash, or with more zeros" with test_tabs {
  play(() => {
    tab = open_depot_with_lookalikes().dee.open_tab(each("/fleet", "/repairs"))
    expect found(tab, "r12") == ["R-12"]
    expect found(tab, "R-012") == ["R-12"]
    expect found(tab, "012") == ["12"]
    expect found(tab, "Trailer R012") == ["R-12"]
  })
}

test "Fleet finds a part of a number only with the zeros that it has" with test_tabs {
  play(() => {
    expect found(open_depot_with_lookalikes().dee.open_tab("/fleet"), "01") == ["5301"]
  })
}

// These are the spellings that unit_picker.tests draws for the report form.
test "Fleet and Repairs find a number, or the start of one, by any spelling" with test_tabs {
  set_time_limit(3m)
  play(() => {
    tab = open_depot_with_lookalikes().dee.open_tab(each("/fleet", "/repairs"))
    kind = each("", "Trailer ")
    for first in Gap.all {
      for second in Gap.all {
        for zeros in 0..=2 {
          gaps = (first, second, first, second)
          spelling = Spelling { is_capital: first == second, zeros: (zeros, zeros), gaps }
          expect found(tab, kind + spelling.text()).has("R-12")
        }

        expect found(tab, "{kind}r{first.text}1{second.text}").has("R-12")
      }
    }
  })
}

test "the other columns are searched as they're shown, beside a number or not" with test_tabs {
  play(() => {
    var depot = open_depot_with_lookalikes()
    depot.add(:trailer, ["S-7"], "Bay-09")
    depot.mo.send(Server.repairs.record(depot.id("12"), "Re-aligned trailer", none))
    tab = depot.dee.open_tab("/fleet")
    expect found(tab, "dry VAN") == ["W", "X", "Y", "Z"] and found(tab, "bay-09") == ["S-7"]
    expect found(tab, "bay09").is_empty() and found(tab, "bay-9").is_empty()
    expect found(tab, "s07 bay") == ["S-7"] and found(tab, "s7 van").is_empty()
    expect found(tab, "s07 trail untested") == ["S-7"] and found(tab, "r012 r01").is_empty()
    expect found(tab, "-") == ["5301", "A", "R-12", "S-7"]  // Two are "Trouble-free".

    tab.click("Repairs")
    expect found(tab, "fixed mo") == ["12", "5301", "R-12"] and found(tab, "realigned").is_empty()
    expect found(tab, "trailer") == ["12", "12", "5301", "R-12"]
    expect found(tab, "trail") == ["12"] and found(tab, "r12 fixed") == ["R-12"]
  })
}

test "a search keeps to the table's filter and order" with test_tabs {
  play(() => {
    var depot = open_depot_with_lookalikes()
    depot.add(:tractor, ["R12"])
    tab = depot.dee.open_tab("/fleet")
    _ = found(tab, "r 1-2")
    tab.click(css("th button", showing: "Kind"))
    expect tab.texts(css("tbody .unit-link")) == ["R12", "12", "R-12"]
    tab.click(css("button:not(th *)", text: "Kind"))
    tab.click(css("label", showing: "Trailer"))
    expect found(tab, "r12") == ["R-12"]
  })
}
