// Searching the Fleet and Repairs tables, which the page does by itself.
import test_tabs { BrowserTab, css }
import server/scenarios
import ../share/spellings { Gap, Spelling }
import ./helpers/browsing { Listing, search_in, units_found }
import ./helpers/depot { open_depot_with_lookalikes }
import ./main { play }
import ./repairs

with scenarios

// This is the same for Fleet and Repairs, which name and order their trailers differently.
fn numbers_found(tab: BrowserTab, listing: Listing, search: Str) -> List<Text> {
  units_found(tab, listing, search).map(name => name.replace("Trailer ", "")).sorted()
}

test "Fleet and Repairs find a number without its dash, or with more zeros" with test_tabs {
  play(() => {
    listing = each(Listing.fleet, Listing.repairs)
    tab = open_depot_with_lookalikes().dee.open_tab("/{listing.name}")
    expect numbers_found(tab, listing, "r12") == ["R-12"]
    expect numbers_found(tab, listing, "R-012") == ["R-12"]
    expect numbers_found(tab, listing, "012") == ["12"]
    expect numbers_found(tab, listing, "Trailer R012") == ["R-12"]
  })
}

test "Fleet finds a part of a number only with the zeros that it has" with test_tabs {
  play(() => {
    tab = open_depot_with_lookalikes().dee.open_tab("/fleet")
    expect numbers_found(tab, :fleet, "01") == ["5301"]
  })
}

// These are the spellings that unit_picker.tests draws for the report form.
test "Fleet and Repairs find a number, or the start of one, by any spelling" with test_tabs {
  set_time_limit(3m)
  play(() => {
    listing = each(Listing.fleet, Listing.repairs)
    tab = open_depot_with_lookalikes().dee.open_tab("/{listing.name}")
    kind = each("", "Trailer ")
    for first in Gap.all {
      for second in Gap.all {
        for zeros in 0..=2 {
          gaps = (first, second, first, second)
          spelling = Spelling { is_capital: first == second, zeros: (zeros, zeros), gaps }
          expect numbers_found(tab, listing, kind + spelling.text()).has("R-12")
        }

        expect numbers_found(tab, listing, "{kind}r{first.text}1{second.text}").has("R-12")
      }
    }
  })
}

test "the other columns are searched as they're shown, beside a number or not" with test_tabs {
  play(() => {
    var depot = open_depot_with_lookalikes()
    depot.add(:trailer, ["S-7"], "Bay-09")
    depot.mo.send(Server.repairs.record(depot.id("12"), "Re-aligned trailer", none))
    tab = depot.dee.open_tab("/fleet")
    expect numbers_found(tab, :fleet, "dry VAN") == ["W", "X", "Y", "Z"]
    expect numbers_found(tab, :fleet, "bay-09") == ["S-7"]
    expect numbers_found(tab, :fleet, "bay09").is_empty()
    expect numbers_found(tab, :fleet, "bay-9").is_empty()
    expect numbers_found(tab, :fleet, "s07 bay") == ["S-7"]
    expect numbers_found(tab, :fleet, "s7 van").is_empty()
    expect numbers_found(tab, :fleet, "s07 trail untested") == ["S-7"]
    expect numbers_found(tab, :fleet, "r012 r01").is_empty()

    // Two are "Trouble-free".
    expect numbers_found(tab, :fleet, "-") == ["5301", "A", "R-12", "S-7"]

    tab.click("Repairs")
    expect numbers_found(tab, :repairs, "fixed mo") == ["12", "5301", "R-12"]
    expect numbers_found(tab, :repairs, "realigned").is_empty()
    expect numbers_found(tab, :repairs, "trailer") == ["12", "12", "5301", "R-12"]
    expect numbers_found(tab, :repairs, "trail") == ["12"]
    expect numbers_found(tab, :repairs, "r12 fixed") == ["R-12"]
  })
}

test "a word is also looked for without its thousands' marks, and with a point for a comma"
    with test_tabs {
  play(() => {
    var depot = open_depot_with_lookalikes()
    depot.add(:trailer, ["S-7"], "Takes 1,200 lb, 2.5 m, 0.125 t")
    depot.add(:trailer, ["S-8"], "Takes 1200.5 lb, 25 m, 0125")
    tab = depot.dee.open_tab("/fleet")
    for search in ["5,301", "5.301"] { expect numbers_found(tab, :fleet, search) == ["5301"] }
    expect numbers_found(tab, :fleet, "1,200") == ["S-7", "S-8"]
    for search in ["1200", "1,200.5", "1.200,5"] {
      expect numbers_found(tab, :fleet, search) == ["S-8"]
    }

    for search in ["2,5", "0,125"] { expect numbers_found(tab, :fleet, search) == ["S-7"] }
  })
}

test "a column that's hidden is still searched, and Reset ends a search" with test_tabs {
  play(() => {
    tab = open_depot_with_lookalikes().dee.open_tab("/fleet")
    tab.click("Columns")
    tab.click(css("label", showing: "Description"))
    tab.press("escape")
    expect numbers_found(tab, :fleet, "sleeper") == ["A", "B", "C", "D"]
    expect numbers_found(tab, :fleet, "sleeper van").is_empty()
    expect tab.is_visible("Try other words, or fewer filters.")
    tab.click("Reset")
    expect tab.count(css("tbody .unit-link")) == 11
  })
}

test "a search keeps to the table's filter and order" with test_tabs {
  play(() => {
    var depot = open_depot_with_lookalikes()
    depot.add(:tractor, ["R12"])
    tab = depot.dee.open_tab("/fleet")
    search_in(tab, :fleet, "r 1-2")
    tab.click(css("th button", showing: "Kind"))
    expect tab.texts(css("tbody .unit-link")) == ["R12", "12", "R-12"]
    tab.click(css("button:not(th *)", text: "Kind"))
    tab.click(css("label", showing: "Trailer"))
    expect numbers_found(tab, :fleet, "r12") == ["R-12"]
  })
}
