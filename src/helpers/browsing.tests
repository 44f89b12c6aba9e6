// What scenes do in a tab, and read back from it.
import test_tabs { BrowserTab, css, open_blank_tab }
import server/scenarios

pub fn sign_in_by_form(tab: BrowserTab, name: Str, password: Str) {
  tab.type("Email", "{name}@example.com")
  tab.type("Password", password)
  tab.click("Sign in")
}

// Signs them in at that address, on a device in that time zone.
pub fn open_tab_in(zone: Str, name: Str, address: Str) -> BrowserTab {
  tab = open_blank_tab()
  tab.set_time_zone(zone)
  tab.visit(address)
  sign_in_by_form(tab, name, "a-password")
  tab
}

pub fn fill_in_trip(tab: BrowserTab, tractor: Str, trailer: Str, set_off: Str) {
  tab.type("Tractor", tractor)
  tab.type("Trailer", trailer)
  tab.type("When did you set off?", set_off)
}

pub fn trip_rows(tab: BrowserTab) -> List<Text> { tab.texts(css(".trips tbody tr")) }

// The titles of the drawing's lines, sorted.
pub fn line_titles(tab: BrowserTab) -> List<Text> {
  List
    .filled_by(tab.count(css(".line")), i => tab.name_of(css(".line:nth-of-type({i + 1})")))
    .sorted()
}

// ## Searching

// The tables that have a search box. A unit's screen has both its trips and its repairs.
pub table Listing | label: Str {
  fleet           | "Units"
  repairs         | "Repairs"
  trips           | "Trips"
}

// Types in that table's search box, and waits for its rows.
pub fn search_in(tab: BrowserTab, listing: Listing, search: Str) {
  tab.type(css(":has(> [aria-label={listing.label}]) input[type=search]"), search)
  scenarios.wait(1s)
}

// The units that the table links to for this search, from the top. Fleet shows just their numbers.
pub fn units_found(tab: BrowserTab, listing: Listing, search: Str) -> List<Text> {
  search_in(tab, listing, search)
  tab.texts(css("[aria-label={listing.label}] tbody .unit-link"))
}
