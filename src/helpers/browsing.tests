// What scenes do in a tab, and read back from it.
import test_tabs { BrowserTab, css }

pub fn sign_in_by_form(tab: BrowserTab, name: Str, password: Str) {
  tab.type("Email", "{name}@example.com")
  tab.type("Password", password)
  tab.click("Sign in")
}

pub fn fill_in_trip(tab: BrowserTab, tractor: Str, trailer: Str, set_off: Str) {
  tab.type("Tractor", tractor)
  tab.type("Trailer", trailer)
  tab.type("When did you set off?", set_off)
}

pub fn trip_rows(tab: BrowserTab) -> List<Text> { tab.texts(css(".trips tbody tr")) }
