// Helpers for the page tests that search, and read the answer.
import test_tabs { BrowserTab, becomes_true, css }
import ./visits { text_of }

pub const no_route = "No route was found."

// What `search_for_doors` gives if no door comes off, and if the Front door does as it can't open.
pub const stays_on = "It fits. | No door comes off"
pub const comes_off = "It fits. | Take off Front door It can't open all the way."

pub fn find_a_way(tab: BrowserTab) {
  tab.click("Find a way in")
  expect becomes_true(60s, () => not tab.is_visible("Stop"))
}

// Searches, and gives the verdict with all that's said of the legs and the doors.
pub fn search(tab: BrowserTab) -> Text {
  find_a_way(tab)
  text_of(tab, "#verdict, #preparations li")
}

// The same, without what's said of the legs.
pub fn search_for_doors(tab: BrowserTab) -> Text {
  search(tab).split_text(" | ").list().filter(it => not it.contains("legs")).join(" | ")
}

pub fn directions_shown(tab: BrowserTab) -> List<Text> { tab.texts(css("#directions li")) }
