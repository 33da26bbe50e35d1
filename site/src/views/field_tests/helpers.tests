// Helpers for the tests of the fields.
import test_tabs { BrowserTab, css }
import ../../rules/fixtures { two_rooms }
import ../../rules/home { Area, Home }
import ../../visits { text_of }

pub fn shows_an_outcome(tab: BrowserTab) -> Bool {
  tab.count(css(".verdict-found, .verdict-not_found, .timeline, .trail, .mark")) > 0
}

pub fn refusals(tab: BrowserTab) -> Text {
  text_of(tab, "label:has([aria-invalid=true]) .field-error")
}

pub fn length_from_1_to(most: Int) -> Text {
  "Enter a length from 1 to {most} cm, such as 60, 60.5 or 24 in."
}

pub fn can_search(tab: BrowserTab) -> Bool {
  tab.click("Find a way in")
  has_started = tab.is_visible("Stop")
  if has_started { tab.click("Stop") }
  has_started
}

pub fn furnished_rooms() -> Home {
  chest = Area { name: "Chest", x: 570, y: 0, width: 20, depth: 25, height: 60 }
  Home { ..two_rooms(110), obstacles: [chest] }
}

// The fields are found on the page, so that one that's added later is tried too.
pub fn labels_shown(tab: BrowserTab) -> List<Text> {
  var labels = List<Text>()
  for n in 1..=tab.count(css(".fields > *")) {
    input = css(".fields > :nth-child({n}) input[inputmode]")
    if tab.count(input) == 1 { labels.push(tab.name_of(input)) }
  }

  expect labels.size == tab.count(css("input[inputmode]")) and labels.size >= 3
  labels
}
