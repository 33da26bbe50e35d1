import test_tabs { BrowserTab, css, open_tab, role }
import ../rules/fixtures { two_rooms }
import ../rules/home { Area, Home }
import ../visits { find_a_way, open_with, text_of }

with test_tabs

fn open_first_page() -> BrowserTab {
  tab = open_tab("/")
  tab.set_frame_rate(5)
  tab
}

// Shows the fields of the sofa, or of a room, a doorway or an obstacle.
fn open_fields(tab: BrowserTab, thing: Str) {
  if thing == "Sofa" { return tab.click("Sofa") }
  tab.click("Home")
  row = role(:button, thing)
  if tab.attribute(row, "aria-expanded") != "true" { tab.click(row) }
}

fn shows_an_outcome(tab: BrowserTab) -> Bool {
  tab.count(css(".verdict-found, .verdict-not_found, .timeline, .trail, .mark")) > 0
}

test "half a centimeter gets no verdict, and one click searches once it's mended" {
  set_time_limit(120s)
  tab = open_first_page()
  open_fields(tab, "Sofa")
  tab.type("Length", "260.5")
  find_a_way(tab)
  expect not shows_an_outcome(tab)
  expect tab.value("Length") == "260.5" and tab.is_visible("Enter a whole number from 1 to 400.")
  tab.type("Length", "261")
  find_a_way(tab)
  expect text_of(tab, "#verdict") == "No route was found."
}

test "a wall that can't be made that thick gets no verdict" {
  var home = two_rooms(110)
  home.rooms.push(Area { name: "Closet", x: 200, y: 150, width: 70, depth: 60, height: 250 })
  tab = open_with(home)
  open_fields(tab, "Den door")
  tab.type("Wall thickness", "40")
  find_a_way(tab)
  expect not shows_an_outcome(tab)
  expect tab.value("Wall thickness") == "40"
}

fn furnished_rooms() -> Home {
  chest = Area { name: "Chest", x: 570, y: 0, width: 20, depth: 25, height: 60 }
  Home { ..two_rooms(110), obstacles: [chest] }
}

// The fields are found on the page, so that one that's added later is tried too.
fn labels_shown(tab: BrowserTab) -> List<Text> {
  var labels = List<Text>()
  for n in 1..=tab.count(css(".fields > *")) {
    input = css(".fields > :nth-child({n}) input[inputmode]")
    if tab.count(input) == 1 { labels.push(tab.name_of(input)) }
  }

  expect labels.size == tab.count(css("input[inputmode]")) and labels.size >= 3
  labels
}

// A second tab only knows what was saved, so its fields show the numbers in use.
test "whatever is typed in any field, a route shows just while the field holds the number used" {
  set_time_limit(300s)
  tab = open_with(furnished_rooms())
  witness = open_first_page()
  thing = each("Sofa", "Porch", "Chest", "Den door")
  key = each("end", "enter", "tab")
  find_a_way(tab)
  open_fields(tab, thing)
  open_fields(witness, thing)
  for label in labels_shown(tab) {
    used = witness.value(label)
    for text in ["{used}.5", "{used},5", "{used} cm", "", "-1", "2001", "7"] {
      tab.type(label, text)
      tab.press(key)
      expect tab.value(label) == text and not shows_an_outcome(tab)
      expect witness.value(label) == if text == "7" and key != "end" { "7" } else { used }
      tab.type(label, used)
      tab.press(key)
      expect witness.value(label) == used and shows_an_outcome(tab)
    }
  }
}
