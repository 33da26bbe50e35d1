import test_tabs { BrowserTab, css, open_tab, role }
import ../rules/fixtures { two_rooms }
import ../rules/home { Area }
import ../visits { find_a_way, open_with, text_of }

with test_tabs

fn open_first_page() -> BrowserTab {
  tab = open_tab("/")
  tab.set_frame_rate(5)
  tab
}

// Shows the fields of the sofa, or of a room, a doorway or an obstacle.
fn open_fields(tab: BrowserTab, thing: Str) {
  if thing == "Sofa" { return tab.click("Sofa") }
  tab.click("Home")
  row = role(:button, thing)
  if tab.attribute(row, "aria-expanded") != "true" { tab.click(row) }
}

fn shows_an_outcome(tab: BrowserTab) -> Bool {
  tab.count(css(".verdict-found, .verdict-not_found, .timeline, .trail, .mark")) > 0
}

test "half a centimeter gets no verdict, and one click searches once it's mended" {
  set_time_limit(120s)
  tab = open_first_page()
  open_fields(tab, "Sofa")
  tab.type("Length", "260.5")
  find_a_way(tab)
  expect not shows_an_outcome(tab)
  expect tab.value("Length") == "260.5" and tab.is_visible("Enter a whole number from 1 to 400.")
  tab.type("Length", "261")
  find_a_way(tab)
  expect text_of(tab, "#verdict") == "No route was found."
}

test "a wall that can't be made that thick gets no verdict" {
  var home = two_rooms(110)
  home.rooms.push(Area { name: "Closet", x: 200, y: 150, width: 70, depth: 60, height: 250 })
  tab = open_with(home)
  open_fields(tab, "Den door")
  tab.type("Wall thickness", "40")
  find_a_way(tab)
  expect not shows_an_outcome(tab)
  expect tab.value("Wall thickness") == "40"
}
