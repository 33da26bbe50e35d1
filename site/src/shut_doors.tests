// What the page does with a door that can't open all the way.
import test_tabs { BrowserTab }
import ./rules/examples { HomeExample, SofaExample }
import ./rules/home { Area, Home, Length }
import ./visits { find_a_way, open_with, text_of }

with test_tabs

// The Hall's top left corner is at (312, 90). The Front door is 90 wide and 203 high, and opens
// into the Hall from hinges at (312, 105).
const empty_rooms = HomeExample.two_rooms.home()
const three_seater = SofaExample.three_seater.sofa()

fn with_radiator(depth: Length) -> Home {
  radiator = Area { name: "Radiator", x: 322, y: 90, width: 60, depth, height: 70 }
  Home { ..empty_rooms, obstacles: [radiator] }
}

test "with a radiator behind the door, there's no route unless the door may come off" {
  set_time_limit(300s)
  tab = open_with(with_radiator(19), sofa: three_seater)
  tab.click("Take doors off their hinges")
  find_a_way(tab)
  expect text_of(tab, "#verdict") == "No route was found."
}
