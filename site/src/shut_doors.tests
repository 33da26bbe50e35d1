// What the page does with a door that can't open all the way.
import test_tabs { BrowserTab, css }
import ./drawing/bricks { camera_at, outline }
import ./rules/examples { HomeExample, SofaExample }
import ./rules/home { Area, Door, Home, Length }
import ./rules/vector { Vector }
import ./visits { find_a_way, open_with, save_from_another_tab, text_of }

with test_tabs

// The Hall's top left corner is at (312, 90). The Front door is 90 wide and 203 high, and opens
// into the Hall from hinges at (312, 105).
const empty_rooms = HomeExample.two_rooms.home()
const three_seater = SofaExample.three_seater.sofa()

fn with_radiator(depth: Length) -> Home {
  radiator = Area { name: "Radiator", x: 322, y: 90, width: 60, depth, height: 70 }
  Home { ..empty_rooms, obstacles: [radiator] }
}

test "with a radiator behind the door, there's no route unless the door may come off" {
  set_time_limit(300s)
  tab = open_with(with_radiator(19), sofa: three_seater)
  tab.click("Take doors off their hinges")
  find_a_way(tab)
  expect text_of(tab, "#verdict") == "No route was found."
}

fn leaf_on_plan(tab: BrowserTab) -> List<Text> {
  ["x", "y", "width", "height"].filter_map(name => tab.attribute(css(".leaf"), name))
}

fn door_in_3d(tab: BrowserTab) -> Text? {
  tab.attribute(css("#model .made-of-door.shade-0"), "points")
}

test "both pictures draw a door that can't open in its doorway, and with no swing" {
  tab = open_with(with_radiator(15))
  expect leaf_on_plan(tab) == ["312", "105", "90", "4"] and tab.count(css(".door path")) == 1
  save_from_another_tab(tab, with_radiator(19))
  expect leaf_on_plan(tab) == ["300", "105", "12", "90"] and tab.count(css(".door path")) == 0
  corners = [(300, 105), (312, 105), (312, 195), (300, 195)]
  top = corners.map(((x, y)) => outline(camera_at(-24.0, 42.0), [
    Vector(F64(10 * x), F64(10 * y), 2030.0),
  ]))
  expect door_in_3d(tab)?.split(' ').list().map(it => "{it}").sorted() == top.sorted()
}

test "a door that's shut is out of the way of a route that passes it by, and stays on" {
  set_time_limit(300s)
  var home = empty_rooms
  home.rooms.push(Area { name: "Closet", x: 420, y: 18, width: 90, depth: 60, height: 240 })
  home.doors.push(Door {
    name: "Closet door",
    room: 1,
    side: :north,
    offset: 118,
    width: 70,
    height: 200,
    hinge: :near,
    opens_inward: true,
  })

  home.obstacles.push(Area { name: "Crate", x: 450, y: 90, width: 20, depth: 10, height: 30 })
  tab = open_with(home, sofa: three_seater)
  if each(true, false) { tab.click("Take doors off their hinges") }
  find_a_way(tab)
  expect text_of(tab, "#verdict") == "It fits."
  expect text_of(tab, "#preparations li") == "The legs stay on | No door comes off"
}
