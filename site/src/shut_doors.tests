// What the page does with a door that can't open all the way.
import test_tabs { BrowserTab, css }
import ./drawing/bricks { camera_at, outline }
import ./rules/fixtures { box, empty_rooms, three_seater }
import ./rules/home { Area, Door, Home, Length }
import ./rules/sofa { Sofa }
import ./rules/vector { Vector }
import ./visits {
  drawn_sofa, enter, find_a_way, open_fields, open_with, save_from_another_tab, text_of,
}

with test_tabs

const comes_off = "Take off Front door It can't open all the way."
const stays_on = "No door comes off"
const stands_open = "While it’s on, the open door takes up 4 cm of the width."

fn shut_by(thing: Str) -> Text {
  "It can't open all the way, because of {thing}, so it counts as shut."
}

fn with_radiator(depth: Length) -> Home {
  radiator = Area { name: "Radiator", x: 322, y: 90, width: 60, depth, height: 70 }
  Home { ..empty_rooms, obstacles: [radiator] }
}

test "with a radiator behind the door, there's no route unless the door may come off" {
  set_time_limit(300s)
  tab = open_with(with_radiator(19), sofa: three_seater)
  tab.click("Take doors off their hinges")
  find_a_way(tab)
  expect text_of(tab, "#verdict") == "No route was found."
}

fn leaf_on_plan(tab: BrowserTab) -> List<Text> {
  ["x", "y", "width", "height"].filter_map(name => tab.attribute(css(".leaf"), name))
}

fn door_in_3d(tab: BrowserTab) -> Text? {
  tab.attribute(css("#model .made-of-door.shade-0"), "points")
}

test "both pictures draw a door that can't open in its doorway, and with no swing" {
  tab = open_with(with_radiator(15))
  expect leaf_on_plan(tab) == ["312", "105", "90", "4"] and tab.count(css(".door path")) == 1
  save_from_another_tab(tab, with_radiator(19))
  expect leaf_on_plan(tab) == ["300", "105", "12", "90"] and tab.count(css(".door path")) == 0
  corners = [(300, 105), (312, 105), (312, 195), (300, 195)]
  top = corners.map(((x, y)) => outline(camera_at(-24.0, 42.0), [
    Vector(F64(10 * x), F64(10 * y), 2030.0),
  ]))
  expect door_in_3d(tab)?.split(' ').list().map(it => "{it}").sorted() == top.sorted()
}

test "a door that's shut is out of the way of a route that passes it by, and stays on" {
  set_time_limit(300s)
  var home = empty_rooms
  home.rooms.push(Area { name: "Closet", x: 420, y: 18, width: 90, depth: 60, height: 240 })
  home.doors.push(Door {
    name: "Closet door",
    room: 1,
    side: :north,
    offset: 118,
    width: 70,
    height: 200,
    hinge: :near,
    opens_inward: true,
  })

  home.obstacles.push(Area { name: "Crate", x: 450, y: 90, width: 20, depth: 10, height: 30 })
  tab = open_with(home, sofa: three_seater)
  if each(true, false) { tab.click("Take doors off their hinges") }
  find_a_way(tab)
  expect text_of(tab, "#verdict") == "It fits."
  expect text_of(tab, "#preparations li") == "The legs stay on | {stays_on}"
}

// What a search that succeeds says about doors, and what the Front door's fields say.
fn said_of_doors(home: Home, sofa: Sofa) -> (Text, Text) {
  tab = open_with(home, sofa: sofa)
  find_a_way(tab)
  expect text_of(tab, "#verdict") == "It fits."
  doors = tab.texts(css("#preparations li")).filter(it => not it.contains("legs"))
  open_fields(tab, "Front door")
  (doors.join(" | "), text_of(tab, "#opening"))
}

test "a door comes off for a radiator that reaches into its swing, and not for one that touches" {
  set_time_limit(300s)
  depth = each(19, 16, 15)
  expect said_of_doors(with_radiator(depth), three_seater)
    == if depth == 15 { (stays_on, stands_open) } else { (comes_off, shut_by("Radiator")) }
}

test "it stays on if it opens away from the radiator" {
  set_time_limit(300s)
  var home = with_radiator(19)
  home.doors[0].opens_inward = true
  expect said_of_doors(home, three_seater) == (stays_on, stands_open)
}

test "it comes off in a hall that's narrower than it is" {
  set_time_limit(300s)
  var home = empty_rooms
  width = each(89, 90)
  home.rooms[1] = Area { ..home.rooms[1], width, depth: 300 }
  expect said_of_doors(home, box)
    == if width == 89 { (comes_off, shut_by("the wall")) } else { (stays_on, stands_open) }
}

test "it comes off under a ceiling that's lower than it is" {
  set_time_limit(300s)
  var home = empty_rooms
  home.rooms[1].height = each(202, 203)
  expect said_of_doors(home, box)
    == if home.rooms[1].height == 202 {
      (comes_off, shut_by("the ceiling of Hall"))
    } else {
      (stays_on, stands_open)
    }
}

test "it comes off for a post that's inside the quarter circle, and not for one in the corner" {
  set_time_limit(300s)
  away = each(63, 64)
  post = Area { name: "Post", x: 312 + away, y: 105 + away, width: 10, depth: 10, height: 100 }
  expect said_of_doors(Home { ..empty_rooms, obstacles: [post] }, box)
    == if away == 63 { (comes_off, shut_by("Post")) } else { (stays_on, stands_open) }
}

test "the door's fields follow each edit, and refuse nothing" {
  var home = with_radiator(19)
  home.rooms[0].height = 203
  tab = open_with(home)
  open_fields(tab, "Front door")
  expect text_of(tab, "#opening") == shut_by("Radiator")
  expect tab.count(css("#problem, [aria-invalid=true]")) == 0
  tab.click("Opens into Outside")
  expect text_of(tab, "#opening") == stands_open
  enter(tab, "Height in the frame", "204")
  expect text_of(tab, "#opening") == shut_by("the ceiling of Outside")
  tab.type("Hinges", "No door")
  expect tab.count(css("#opening")) == 0
}

test "by hand, a shut door stops the sofa short of the doorway, and is then listed once" {
  set_time_limit(120s)
  tab = open_with(with_radiator(19), sofa: box)
  tab.click("Steer it myself")
  for _ in 0..10 { tab.click("Right") }
  expect text_of(tab, "#progress") == "Stopped by Front door."
  expect drawn_sofa(tab) == [239.0, 125.0, 299.0, 175.0]
  expect text_of(tab, "#plan .mark") == "1.0 cm"
  tab.click("Take off Front door")
  expect text_of(tab, "#doors-off li") == "Front door It can't open all the way."
  expect tab.count(css(".door.off")) == 1 and tab.count(css(".made-of-door")) == 0
  for _ in 0..8 { tab.click("Right") }
  tab.click("Replay my route")
  expect text_of(tab, "#preparations li") == comes_off
}
