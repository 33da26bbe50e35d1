// What the page does with a door that can't open all the way.
import test_tabs { BrowserTab, css }
import ./drawing/bricks { camera_at, outline }
import ./rules/fixtures { box, empty_rooms, three_seater }
import ./rules/home { Area, Door, Home, Length }
import ./rules/sofa { Sofa }
import ./rules/vector { Vector }
import ./verdicts { comes_off, no_route, search, search_for_doors, stays_on }
import ./visits { drawn_sofa, enter, open_fields, open_with, save_from_another_tab, text_of }

with test_tabs

const stands_open = "While it’s on, the open door takes up 4 cm of the width."

fn shut_by(thing: Str) -> Text {
  "It can't open all the way, because of {thing}, so it counts as shut."
}

fn with_radiator(depth: Length) -> Home {
  radiator = Area { name: "Radiator", x: 322, y: 90, width: 60, depth, height: 70 }
  Home { ..empty_rooms, obstacles: [radiator] }
}

test "with a radiator behind the door, there's no route unless the door may come off" {
  set_time_limit(300s)
  tab = open_with(with_radiator(19), sofa: three_seater)
  tab.click("Take doors off their hinges")
  expect search(tab) == no_route
}

fn leaf_on_plan(tab: BrowserTab) -> List<Text> {
  ["x", "y", "width", "height"].filter_map(name => tab.attribute(css(".leaf"), name))
}

fn door_in_3d(tab: BrowserTab) -> Text? {
  tab.attribute(css("#model .made-of-door.shade-0"), "points")
}

test "both pictures draw a door that can't open in its doorway, and with no swing" {
  tab = open_with(with_radiator(15))
  expect leaf_on_plan(tab) == ["312", "105", "90", "4"] and tab.count(css(".door path")) == 1
  save_from_another_tab(tab, with_radiator(19))
  expect leaf_on_plan(tab) == ["300", "105", "12", "90"] and tab.count(css(".door path")) == 0
  corners = [(300, 105), (312, 105), (312, 195), (300, 195)]
  top = corners.map(((x, y)) => outline(camera_at(-24.0, 42.0), [
    Vector(F64(10 * x), F64(10 * y), 2030.0),
  ]))
  expect door_in_3d(tab)?.split(' ').list().map(it => "{it}").sorted() == top.sorted()
}

test "a door that's shut is out of the way of a route that passes it by, and stays on" {
  set_time_limit(300s)
  var home = empty_rooms
  home.rooms.push(Area { name: "Closet", x: 420, y: 18, width: 90, depth: 60, height: 240 })
  home.doors.push(Door {
    name: "Closet door",
    room: 1,
    side: :north,
    offset: 118,
    width: 70,
    height: 200,
    hinge: :near,
    opens_inward: true,
  })

  home.obstacles.push(Area { name: "Crate", x: 450, y: 90, width: 20, depth: 10, height: 30 })
  tab = open_with(home, sofa: three_seater)
  if each(true, false) { tab.click("Take doors off their hinges") }
  expect search(tab) == "It fits. | The legs stay on | No door comes off"
}

// The Front door comes off, and its fields name what's in its way. With nothing there, it stays on.
fn expect_in_way_of_door(home: Home, sofa: Sofa, thing: Str?) {
  tab = open_with(home, sofa: sofa)
  expect search_for_doors(tab) == if thing is none { stays_on } else { comes_off }
  open_fields(tab, "Front door")
  expect text_of(tab, "#opening") == (thing.map(it => shut_by(it)) else stands_open)
}

test "a door comes off for a radiator that reaches into its swing, and not for one that touches" {
  set_time_limit(300s)
  (depth, thing) = each<(Length, Str?)>((19, "Radiator"), (16, "Radiator"), (15, none))
  expect_in_way_of_door(with_radiator(depth), three_seater, thing)
}

test "it stays on if it opens away from the radiator" {
  set_time_limit(300s)
  var home = with_radiator(19)
  home.doors[0].opens_inward = true
  expect_in_way_of_door(home, three_seater, none)
}

test "it comes off in a hall that's narrower than it is" {
  set_time_limit(300s)
  var home = empty_rooms
  (width, thing) = each<(Length, Str?)>((89, "the wall"), (90, none))
  home.rooms[1] = Area { ..home.rooms[1], width, depth: 300 }
  expect_in_way_of_door(home, box, thing)
}

test "it comes off under a ceiling that's lower than it is" {
  set_time_limit(300s)
  var home = empty_rooms
  (height, thing) = each<(Length, Str?)>((202, "the ceiling of Hall"), (203, none))
  home.rooms[1].height = height
  expect_in_way_of_door(home, box, thing)
}

test "it comes off for a post that's inside the quarter circle, and not for one in the corner" {
  set_time_limit(300s)
  (away, thing) = each<(Int, Str?)>((63, "Post"), (64, none))
  post = Area { name: "Post", x: 312 + away, y: 105 + away, width: 10, depth: 10, height: 100 }
  expect_in_way_of_door(Home { ..empty_rooms, obstacles: [post] }, box, thing)
}

test "the door's fields follow each edit, and refuse nothing" {
  var home = with_radiator(19)
  home.rooms[0].height = 203
  tab = open_with(home)
  open_fields(tab, "Front door")
  expect text_of(tab, "#opening") == shut_by("Radiator")
  expect tab.count(css("#problem, [aria-invalid=true]")) == 0
  tab.click("Opens into Outside")
  expect text_of(tab, "#opening") == stands_open
  enter(tab, "Height in the frame", "204")
  expect text_of(tab, "#opening") == shut_by("the ceiling of Outside")
  tab.type("Hinges", "No door")
  expect tab.count(css("#opening")) == 0
}

test "by hand, a shut door stops the sofa short of the doorway, and is then listed once" {
  set_time_limit(120s)
  tab = open_with(with_radiator(19), sofa: box)
  tab.click("Steer it myself")
  for _ in 0..10 { tab.click("Right") }
  expect text_of(tab, "#progress") == "Stopped by Front door."
  expect drawn_sofa(tab) == [239.0, 125.0, 299.0, 175.0]
  expect text_of(tab, "#plan .mark") == "1.0 cm"
  tab.click("Take off Front door")
  expect text_of(tab, "#doors-off li") == "Front door It can't open all the way."
  expect tab.count(css(".door.off")) == 1 and tab.count(css(".made-of-door")) == 0
  for _ in 0..8 { tab.click("Right") }
  tab.click("Replay my route")
  expect text_of(tab, "#verdict, #preparations li") == comes_off
}
