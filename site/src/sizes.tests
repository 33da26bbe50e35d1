// What a typed size does to the rest of the plan, and so to the verdict.
import json
import test_tabs { BrowserTab }
import ./rules/examples { HomeExample, SofaExample }
import ./rules/fixtures { apartment, house, three_seater }
import ./rules/home { Area, Home }
import ./rules/home_and_sofa { Project }
import ./verdicts { no_route, search }
import ./visits {
  drag_on_plan, enter, enter_for, open_editor, open_fields, open_first_page, open_with, text_of,
}

with test_tabs

fn draw_obstacle(tab: BrowserTab, from: (Int, Int), to: (Int, Int), height: Str) {
  tab.click("Obstacle")
  drag_on_plan(tab, from, to)
  enter(tab, "Height", height)
}

fn saved_home(tab: BrowserTab) -> Home {
  json.decode<Project>(tab.stored(:local, "project") else "").home
}

// Its left, top, width and depth.
fn outline_of(area: Area) -> (Int, Int, Int, Int) { (area.x, area.y, area.width, area.depth) }

fn drawn_obstacle(tab: BrowserTab) -> (Int, Int, Int, Int) {
  outline_of(saved_home(tab).obstacles[1])
}

// The rooms that a doorway joins, how far along the Hall it begins, and how thick its wall is.
fn doorway(home: Home, index: Size) -> Text {
  (door, hall) = (home.doors[index], home.rooms[1].rect())
  opening = home.opening(index) else return "no room"
  along = opening.rect.span(door.side).0 - hall.span(door.side).0
  thickness = min(opening.rect.width(), opening.rect.depth())
  "{home.room_name(door.room)} to {home.room_name(opening.beyond)}, at {along}, through {thickness}"
}

test "the front door still leads to the hall, whatever the living room's depth" {
  set_time_limit(300s)
  (sofa, found) = each(
    (SofaExample.chesterfield, no_route),
    (SofaExample.three_seater, "It fits. | Take the legs off | Take off Living room door"),
  )

  tab = open_with(apartment, sofa: sofa.sofa())
  depth = each(450, 350, 422, 280)
  enter_for(tab, "Living room", "Top to bottom", "{depth}")
  home = saved_home(tab)
  expect home.rooms[2].depth == depth and text_of(tab, "#problem") == ""
  expect doorway(home, 0) == "Landing to Hall, at 8, through 12"
  expect doorway(home, 1) == "Hall to Living room, at 240, through 12"
  expect search(tab) == found
  tab.click("Undo")
  expect saved_home(tab) == apartment
}

test "the living room gives way at its top for its depth and for a wall, with its bookcase" {
  tab = open_first_page()
  for (thing, field, number, top) in [
    ("Living room", "Top to bottom", "200", 110),
    ("Living room door", "Wall thickness", "30", 92),
  ] {
    enter_for(tab, thing, field, number)
    home = saved_home(tab)
    expect outline_of(home.rooms[2]) == (292, top, 420, 200)
    expect outline_of(home.obstacles[0]) == (292, top, 32, 130)
    expect home.rooms[..2] == apartment.rooms[..2]
  }
}

test "a hall that's a centimeter too narrow for its doorway is taken, and the doorway can slide" {
  tab = open_first_page()
  enter_for(tab, "Hall", "Top to bottom", "100")
  expect saved_home(tab).rooms[1].depth == 100 and text_of(tab, "#problem") == ""
  enter(tab, "Top to bottom", "99")
  expect outline_of(saved_home(tab).rooms[1]) == (292, 322, 420, 99)
  expect text_of(tab, "#problem") == "Front door doesn't have a room on both sides."
  open_fields(tab, "Front door")
  tab.click("Slide it to where it fits")
  expect tab.value("From top of Landing") == "129" and text_of(tab, "#problem") == ""
}

test "a side room's width doesn't pull the stairs into the hall" {
  tab = open_with(house)
  open_fields(tab, "Hall")
  tab.click("Below")
  enter(tab, "Left to right", each("180", "250"))
  expect saved_home(tab).rooms[..5] == house.rooms and saved_home(tab).rooms[5].width < 360
}

test "a cupboard keeps its back to the wall, and all of it stands in the hall" {
  set_time_limit(120s)
  tab = open_editor(apartment, sofa: three_seater)
  draw_obstacle(tab, (400, 420), (440, 430), "200")
  enter(tab, "Top to bottom", "60")
  expect drawn_obstacle(tab) == (400, 370, 40, 60)
  expect search(tab) == no_route

  tab.click("Home")
  for (depth, y) in [(10, 420), (150, 280), (600, -170), (60, 370)] {
    enter(tab, "Top to bottom", "{depth}")
    expect drawn_obstacle(tab) == (400, y, 40, depth)
  }
}

test "an obstacle grows toward the bottom until it meets a wall, and then the other way" {
  set_time_limit(120s)
  tab = open_editor(apartment, sofa: three_seater)
  (drawn, at_30, at_60) = each((380, 380, 370), (322, 322, 322))
  draw_obstacle(tab, (400, drawn), (440, drawn + 10), "200")
  enter(tab, "Top to bottom", "30")
  expect drawn_obstacle(tab) == (400, at_30, 40, 30)
  enter(tab, "Top to bottom", "60")
  expect drawn_obstacle(tab) == (400, at_60, 40, 60)
}

test "a post stays in its doorway, and in the sofa's way, when a number moves that doorway" {
  set_time_limit(120s)
  tab = open_editor(HomeExample.cottage.home(), sofa: SofaExample.loveseat.sofa())
  draw_obstacle(tab, (295, 72), (325, 92), "185")
  (thing, field, number, x, y) = each(
    ("Garden", "Left to right", "400", 405, 72),
    ("Stable door", "From top of Garden", "100", 295, 102),
  )

  enter_for(tab, thing, field, number)
  expect drawn_obstacle(tab) == (x, y, 30, 20)
  expect search(tab) == no_route
}
