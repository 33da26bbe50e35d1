// What the page finds in homes with a sill, a doorstep or stairs.
import test_tabs { BrowserTab }
import ./rules/fixtures { box, cellar, empty_rooms, house, three_seater }
import ./rules/home { Area, Home, Length }
import ./rules/sofa { Sofa }
import ./verdicts { comes_off, directions_shown, no_route, search, search_for_doors, stays_on }
import ./visits { drawn_sofa, enter, open_fields, open_with, text_of }

with test_tabs

// Just one direction has each of these in it, and they come in this order.
fn says_in_order(tab: BrowserTab, phrases: [Str]) -> Bool {
  directions = directions_shown(tab)
  places = phrases.filter_map(phrase => directions.find_where(it => it.contains(phrase)))
  places == places.sorted()
    and phrases.all(phrase => directions.count(it => it.contains(phrase)) == 1)
}

fn with_sill(height: Length) -> Home {
  sill = Area { name: "Sill", x: 300, y: 105, width: 12, depth: 90, height }
  Home { ..empty_rooms, obstacles: [sill] }
}

test "the sofa is lifted over a sill, but only if that's allowed" {
  set_time_limit(300s)
  tab = open_with(with_sill(3), sofa: three_seater)
  expect tab.is_checked("Lift it") and search_for_doors(tab) == stays_on
  expect says_in_order(tab, ["Lift it in Outside.", "over Sill", "Set it down in Hall."])
  tab.click("Lift it")
  expect not tab.is_visible("It fits.") and search_for_doors(tab) == no_route
}

test "a box goes over a high sill if it can still be reached, and fits under the frame" {
  set_time_limit(300s)
  (sill, door, found) = each(
    (98, 203, stays_on),
    (99, 203, stays_on),
    (100, 203, no_route),
    (98, 152, stays_on),
    (98, 148, no_route),
  )

  var home = with_sill(sill)
  home.doors[0].height = door
  expect search_for_doors(open_with(home, sofa: box)) == found
}

test "a box goes down or up a doorstep that's within reach" {
  set_time_limit(300s)
  (level, outside, found) =
    each((-37, 400, stays_on), (-38, 400, comes_off), (90, 1000, stays_on), (500, 1000, no_route))
  var home = empty_rooms
  home.rooms[0].height = outside
  home.rooms[1].level = level
  expect search_for_doors(open_with(home, sofa: box)) == found
}

test "the three-seater goes up the stairs of the example, and down them, but only if it's lifted" {
  set_time_limit(300s)
  tab = open_with(empty_rooms, sofa: three_seater)
  tab.click("Examples")
  tab.click("House with stairs")
  (from, to, way, end) = each(
    ("Outside", "Bedroom", "up", [997.0, 210.0, 1297.0, 510.0]),
    ("Bedroom", "Outside", "down", [0.0, 0.0, 300.0, 300.0]),
  )

  tab.click("Home")
  tab.type("Carry it from", from)
  tab.type("Carry it to", to)
  expect search_for_doors(tab) == stays_on
  expect says_in_order(tab, ["Lift it", "{way} Stairs", "Set it down"])
  expect not text_of(tab, "#directions li")
    .contains(if way == "up" { "down Stairs" } else { "up Stairs" })
  expect text_of(tab, "#tightest strong") == "1.0 cm"
  expect ["from the wall", "from Front door"].any(it => text_of(tab, "#tightest").contains(it))

  tab.type("Replay position", tab.attribute("Replay position", "max") else "")
  [left, top, right, bottom] = drawn_sofa(tab) else panic("the sofa is drawn")
  expect [right - left, bottom - top].sorted_by(it => it.to_int_clamped()) == [92.0, 210.0]
  expect end[0] < left and end[1] < top and right < end[2] and bottom < end[3]

  tab.click("Lift it")
  expect search_for_doors(tab) == no_route
}

fn goes_down_with_legs_on(across: Length, sofa: Sofa) {
  tab = open_with(cellar(across), sofa: sofa)
  expect search(tab) == "It fits. | The legs stay on | No door comes off"
}

test "a sofa of any length from 190 to 210 goes down ten ordinary steps" {
  set_time_limit(300s)
  goes_down_with_legs_on(120, Sofa { ..three_seater, length: each(190..=210) })
}

test "one of 200 goes down them if it's less deep, or they're narrower or wider" {
  set_time_limit(300s)
  (depth, across) = each((85, 120), (92, 110), (92, 130))
  goes_down_with_legs_on(across, Sofa { ..three_seater, length: 200, depth })
}

test "a box needs headroom on the stairs, over whatever stands on them" {
  set_time_limit(300s)
  (height, is_covered, found) =
    each((120, false, stays_on), (60, false, no_route), (120, true, no_route))
  var home = house
  home.rooms[2].height = height
  if is_covered {
    home.obstacles.push(Area { name: "", x: 672, y: 90, width: 325, depth: 120, height: 70 })
  }

  expect search_for_doors(open_with(home, sofa: box)) == found
}

test "a door comes off if the first step is in its swing" {
  set_time_limit(300s)
  tab = open_with(house, sofa: box)
  open_fields(tab, "Hall")
  width = each("90", "89")
  enter(tab, "Left to right", width)
  open_fields(tab, "Front door")
  expect text_of(tab, "#opening").contains("because of the steps of Stairs") == (width == "89")
  expect search_for_doors(tab) == if width == "89" { comes_off } else { stays_on }
}
