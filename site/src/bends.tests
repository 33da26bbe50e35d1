// What the page says of a route that goes round bends, with no doorway to name.
import test_tabs { BrowserTab }
import ./rules/fixtures { three_seater }
import ./rules/home { Area, Home, Length, Position }
import ./verdicts { directions_shown, search_for_doors, stays_on }
import ./visits { open_with, text_of }

with test_tabs

fn room(name: Str, x: Position, y: Position, width: Length, depth: Length) -> Area {
  Area { name, x, y, width, depth, height: 240 }
}

// The sofa is to go from the first room to the last.
fn open_rooms(rooms: [Area]) -> BrowserTab {
  open_with(Home { rooms, start: 0, goal: rooms.size - 1 }, sofa: three_seater)
}

// Each slide's distance and heading.
fn slides(tab: BrowserTab) -> List<(Int, Text)> {
  directions_shown(tab).filter_map(text => {
    (distance, rest) = (try text.strip_prefix("Slide it ")).cut_text(" cm ")
    (try distance.to_int(), "{(try rest).cut(',').0}")
  })
}

fn headings_among(tab: BrowserTab, wanted: [Text]) -> List<Text> {
  slides(tab).map(it => it.1).filter(it => wanted.has(it))
}

test "the directions go round a U, and the replay's caption follows them" {
  set_time_limit(120s)
  tab = open_rooms([
    room("Porch", 0, 0, 300, 250),
    room("Hall", 300, 100, 400, 150),
    room("Bend", 700, 100, 250, 312),
    room("Passage", 300, 262, 400, 150),
    room("Den", 0, 262, 300, 250),
  ])

  expect search_for_doors(tab) == stays_on
  wanted: List<Text> = ["to the right", "toward the bottom", "to the left"]
  expect headings_among(tab, wanted) == wanted
  expect slides(tab).sum(it => it.0) > 1100

  var captions = List<Text>()
  for step in 0..(tab.attribute("Replay position", "max")?.to_int() else 0) by 5 {
    tab.type("Replay position", "{step}")
    if captions.last() != text_of(tab, "#caption") { captions.push(text_of(tab, "#caption")) }
  }

  expect captions == directions_shown(tab)
}

test "one bend is enough for a new direction" {
  set_time_limit(120s)
  tab = open_rooms([
    room("Hall", 0, 0, 800, 150),
    room("Passage", 550, 150, 250, 500),
    room("Den", 500, 650, 350, 300),
  ])

  expect search_for_doors(tab) == stays_on
  wanted: List<Text> = ["to the right", "toward the bottom"]
  expect headings_among(tab, wanted) == wanted
}
