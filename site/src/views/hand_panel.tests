import test_tabs { BrowserTab, css, wait }
import ../rules/fixtures { box, empty_rooms, loveseat, three_seater, two_rooms }
import ../rules/home { Area, Home, Stairs }
import ../rules/sofa { Sofa }
import ../verdicts { directions_shown }
import ../visits { drag_on_plan, drawn_sofa, open_with, save_from_another_tab, text_of }

with test_tabs

const at_the_start: List<F64> = [45.0, 30.0, 205.0, 120.0]

fn open_by_hand(home: Home, sofa: Sofa = loveseat) -> BrowserTab {
  tab = open_with(home, sofa: sofa)
  tab.click("Steer it myself")
  tab
}

test "the buttons and keys move the sofa as far as they say" {
  tab = open_by_hand(two_rooms(100))
  expect text_of(tab, "#plan .mark") == "30.0 cm"
  tab.click("Left")
  tab.press("down")
  tab.click("Small moves, of 1 cm or 3°")
  tab.click("Up")
  expect drawn_sofa(tab) == [33.0, 32.0, 193.0, 122.0]
  expect text_of(tab, "#plan .mark") == "28.0 cm"
  tab.click("Start over")
  expect drawn_sofa(tab) == at_the_start
}

test "starting over keeps the way that it was made to face" {
  tab = open_by_hand(empty_rooms, sofa: three_seater)
  expect drawn_sofa(tab) == [45.0, 104.0, 255.0, 196.0]
  for button in ["Start facing another way", "Start over"] {
    tab.click("Down")
    tab.click(button)
    expect drawn_sofa(tab) == [104.0, 45.0, 196.0, 255.0]
  }
}

test "it's carried on its back and on end, with or without its legs" {
  tab = open_by_hand(two_rooms(100))
  tab.click("On its back")
  wait(2s)
  expect drawn_sofa(tab) == [45.0, 35.0, 205.0, 115.0]
  tab.click("Start with the legs off")
  tab.click("On end")
  wait(2s)
  expect drawn_sofa(tab) == [90.0, 30.0, 160.0, 120.0]
  expect text_of(tab, "#progress") == "It’s on end in Porch."
}

test "a low ceiling stops it from being upended" {
  tab = open_by_hand(two_rooms(100, ceiling: 170))
  tab.click("On end")
  wait(2s)
  expect text_of(tab, "#progress") == "Stopped by the ceiling of Porch."
  expect tab.attribute("On end", "aria-pressed") == "false"
}

test "it's dragged up to a door, which comes off and is listed once in the replay" {
  tab = open_by_hand(two_rooms(92, hinge: :near))
  tab.press("down")
  drag_on_plan(tab, (125, 78), (150, 76))
  for _ in 0..4 { tab.click("Right") }
  expect text_of(tab, "#progress") == "Stopped by Den door."
  tab.click("Take off Den door")
  expect text_of(tab, "#doors-off li") == "Den door"
  drag_on_plan(tab, (200, 76), (450, 76))
  expect text_of(tab, "#progress") == "You got it into Den!"
  tab.click("Replay my route")
  expect text_of(tab, "#checked") == "A 160 × 90 × 80 cm sofa, from Porch to Den."
  expect text_of(tab, "#preparations li") == "The legs stay on | Take off Den door"
  expect text_of(tab, "#tightest strong") == "1.0 cm"
  tab.click("Search again")
  expect tab.is_visible("Stop")
}

test "the directions tell of each turn, tilt and roll that was steered" {
  set_time_limit(120s)
  tab = open_by_hand(empty_rooms, sofa: box)
  for _ in 0..6 { tab.click("Turn right") }
  for button in ["Tip left", "Tip right", "On its back"] { tab.click(button) }
  wait(2s)
  for _ in 0..25 { tab.click("Right") }
  tab.click("Flat")
  wait(2s)
  tab.click("Replay my route")
  expect directions_shown(tab) == [
    "Turn it 90° clockwise, flat.",
    "Tilt it and bring it back in Outside.",
    "Roll it onto its back in Outside.",
    "Carry it on its back through Front door.",
    "Roll it upright in Hall.",
  ]
}

test "a change to the home starts it over, even in the middle of upending" {
  tab = open_by_hand(two_rooms(100))
  tab.click("On end")
  wait(200ms)
  save_from_another_tab(tab, two_rooms(60))
  wait(2s)
  expect drawn_sofa(tab) == at_the_start
}

test "it says so if the sofa has nowhere to start" {
  var short = two_rooms(100)
  short.rooms[0] = Area { ..short.rooms[0], x: 95, width: 155 }
  tab = open_by_hand(each(two_rooms(100, ceiling: 60), short))
  expect tab.is_visible("No place was found to set the sofa down in Porch.")
  tab.click("Right")
  expect tab.count(css(".made-of-fabric")) == 0
}

test "the arrow keys steer straight after the tab is clicked" {
  tab = open_with(two_rooms(100))
  tab.click("By hand")
  wait(300ms)
  tab.press("right")
  expect drawn_sofa(tab) == [48.0, 30.0, 208.0, 120.0]
}

test "each rotation goes the way that its button says" {
  var home = two_rooms(100)
  home.rooms[0].depth = 250
  tab = open_by_hand(home)
  (button, material, bounds) = each(
    ("Turn left", "cushion", [90.0, 61.0, 170.0, 189.0]),
    ("Turn right", "cushion", [80.0, 61.0, 160.0, 189.0]),
    ("Tip left", "wood", [155.0, 80.0, 165.0, 170.0]),
    ("Tip right", "wood", [85.0, 80.0, 95.0, 170.0]),
    ("Roll back", "wood", [45.0, 155.0, 205.0, 165.0]),
  )

  for _ in 0..6 { tab.click(button) }
  expect drawn_sofa(tab, material: material) == bounds
}

test "the replay stops at a tightest moment that comes in the middle of a step" {
  // Its corner is 91.8 cm from its middle. Between 3° and 6°, it passes the post, which is 93.7.
  var home = two_rooms(120)
  home.obstacles.push(Area { name: "Post", x: 46, y: 10, width: 1, depth: 1, height: 200 })
  tab = open_by_hand(home)
  tab.click("Up")
  for key in ["e", "e", "q", "q"] { tab.press(key) }
  for _ in 0..2 { tab.click("Down") }
  for _ in 0..20 { tab.click("Right") }
  tab.click("Replay my route")
  tab.click("Go to the tightest moment")
  expect text_of(tab, "#tightest strong, #spare") == "2.0 cm | 2.0 cm from Post"
  expect 11.5 < drawn_sofa(tab)[1] < 12.7
  for (step, spare) in [("6", "3.0 cm from Post"), ("5", "2.9 cm from Post")] {
    tab.type("Replay position", step)
    expect text_of(tab, "#spare") == spare
  }
}

const out_of_reach = "Stopped, or it would be out of reach: over 100 cm above the floor."

fn top_of_sofa_in_3d(tab: BrowserTab) -> F64 {
  drawn_sofa(tab, material: "fabric", picture: "#model")[1]
}

test "it's lifted as far as it can be reached, and hasn't arrived until it's lowered" {
  set_time_limit(120s)
  tab = open_by_hand(empty_rooms, sofa: box)
  on_the_floor = top_of_sofa_in_3d(tab)
  tab.click("Lower")
  expect text_of(tab, "#progress") == "It’s on the floor."
    and top_of_sofa_in_3d(tab) == on_the_floor
  for key in ["r", "r", "f"] { tab.press(key) }
  expect text_of(tab, "#progress") == "It’s flat in Outside, 3 cm above the floor."
  for _ in 0..9 { tab.click("Lift") }
  expect text_of(tab, "#progress") == out_of_reach
  for _ in 0..24 { tab.click("Right") }
  expect text_of(tab, "#progress") == "It’s flat in Hall, 100 cm above the floor."
  expect not tab.is_visible("Replay my route")
  for _ in 0..9 { tab.click("Lower") }
  expect text_of(tab, "#progress") == "You got it into Hall!"
  tab.click("Replay my route")

  // The view looks down at 42°, so 100 cm up is drawn as 74.3.
  var tops = List<F64>()
  for step in [0, 36, 132, 166] {
    tab.type("Replay position", "{step}")
    tops.push(top_of_sofa_in_3d(tab))
  }

  expect tops[0] == on_the_floor and tab.attribute("Replay position", "max") == "166"
  expect (tops[0] - tops[1] - 74.3).abs() < 0.2 and (tops[3] - tops[2] - 74.3).abs() < 0.2
}

test "a step, a ceiling and a drop each stop it, and say so" {
  var home = two_rooms(110, ceiling: 150)
  home.rooms[1].level = 20
  home.doors[0].offset = 20
  tab = open_by_hand(home)
  for _ in 0..4 { tab.click("Right") }
  expect text_of(tab, "#progress") == "Stopped by the step at Den door."
  expect drawn_sofa(tab)[2] == 250.0
  for _ in 0..6 { tab.click("Lift") }
  expect text_of(tab, "#progress") == "Stopped by the ceiling of Porch."

  home = two_rooms(100)
  home.rooms[1] = Area { ..home.rooms[1], level: -101, height: 400 }
  home.doors[0].offset = 25
  save_from_another_tab(tab, home)
  for _ in 0..19 { tab.click("Right") }
  expect text_of(tab, "#progress") == out_of_reach and drawn_sofa(tab)[0] == 259.0
}

test "it's lowered onto a step, which isn't a gap" {
  var home = two_rooms(100)
  home.rooms.push(Area {
    ..home.rooms[0],
    name: "Stoop",
    width: 40,
    stairs: Stairs { up: :west, steps: 2, rise: 5 },
  })

  tab = open_by_hand(home, sofa: box)
  tab.click("Lift")
  for _ in 0..7 { tab.click("Left") }
  tab.click("Lower")
  expect text_of(tab, "#progress") == "Stopped by the steps of Stoop."
  expect text_of(tab, "#plan .mark") == "11.0 cm"
}
