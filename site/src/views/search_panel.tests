import test_tabs { BrowserTab, css, wait }
import ../rules/fixtures { box, empty_rooms, two_rooms }
import ../verdicts { find_a_way, no_route, search }
import ../visits { drawn_sofa, enter_for, open_with, save_from_another_tab, text_of }

with test_tabs

// The sofa is 90 deep, so it can only pass flat with the door off, and 1 cm from each side.
fn open_flat_squeeze() -> BrowserTab {
  tab = open_with(two_rooms(92, hinge: :near))
  for option in ["Carry it on its back", "Stand it on end", "Unscrew the legs"] {
    tab.click(option)
  }

  find_a_way(tab)
  tab
}

test "the answer lists the door once, and marks the tightest moment" {
  tab = open_flat_squeeze()
  expect text_of(tab, "#verdict") == "It fits."
  expect text_of(tab, "#checked") == "A 160 × 90 × 80 cm sofa, from Porch to Den."
  expect text_of(tab, "#preparations li") == "The legs stay on | Take off Den door"
  expect text_of(tab, "#directions li") == "Carry it flat through Den door."
  expect text_of(tab, "#tightest strong") == "1.0 cm"
  expect text_of(tab, ".mark") == "Tightest: 1.0 cm | Tightest: 1.0 cm"
  expect tab.count(css(".door.off")) == 1 and tab.count(css(".made-of-door")) == 0

  tab.click("Go to the tightest moment")
  expect text_of(tab, "#spare") == "1.0 cm from the wall"
  step = tab.value("Replay position")
  expect tab.attribute(css("#tightest-line"), "x1") == step
  expect tab.attribute(css("#gaps"), "points")?.contains(" {step},140 ") == true
  [_, top, right, bottom] = drawn_sofa(tab) else panic("the sofa is drawn")
  expect (top, bottom) == (31.0, 121.0) and 250.0 <= right < 253.0
}

test "the replay runs from one room to the other, and can be paused and played again" {
  tab = open_flat_squeeze()
  wait(10s)
  expect drawn_sofa(tab) == [345.0, 30.0, 505.0, 120.0]
  tab.click("Play")
  wait(1s)
  tab.click("Pause")
  paused = drawn_sofa(tab)
  wait(1s)
  expect drawn_sofa(tab) == paused and 45.0 < paused[0] < 345.0
  tab.type("Replay position", "0")
  expect drawn_sofa(tab) == [45.0, 30.0, 205.0, 120.0]
}

test "a failed search says only that no route was found" {
  tab = open_flat_squeeze()
  tab.click("Take doors off their hinges")
  expect not tab.is_visible("It fits.")
  expect search(tab) == no_route
  expect tab.count(css("#preparations, #directions, .mark, .trail, .timeline, .door.off")) == 0
  expect tab.count(css("#checked")) == 0
}

fn pictures(tab: BrowserTab) -> (Int, List<F64>) { (tab.count(css("figure *")), drawn_sofa(tab)) }

test "a failed search adds one sentence to the page, and leaves nothing of an earlier route" {
  tab = open_flat_squeeze()
  tab.click("Take doors off their hinges")
  (above, introduction) = tab.screen().cut_text("Find out before you pay for it.")
  below = introduction?.cut_text("The search may").1 else panic("the options are shown")
  find_a_way(tab)
  expect tab.screen() == "{above}No route was found.\nThe search may{below}"
  drawn = pictures(tab)
  tab.reload()
  expect pictures(tab) == drawn
}

test "a route goes when the home changes, and comes back with Undo" {
  tab = open_flat_squeeze()
  tab.click("Examples")
  tab.click("Cottage with low ceilings")
  tab.click("Open it")
  expect not tab.is_visible("It fits.") and tab.count(css(".trail")) == 0
  tab.click("Undo")
  expect tab.is_visible("It fits.") and tab.count(css(".trail")) == 2
}

test "a search that's stopped, or overtaken by an edit, gives no verdict" {
  tab = open_with(two_rooms(110))
  tab.click("Find a way in")
  if each(true, false) { tab.click("Stop") } else { save_from_another_tab(tab, two_rooms(50)) }

  wait(1s)
  expect text_of(tab, "#verdict") == "Find out before you pay for it."
}

test "the mark is on the frame beside the sofa's corner, and the trail follows its middle" {
  tab = open_flat_squeeze()
  tab.click("Go to the tightest moment")
  leading_end = drawn_sofa(tab)[2].to_fixed(0)
  expect tab.attribute(css("#plan .mark"), "transform") == "translate({leading_end} 30)"
  trail = tab.attribute(css("#plan .trail"), "points") else ""
  expect trail.starts_with("125,75 ") and trail.contains(",76 ") and trail.ends_with(" 425,75")
}

test "legs that have to come off are listed, and aren't drawn" {
  tab = open_with(two_rooms(74))
  expect not drawn_sofa(tab, material: "wood").is_empty()
  tab.click("Stand it on end")
  find_a_way(tab)
  expect text_of(tab, "#preparations li") == "Take the legs off | No door comes off"
  expect drawn_sofa(tab, material: "wood").is_empty()
  tab.click("Roll it upright in Den.")
  expect text_of(tab, "#caption") == "Roll it upright in Den."
}

// The box is 50 across, and the doorway has no door.
fn open_box_at_doorway(width: Str) -> BrowserTab {
  tab = open_with(empty_rooms, sofa: box)
  enter_for(tab, "Front door", "Width in the frame", width)
  tab.type("Hinges", "No door")
  tab
}

test "a gap of under 2 cm gets a warning" {
  (width, gap) = each(("52", "1.0 cm"), ("54", "2.0 cm"))
  tab = open_box_at_doorway(width)
  find_a_way(tab)
  expect text_of(tab, "#tightest strong") == gap
  expect tab.is_visible("That’s very close. Measure again, and allow for handles and baseboards.")
    == (gap == "1.0 cm")
}

test "someone who asks for less motion is shown the tightest moment, and the replay doesn't play" {
  set_time_limit(120s)
  tab = open_box_at_doorway("54")
  tab.set_reduced_motion(true)
  find_a_way(tab)
  step = tab.value("Replay position")
  wait(1s)
  expect tab.is_visible("Play") and tab.value("Replay position") == step
  expect text_of(tab, "#spare") == "2.0 cm from the wall"
}
