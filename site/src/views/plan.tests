import test_tabs { BrowserTab, css }
import ../editing/flights { with_stairs }
import ../rules/fixtures { box, house, two_rooms }
import ../rules/rect { Side }
import ../visits {
  drag_on_plan, hold_on_plan, open_editor, open_with, save_from_another_tab, text_of,
}

with test_tabs

fn selection(tab: BrowserTab) -> List<Text> {
  ["x", "y", "width", "height"].filter_map(name => tab.attribute(css(".selection"), name))
}

test "a room that's drawn beside another leaves a wall, in which a click makes a doorway" {
  tab = open_editor(two_rooms(80))
  tab.click("Room")
  drag_on_plan(tab, (263, 153), (460, 300))
  expect selection(tab) == ["260", "162", "200", "138"]
  tab.click("Doorway")
  drag_on_plan(tab, (100, 156), (100, 156))
  expect tab.is_visible("A doorway goes in a wall that has a room on each side.")
  drag_on_plan(tab, (450, 156), (450, 156))
  expect selection(tab) == ["380", "150", "80", "12"] and tab.value("Name") == "Room 3 door"
}

test "a doorway that's drawn over another is pointed out, and doesn't widen it" {
  tab = open_editor(two_rooms(80))
  tab.click("Doorway")
  drag_on_plan(tab, (255, 100), (255, 100))
  expect text_of(tab, "#problem") == "Den door #1 and Den door #2 overlap."
  expect tab.is_disabled("Find a way in")
  tab.press("delete")
  expect not tab.is_disabled("Find a way in")
}

test "a room that's drawn into another joins it" {
  tab = open_editor(two_rooms(80))
  tab.click("Room")
  drag_on_plan(tab, (490, 135), (590, 300))
  expect selection(tab) == ["490", "150", "100", "150"]
}

test "a click selects without moving, and a corner resizes along the way that it's dragged" {
  tab = open_editor(two_rooms(80))
  drag_on_plan(tab, (400, 70), (400, 70))
  expect selection(tab) == ["260", "0", "330", "150"] and tab.is_disabled("Undo")
  drag_on_plan(tab, (590, 150), (540, 152))
  expect text_of(tab, ".room-size") == "250 × 150 | 280 × 150"
  tab.click("Undo")
  expect tab.is_disabled("Undo")
}

test "a doorway slides no further than the end of its wall" {
  tab = open_editor(two_rooms(80))
  drag_on_plan(tab, (255, 70), (300, 190))
  expect selection(tab) == ["250", "70", "10", "80"]
}

test "an obstacle is drawn, and removed with the Delete key" {
  tab = open_editor(two_rooms(80))
  tab.click("Obstacle")
  drag_on_plan(tab, (400, 10), (460, 30))
  expect tab.count(css("rect.obstacle")) == 1
  tab.press("delete")
  expect tab.count(css("rect.obstacle")) == 0
}

test "a drag that's interrupted changes nothing" {
  tab = open_editor(two_rooms(80))
  hold_on_plan(tab, (400, 70), (450, 120))
  expect selection(tab)[0] != "260"
  if each(true, false) { tab.press("escape") } else { save_from_another_tab(tab, two_rooms(81)) }
  tab.pointer_up()
  expect tab.attribute(css(".floor.goal"), "x") == "260" and tab.is_disabled("Undo")
}

test "the plan draws each tread, and each level that isn't 0" {
  var home = house
  home.rooms[0].level = -37
  tab = open_with(home)
  expect text_of(tab, ".room-level") == "Level -37 | Level 234 | Level 234"
  expect tab.count(css(".tread")) == 13
  last =
    ["x", "y", "width", "height"].filter_map(it => tab.attribute(css(".tread:last-of-type"), it))
  expect last == ["972", "90", "25", "120"]
}

test "its arrow points up the stairs" {
  (up, shaft) = each(
    (Side.east, "M684 190L991 190M"),
    (Side.west, "M985 190L678 190M"),
    (Side.north, "M943 180L943 105M"),
    (Side.south, "M943 120L943 195M"),
  )

  tab = open_with(with_stairs(house, 2, up))
  expect tab.attribute(css(".arrow"), "d")?.starts_with(shaft) == true
}

test "a gap's label never covers a room's name, size or level, wherever the sofa is" {
  set_time_limit(300s)
  var home = two_rooms(100)
  home.rooms[0].name = each("Porch", "WWWWWWWWWW")
  for edit room in home.rooms { room.level = 5 }
  tab = open_with(home, sofa: box)
  tab.resize(each(390, 1400), 900)
  tab.click("Steer it myself")
  for button in [
    "Up", "Up", "Up", "Left", "Left", "Left", "Left", "Left", "Left", "Left", "Left", "Down",
    "Down", "Down",
  ] {
    tab.click(button)
    label = tab.bounding_box(css("#plan .mark text"))
    for n in 2..=4 {
      words = tab.bounding_box(css("#plan > g > text:nth-of-type({n})"))
      expect label.x >= words.x + words.width
        or words.x >= label.x + label.width
        or label.y >= words.y + words.height
        or words.y >= label.y + label.height
    }
  }
}
