import test_tabs { css, open_tab, role }
import ../rules/fixtures { empty_rooms }
import ../visits { enter, open_fields, open_first_page, open_with, text_of }

with test_tabs

test "a room's measurements reach the list and the plan, and the next rooms make way" {
  tab = open_first_page()
  open_fields(tab, "Landing")
  enter(tab, "Name", "Stairwell")
  enter(tab, "Left to right", "300")
  enter(tab, "Top to bottom", "260")
  enter(tab, "Ceiling height", "231")
  expect text_of(tab, "li.open > button > :not(svg)") == "Stairwell | 300 × 260, 231 high"
  expect text_of(tab, ".room-size") == "300 × 260 | 420 × 108 | 420 × 310"
  expect tab.attribute(css(".floor.goal"), "x") == "312"
}

test "a room can be made as long as its field allows, and the wall keeps its thickness" {
  tab = open_with(empty_rooms)
  for size in ["901", "2000"] {
    open_fields(tab, "Hall")
    enter(tab, "Left to right", size)
    expect text_of(tab, ".room-size") == "300 × 300 | {size} × 120"
    open_fields(tab, "Front door")
    expect tab.value("Wall thickness") == "12"
  }
}

test "a name is saved as it's typed, and is one step to undo" {
  tab = open_first_page()
  open_fields(tab, "Landing")
  for name in ["S", "St", "Stairs"] { tab.type("Name", name) }
  enter(tab, "Ceiling height", "231")
  for name in ["L", "Lift"] { tab.type("Name", name) }
  expect open_tab("/").texts(css(".room-name"))[0] == "Lift"
  for row in [
    "Stairs | 280 × 240, 231 high",
    "Stairs | 280 × 240, 270 high",
    "Landing | 280 × 240, 270 high",
  ] {
    tab.click("Undo")
    expect text_of(tab, "li.open > button > :not(svg)") == row
  }

  expect tab.is_disabled("Undo")
}

test "a door is drawn where its fields put it" {
  tab = open_first_page()
  open_fields(tab, "Front door")
  tab.type("Hinges", "No door")
  tab.click("Living room door")
  enter(tab, "Width in the frame", "90")
  enter(tab, "Height in the frame", "199")
  enter(tab, "From left of Hall", "100")
  tab.type("Hinges", "At the left")
  tab.click("Opens into Hall")
  expect text_of(tab, "li.open > button small") == "90 wide, 199 high"
  drawn = ["x", "y", "width", "height"].filter_map(name => tab.attribute(css(".leaf"), name))
  expect drawn == ["392", "322", "4", "90"]
}

test "a doorway that runs into a wall is pointed out, and can be slid to fit" {
  tab = open_first_page()
  open_fields(tab, "Front door")
  enter(tab, "Width in the frame", "104")
  expect text_of(tab, "#problem") == "Front door doesn't have a room on both sides."
  expect tab.is_disabled("Find a way in") and tab.count(css(".blind")) == 1
  tab.click("Slide it to where it fits")
  expect tab.value("From top of Landing") == "126" and not tab.is_disabled("Find a way in")
}

test "a half-entered measurement stays with its own room" {
  tab = open_first_page()
  open_fields(tab, "Landing")
  tab.type("Ceiling height", "222")
  tab.click(role(:button, "Hall"))
  expect tab.value("Ceiling height") == "250" and tab.is_visible("280 × 240, 222 high")
}

test "a room that's added next door has a doorway, and can be the destination" {
  tab = open_first_page()
  open_fields(tab, "Hall")
  expect tab.is_disabled("Above")
  tab.click("Below")
  expect tab.is_visible("Room 4 door")
  tab.type("Carry it to", "Room 4")
  expect text_of(tab, ".question").ends_with("from Landing to Room 4?")
  tab.click("Undo")
  tab.click("Undo")
  expect tab.count(css("#items li")) == 6 and tab.count(css("#inspector")) == 0
}

test "rooms can be removed until two are left, and the sofa has to go somewhere" {
  tab = open_first_page()
  open_fields(tab, "Landing")
  tab.click("Remove from the plan")
  open_fields(tab, "Hall")
  expect tab.is_disabled("Remove from the plan")
  tab.type("Carry it from", "Living room")
  expect text_of(tab, "#problem") == "Choose two different rooms to go from and to."
}

test "a thicker wall moves the room behind it" {
  tab = open_first_page()
  open_fields(tab, "Living room door")
  expect tab.value("Wall thickness") == "12"
  enter(tab, "Wall thickness", "30")
  expect tab.attribute(css(".floor.goal"), "y") == "-18"
}
