// What a field refuses, and what the page holds back meanwhile.
import test_tabs { css, wait }
import ../../rules/fixtures { two_rooms }
import ../../rules/home { Area }
import ../../verdicts { find_a_way, no_route, search }
import ../../visits {
  drawn_sofa, enter, enter_for, open_fields, open_first_page, open_with, text_of,
}
import ./helpers {
  can_search, furnished_rooms, labels_shown, length_from_1_to, refusals, shows_an_outcome,
}

with test_tabs

test "bad text is refused in the same way, however the field is left" {
  tab = open_first_page()
  open_fields(tab, "Sofa")
  text = each("260.555", "260,555", "260 yd", "401", "0", "")
  tab.type("Length", text)
  way = each("enter", "tab", "Route", "Find a way in")
  if way is "enter" | "tab" { tab.press(way) } else { tab.click(way) }
  expect text_of(tab, "#problem") == "Check “Length” for the sofa."
  expect not can_search(tab) and tab.is_focused("Length")
  expect tab.value("Length") == text and refusals(tab) == length_from_1_to(400)
  expect not tab.screen().contains("valid")
}

test "a length with three decimals gets no verdict, and one click searches once it's mended" {
  set_time_limit(120s)
  tab = open_first_page()
  open_fields(tab, "Sofa")
  tab.type("Length", "260.555")
  find_a_way(tab)
  expect not shows_an_outcome(tab)
  expect tab.value("Length") == "260.555" and tab.is_visible(length_from_1_to(400))
  tab.type("Length", "261")
  expect search(tab) == no_route
}

test "a wall that can't be made that thick gets no verdict" {
  var home = two_rooms(110)
  home.rooms.push(Area { name: "Closet", x: 200, y: 150, width: 70, depth: 60, height: 250 })
  tab = open_with(home)
  open_fields(tab, "Den door")
  tab.type("Wall thickness", "40")
  find_a_way(tab)
  expect not shows_an_outcome(tab)
  expect tab.value("Wall thickness") == "40"
  expect refusals(tab) == "That would join or part other rooms. Move those first."

  enter_for(tab, "Closet", "Left to right", "200")
  open_fields(tab, "Den door")
  tab.press_in("Wall thickness", "enter")
  expect tab.attribute(css(".floor.goal"), "x") == "290" and can_search(tab)
}

test "a door's refused width stops the search and steering from any section" {
  set_time_limit(120s)
  tab = open_first_page()
  open_fields(tab, "Living room door")
  tab.type("Width in the frame", "74.555")
  for section in ["Route", "By hand"] {
    tab.click(section)
    expect text_of(tab, "#problem") == "Check “Width in the frame” for Living room door."
    expect not tab.is_visible(css("#progress")) and not can_search(tab)
  }

  expect tab.value("Width in the frame") == "74.555"
  expect refusals(tab) == length_from_1_to(2000)
  tab.type("Width in the frame", "74")
  expect search(tab) == no_route
}

test "the sofa can't be steered during a refusal, and is back where it was afterward" {
  tab = open_with(two_rooms(100))
  tab.click("By hand")
  tab.click("Left")
  enter_for(tab, "Sofa", "Depth", "90.555")
  tab.click("By hand")
  expect tab.count(css("[role=tabpanel] button"))
    == tab.count(css("[role=tabpanel] button:disabled"))
  expect tab.is_disabled("Right") and tab.is_disabled("On end")
  expect not tab.screen().contains("Drag the sofa")
  wait(300ms)
  for key in ["down", "r"] { tab.press(key) }
  wait(2s)
  expect drawn_sofa(tab).is_empty() and not shows_an_outcome(tab)
  enter_for(tab, "Sofa", "Depth", "90")
  tab.click("By hand")
  expect drawn_sofa(tab) == [33.0, 30.0, 193.0, 120.0]
  expect tab.count(css("[role=tabpanel] button:disabled")) == 0
  expect tab.screen().contains("Drag the sofa")
}

test "each field gives its own range, and is named until it's mended" {
  tab = open_first_page()
  enter_for(tab, "Front door", "From top of Landing", "-1")
  enter(tab, "Wall thickness", "81")
  expect refusals(tab) == "Enter a whole number from 0 to 2000. | {length_from_1_to(80)}"
  expect text_of(tab, "#problem") == "Check “From top of Landing” for Front door."
  tab.type("From top of Landing", "131")
  expect text_of(tab, "#problem") == "Check “Wall thickness” for Front door."
}

test "one field is taken while another stays refused" {
  tab = open_first_page()
  open_fields(tab, "Sofa")
  tab.type("Length", "260.555")
  tab.type("Depth", "90")
  expect not can_search(tab) and tab.value("Length") == "260.555"
  expect text_of(tab, ".question").starts_with("Will a 210 × 90 × 84 cm sofa")
}

test "a refused wall thickness stays in sight when its doorway leads nowhere" {
  set_time_limit(120s)
  tab = open_first_page()
  enter_for(tab, "Front door", "Wall thickness", "12.555")
  enter(tab, "Width in the frame", "104")
  expect tab.value("Wall thickness") == "12.555"
  enter(tab, "Wall thickness", "13")
  expect refusals(tab) == "Give this doorway a room on both sides first."
  tab.press("escape")
  expect not tab.is_visible("Wall thickness")
  tab.click("Slide it to where it fits")
  expect tab.value("Wall thickness") == "12" and can_search(tab)
}

// A second tab only knows what was saved, so its fields show the numbers in use.
test "whatever is typed in any field, a route shows just while the field holds the number used" {
  set_time_limit(300s)
  tab = open_with(furnished_rooms())
  witness = open_first_page()
  thing = each("Sofa", "Porch", "Chest", "Den door")
  key = each("end", "enter", "tab")
  find_a_way(tab)
  open_fields(tab, thing)
  open_fields(witness, thing)
  for label in labels_shown(tab) {
    used = witness.value(label)
    too_low = if label == "Floor level" { "-2001" } else { "-1" }
    is_length = label is not "Floor level" | "From top of Porch"
    rounded = if thing is "Sofa" | "Chest" or label == "Wall thickness" { "8" } else { "7" }
    for text in ["{used}.555", "{used} yd", "7.5", "7,5", "7 cm", "", too_low, "2001", "7"] {
      taken: Str? = match text {
        _ if key == "end" => none
        "7" => "7"
        "7 cm" if is_length => "7"
        "7.5" | "7,5" if is_length => rounded
        else => none
      }

      tab.type(label, text)
      tab.press(key)
      expect tab.value(label) == (taken else text) and not shows_an_outcome(tab)
      expect witness.value(label) == (taken else used)
      tab.type(label, used)
      tab.press(key)
      expect witness.value(label) == used and shows_an_outcome(tab)
    }
  }
}
