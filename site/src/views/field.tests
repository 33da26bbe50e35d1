import test_tabs { BrowserTab, css, open_blank_tab, open_tab, role, wait }
import ../rules/fixtures { two_rooms }
import ../rules/home { Area, Home }
import ../verdicts { find_a_way, no_route, search }
import ../visits {
  drawn_sofa, enter, enter_for, open_editor, open_fields, open_first_page, open_with, text_of,
}

with test_tabs

fn shows_an_outcome(tab: BrowserTab) -> Bool {
  tab.count(css(".verdict-found, .verdict-not_found, .timeline, .trail, .mark")) > 0
}

fn refusals(tab: BrowserTab) -> Text { text_of(tab, "label:has([aria-invalid=true]) .field-error") }

fn length_from_1_to(most: Int) -> Text {
  "Enter a length from 1 to {most} cm, such as 60, 60.5 or 24 in."
}

fn can_search(tab: BrowserTab) -> Bool {
  tab.click("Find a way in")
  has_started = tab.is_visible("Stop")
  if has_started { tab.click("Stop") }
  has_started
}

test "a length with three decimals gets no verdict, and one click searches once it's mended" {
  set_time_limit(120s)
  tab = open_first_page()
  open_fields(tab, "Sofa")
  tab.type("Length", "260.555")
  find_a_way(tab)
  expect not shows_an_outcome(tab)
  expect tab.value("Length") == "260.555" and tab.is_visible(length_from_1_to(400))
  tab.type("Length", "261")
  expect search(tab) == no_route
}

test "a wall that can't be made that thick gets no verdict" {
  var home = two_rooms(110)
  home.rooms.push(Area { name: "Closet", x: 200, y: 150, width: 70, depth: 60, height: 250 })
  tab = open_with(home)
  open_fields(tab, "Den door")
  tab.type("Wall thickness", "40")
  find_a_way(tab)
  expect not shows_an_outcome(tab)
  expect tab.value("Wall thickness") == "40"
  expect refusals(tab) == "That would join or part other rooms. Move those first."

  enter_for(tab, "Closet", "Left to right", "200")
  open_fields(tab, "Den door")
  tab.press_in("Wall thickness", "enter")
  expect tab.attribute(css(".floor.goal"), "x") == "290" and can_search(tab)
}

fn furnished_rooms() -> Home {
  chest = Area { name: "Chest", x: 570, y: 0, width: 20, depth: 25, height: 60 }
  Home { ..two_rooms(110), obstacles: [chest] }
}

// The fields are found on the page, so that one that's added later is tried too.
fn labels_shown(tab: BrowserTab) -> List<Text> {
  var labels = List<Text>()
  for n in 1..=tab.count(css(".fields > *")) {
    input = css(".fields > :nth-child({n}) input[inputmode]")
    if tab.count(input) == 1 { labels.push(tab.name_of(input)) }
  }

  expect labels.size == tab.count(css("input[inputmode]")) and labels.size >= 3
  labels
}

// A second tab only knows what was saved, so its fields show the numbers in use.
test "whatever is typed in any field, a route shows just while the field holds the number used" {
  set_time_limit(300s)
  tab = open_with(furnished_rooms())
  witness = open_first_page()
  thing = each("Sofa", "Porch", "Chest", "Den door")
  key = each("end", "enter", "tab")
  find_a_way(tab)
  open_fields(tab, thing)
  open_fields(witness, thing)
  for label in labels_shown(tab) {
    used = witness.value(label)
    too_low = if label == "Floor level" { "-2001" } else { "-1" }
    is_length = label is not "Floor level" | "From top of Porch"
    rounded = if thing is "Sofa" | "Chest" or label == "Wall thickness" { "8" } else { "7" }
    for text in ["{used}.555", "{used} yd", "7.5", "7,5", "7 cm", "", too_low, "2001", "7"] {
      taken: Str? = match text {
        _ if key == "end" => none
        "7" => "7"
        "7 cm" if is_length => "7"
        "7.5" | "7,5" if is_length => rounded
        else => none
      }

      tab.type(label, text)
      tab.press(key)
      expect tab.value(label) == (taken else text) and not shows_an_outcome(tab)
      expect witness.value(label) == (taken else used)
      tab.type(label, used)
      tab.press(key)
      expect witness.value(label) == used and shows_an_outcome(tab)
    }
  }
}

test "bad text is refused in the same way, however the field is left" {
  tab = open_first_page()
  open_fields(tab, "Sofa")
  text = each("260.555", "260,555", "260 yd", "401", "0", "")
  tab.type("Length", text)
  way = each("enter", "tab", "Route", "Find a way in")
  if way is "enter" | "tab" { tab.press(way) } else { tab.click(way) }
  expect text_of(tab, "#problem") == "Check “Length” for the sofa."
  expect not can_search(tab) and tab.is_focused("Length")
  expect tab.value("Length") == text and refusals(tab) == length_from_1_to(400)
  expect not tab.screen().contains("valid")
}

test "a door's refused width stops the search and steering from any section" {
  set_time_limit(120s)
  tab = open_first_page()
  open_fields(tab, "Living room door")
  tab.type("Width in the frame", "74.555")
  for section in ["Route", "By hand"] {
    tab.click(section)
    expect text_of(tab, "#problem") == "Check “Width in the frame” for Living room door."
    expect not tab.is_visible(css("#progress")) and not can_search(tab)
  }

  expect tab.value("Width in the frame") == "74.555"
  expect refusals(tab) == length_from_1_to(2000)
  tab.type("Width in the frame", "74")
  expect search(tab) == no_route
}

test "the sofa can't be steered during a refusal, and is back where it was afterward" {
  tab = open_with(two_rooms(100))
  tab.click("By hand")
  tab.click("Left")
  enter_for(tab, "Sofa", "Depth", "90.555")
  tab.click("By hand")
  expect tab.count(css("[role=tabpanel] button"))
    == tab.count(css("[role=tabpanel] button:disabled"))
  expect tab.is_disabled("Right") and tab.is_disabled("On end")
  expect not tab.screen().contains("Drag the sofa")
  wait(300ms)
  for key in ["down", "r"] { tab.press(key) }
  wait(2s)
  expect drawn_sofa(tab).is_empty() and not shows_an_outcome(tab)
  enter_for(tab, "Sofa", "Depth", "90")
  tab.click("By hand")
  expect drawn_sofa(tab) == [33.0, 30.0, 193.0, 120.0]
  expect tab.count(css("[role=tabpanel] button:disabled")) == 0
  expect tab.screen().contains("Drag the sofa")
}

test "each field gives its own range, and is named until it's mended" {
  tab = open_first_page()
  enter_for(tab, "Front door", "From top of Landing", "-1")
  enter(tab, "Wall thickness", "81")
  expect refusals(tab) == "Enter a whole number from 0 to 2000. | {length_from_1_to(80)}"
  expect text_of(tab, "#problem") == "Check “From top of Landing” for Front door."
  tab.type("From top of Landing", "131")
  expect text_of(tab, "#problem") == "Check “Wall thickness” for Front door."
}

test "one field is taken while another stays refused" {
  tab = open_first_page()
  open_fields(tab, "Sofa")
  tab.type("Length", "260.555")
  tab.type("Depth", "90")
  expect not can_search(tab) and tab.value("Length") == "260.555"
  expect text_of(tab, ".question").starts_with("Will a 210 × 90 × 84 cm sofa")
}

test "Escape brings back the old number, with its verdict and replay" {
  set_time_limit(120s)
  tab = open_first_page()
  find_a_way(tab)
  answer = "It fits. | A 210 × 92 × 84 cm sofa, from Landing to Living room."
  expect text_of(tab, "#verdict, #checked") == answer
  enter_for(tab, "Hall", "Ceiling height", "200.555")
  tab.click("Route")
  expect not shows_an_outcome(tab) and tab.count(css("#checked")) == 0
  tab.click("Home")
  tab.press_in("Ceiling height", "escape")
  expect tab.value("Ceiling height") == "250" and refusals(tab) == ""
  tab.click("Route")
  expect text_of(tab, "#verdict, #checked") == answer and tab.is_visible("Replay position")
}

test "refused text isn't saved, and a reload ends it" {
  set_time_limit(120s)
  tab = open_first_page()
  enter_for(tab, "Sofa", "Length", "215.555")
  expect tab.stored_keys(:local).is_empty() and tab.stored_keys(:session).is_empty()
  tab.reload()
  open_fields(tab, "Sofa")
  expect tab.value("Length") == "210"
  enter(tab, "Length", "216")
  find_a_way(tab)
  expect text_of(tab, "#verdict, #checked")
    == "It fits. | A 216 × 92 × 84 cm sofa, from Landing to Living room."
}

test "a typical sofa ends the sofa's refusals, even if it's the one in use" {
  set_time_limit(120s)
  tab = open_first_page()
  enter_for(tab, "Sofa", "Length", "215.555")
  (example, length) = each(("Loveseat", "155"), ("Three-seater", "210"))
  tab.click(example)
  expect tab.value("Length") == length and refusals(tab) == "" and can_search(tab)
}

test "an example ends only the refusals of what it replaces" {
  set_time_limit(120s)
  tab = open_first_page()
  enter_for(tab, "Bookcase", "Height", "110.555")
  open_fields(tab, "Sofa")
  tab.click("Loveseat")
  expect text_of(tab, "#problem") == "Check “Height” for Bookcase."
  enter(tab, "Length", "215.555")
  tab.click("Examples")
  tab.click(each("Apartment with a narrow hall", "Two empty rooms, to draw your own"))
  expect text_of(tab, "#problem") == "Check “Length” for the sofa."
  tab.press_in("Length", "escape")
  expect can_search(tab)
}

test "a link leaves out refused text, and ends the refusals only if it's opened" {
  set_time_limit(120s)
  tab = open_first_page()
  tab.click("Copy a link")
  link = tab.copied() else ""
  enter_for(tab, "Hall", "Ceiling height", "200.555")
  enter_for(tab, "Sofa", "Length", "215.555")
  tab.click("Copy a link")
  expect tab.copied() == link
  enter(tab, "Depth", "90")
  tab.visit("/#{link.cut('#').1 else ""}")
  (choice, length) = each(("Keep mine", "215.555"), ("Open it", "210"))
  tab.click(choice)
  expect tab.value("Length") == length and can_search(tab) == (choice == "Open it")
}

test "Undo and Redo end every refusal" {
  set_time_limit(120s)
  tab = open_first_page()
  enter_for(tab, "Sofa", "Length", "200")
  for (button, length) in [("Undo", "210"), ("Redo", "200")] {
    enter_for(tab, "Hall", "Ceiling height", "200.555")
    enter_for(tab, "Sofa", "Length", "215.555")
    tab.click(button)
    expect tab.value("Length") == length and can_search(tab)
  }
}

test "a refusal ends when its thing is removed, or the room that it goes with" {
  set_time_limit(120s)
  tab = open_first_page()
  (thing, field, removed) = each(
    ("Bookcase", "Height", "Bookcase"),
    ("Bookcase", "Height", "Living room"),
    ("Front door", "Height in the frame", "Front door"),
    ("Front door", "Height in the frame", "Landing"),
    ("Landing", "Ceiling height", "Landing"),
  )

  enter_for(tab, thing, field, "110.555")
  open_fields(tab, removed)
  tab.click("Remove from the plan")
  expect can_search(tab)
}

test "a refusal stays with its thing when an earlier one is removed, here or in another tab" {
  tab = open_first_page()
  (thing, field) = each(("Hall", "Ceiling height"), ("Living room door", "Width in the frame"))
  enter_for(tab, thing, field, "74.555")
  remover = if each(true, false) { tab } else { open_first_page() }
  open_fields(remover, "Landing")
  remover.click("Remove from the plan")
  expect text_of(tab, "#problem") == "Check “{field}” for {thing}."
  expect not can_search(tab) and tab.value(field) == "74.555"
}

test "another tab ends the refusals of just the things that it takes away" {
  set_time_limit(120s)
  (tab, other) = (open_first_page(), open_first_page())
  enter_for(tab, "Bookcase", "Height", "110.555")
  enter_for(tab, "Sofa", "Length", "215.555")
  open_fields(tab, "Living room door")
  tab.type("From left of Hall", each("74.5", "74"))
  other.click("Examples")
  other.click("Two empty rooms, to draw your own")
  expect text_of(tab, "#problem") == "Check “Length” for the sofa."
  enter_for(tab, "Sofa", "Length", "215")
  expect can_search(tab)
}

test "a refused wall thickness stays in sight when its doorway leads nowhere" {
  set_time_limit(120s)
  tab = open_first_page()
  enter_for(tab, "Front door", "Wall thickness", "12.555")
  enter(tab, "Width in the frame", "104")
  expect tab.value("Wall thickness") == "12.555"
  enter(tab, "Wall thickness", "13")
  expect refusals(tab) == "Give this doorway a room on both sides first."
  tab.press("escape")
  expect not tab.is_visible("Wall thickness")
  tab.click("Slide it to where it fits")
  expect tab.value("Wall thickness") == "12" and can_search(tab)
}

test "a good number is taken when a finger picks another room" {
  tab = open_first_page()
  open_fields(tab, "Landing")
  tab.type("Ceiling height", "222")
  tab.finger_down(css("#plan"), 500.0, 150.0)
  tab.finger_up()
  expect tab.value("Name") == "Living room" and tab.is_visible("280 × 240, 222 high")
}

test "so is a name" {
  tab = open_first_page()
  open_fields(tab, "Landing")
  tab.type("Name", "Stairs")
  tab.finger_down(css("#plan"), 500.0, 150.0)
  tab.finger_up()
  expect text_of(tab, ".room-name") == "Stairs | Hall | Living room"
}

// The fields are found on the page, so that one that's added later is tried too.
test "no field of any thing loses its text by closing while it has the focus" {
  set_time_limit(300s)
  tab = open_editor(furnished_rooms())
  row = css("#items > :nth-child({each(2, 3, 4)}) > button")
  tab.click(row)
  var tried = 0
  for n in 1..=tab.count(css("#inspector > *")) {
    field = css("#inspector > :nth-child({n}) input:not([type])")
    if tab.count(field) == 0 { continue }
    tab.type(field, "70")
    tab.finger_down(css("#plan"), -40.0, -40.0)
    tab.finger_up()
    expect tab.count(css("#inspector")) == 0
    tab.click(row)
    expect tab.value(field) == "70"
    tried += 1
  }

  expect tried >= 4 and tried == tab.count(css("#inspector input:not([type=checkbox])"))
}

test "a good number is taken when another tab's change closes its field" {
  set_time_limit(120s)
  (tab, other) = (open_first_page(), open_first_page())
  open_fields(tab, "Living room door")
  tab.type("Width in the frame", "74")
  open_fields(other, "Front door")
  other.click("Remove from the plan")
  expect text_of(tab, ".door-width") == "74" and can_search(tab)
}

test "a phone gets the keys for text wherever a unit can be typed, and both tabs say that it can" {
  tab = open_with(furnished_rooms())
  open_fields(tab, each("Sofa", "Porch", "Chest", "Den door"))
  expect text_of(tab, "#units").starts_with("Type a size in cm, mm, m, in or ft, such as 2.1")
  for label in labels_shown(tab) {
    expect tab.attribute(label, "inputmode")
      == if label == "From top of Porch" { "numeric" } else { "text" }
  }
}

test "a comma sets off the thousands, but only in English" {
  set_time_limit(120s)
  tab = open_blank_tab()
  (language, height) = each(("en-US", 1200), ("de", 250))
  tab.set_language(language)
  tab.visit("/")
  enter_for(tab, "Hall", "Ceiling height", "1,200")
  expect tab.is_visible("420 × 108, {height} high") and can_search(tab) == (height == 1200)
}

test "the three-seater's length is taken in meters, millimeters or centimeters" {
  set_time_limit(120s)
  tab = open_first_page()
  enter_for(tab, "Sofa", "Length", "200")
  enter(tab, "Length", each("2.1 m", "2,1m", "2100 mm", "2,100 MM", "210 cm", "210.0"))
  expect tab.value("Length") == "210"
  find_a_way(tab)
  expect text_of(tab, "#verdict, #checked")
    == "It fits. | A 210 × 92 × 84 cm sofa, from Landing to Living room."
}

test "feet and inches become whole centimeters, at Enter or on leaving the field" {
  set_time_limit(120s)
  tab = open_first_page()
  (thing, field, texts, number): (Str, Str, List<Text>, Str) = each(
    ("Sofa", "Length", ["100 in", "100\"", "100”", "8 ft 4 in", "8'4\"", "8’ 4”"], "254"),
    ("Sofa", "Length", ["83\""], "211"),
    ("Sofa", "Length", ["82 5/8 in"], "210"),
    ("Living room door", "Height in the frame", ["6' 8\""], "203"),
    ("Bookcase", "Height", ["4 ft"], "122"),
  )

  key = each("enter", "tab")
  for text in texts {
    enter_for(tab, thing, field, "200")
    tab.type(field, text)
    expect tab.value(field) == text and refusals(tab) == ""
    tab.press(key)
    expect tab.value(field) == number
  }
}

test "a sofa that's too long, or a doorway that's too narrow, gets no route once it's rounded" {
  set_time_limit(120s)
  tab = open_first_page()
  (thing, field, text, number) = each(
    ("Sofa", "Length", "260.7", "261"),
    ("Sofa", "Length", "260,7", "261"),
    ("Living room door", "Width in the frame", "29 1/4 in", "74"),
  )

  enter_for(tab, thing, field, text)
  expect tab.value(field) == number
  expect search(tab) == no_route
}

test "rounding doesn't find a way that's only there for the nearest centimeter" {
  set_time_limit(120s)
  tab = open_first_page()
  (thing, field, nearest, text) = each(
    ("Sofa", "Length", "227", "227.1"),
    ("Living room door", "Width in the frame", "76", "75.9"),
  )
  for (typed, verdict) in [(nearest, "It fits."), (text, "No route was found.")] {
    enter_for(tab, thing, field, typed)
    find_a_way(tab)
    expect text_of(tab, "#verdict") == verdict
  }
}

test "a length that can't be read, or is out of range as typed, gets no verdict until Escape" {
  set_time_limit(120s)
  tab = open_first_page()
  find_a_way(tab)
  out_of_range: List<Text> = ["400.2", "158 in", "0.5", "-83 in"]
  for text in out_of_range + ["82 1/2", "82 1/0 in", "2.105 m", "2 yd", "in", "2e2"] {
    enter_for(tab, "Sofa", "Length", text)
    expect not can_search(tab) and not shows_an_outcome(tab)
    expect tab.value("Length") == text and refusals(tab) == length_from_1_to(400)
    tab.press_in("Length", "escape")
    expect tab.value("Length") == "210" and shows_an_outcome(tab)
  }
}

test "a point or a comma is a decimal mark in any language, before one or two digits" {
  tab = open_blank_tab()
  (language, grouped) = each(("en-US", "1200"), ("de", "1,200"))
  tab.set_language(language)
  tab.visit("/")
  tab.click("Examples")
  tab.click("Two empty rooms, to draw your own")
  for (text, shown) in [
    ("400,2", "400"),
    ("400.2", "400"),
    ("1,200", grouped),
    ("1.200", "1.200"),
  ] {
    enter_for(tab, "Hall", "Left to right", "360")
    enter(tab, "Left to right", text)
    expect tab.value("Left to right") == shown
    expect refusals(tab) == if shown == text { length_from_1_to(2000) } else { "" }
  }

  enter_for(tab, "Front door", "Wall thickness", "5 in")
  expect tab.value("Wall thickness") == "13"
}

test "steps, their rise and a level still take only whole numbers" {
  tab = open_first_page()
  tab.click("Examples")
  tab.click("House with stairs")
  (field, text, range) = each(
    ("Steps", "2.5", "1 to 30"),
    ("Rise of each step", "7 in", "1 to 40"),
    ("Floor level", "18.5", "-2000 to 2000"),
  )

  enter_for(tab, "Stairs", field, text)
  expect tab.value(field) == text and refusals(tab) == "Enter a whole number from {range}."
}

test "inches that haven't been entered are searched for, undone, saved and shared as centimeters" {
  set_time_limit(120s)
  tab = open_first_page()
  open_fields(tab, "Sofa")
  tab.type("Length", "83\"")
  find_a_way(tab)
  expect text_of(tab, "#checked") == "A 211 × 92 × 84 cm sofa, from Landing to Living room."
  open_fields(tab, "Sofa")
  tab.click("Undo")
  expect tab.value("Length") == "210" and tab.is_disabled("Undo")
  tab.click("Redo")
  expect tab.value("Length") == "211"
  tab.click("Copy a link")
  friend = open_tab("/#{tab.copied()?.cut('#').1 else ""}", browser: "friend")
  tab.reload()
  for it in [tab, friend] {
    open_fields(it, "Sofa")
    expect it.value("Length") == "211"
  }
}
