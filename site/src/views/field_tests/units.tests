// Typing a length in any unit, and how it's rounded.
import test_tabs { open_blank_tab, open_tab }
import ../../verdicts { find_a_way, no_route, search }
import ../../visits { enter, enter_for, open_fields, open_first_page, open_with, text_of }
import ./helpers {
  can_search, furnished_rooms, labels_shown, length_from_1_to, refusals, shows_an_outcome,
}

with test_tabs

test "a phone gets the keys for text wherever a unit can be typed, and both tabs say that it can" {
  tab = open_with(furnished_rooms())
  open_fields(tab, each("Sofa", "Porch", "Chest", "Den door"))
  expect text_of(tab, "#units").starts_with("Type a size in cm, mm, m, in or ft, such as 2.1")
  for label in labels_shown(tab) {
    expect tab.attribute(label, "inputmode")
      == if label == "From top of Porch" { "numeric" } else { "text" }
  }
}

test "the three-seater's length is taken in meters, millimeters or centimeters" {
  set_time_limit(120s)
  tab = open_first_page()
  enter_for(tab, "Sofa", "Length", "200")
  enter(tab, "Length", each("2.1 m", "2,1m", "2100 mm", "2,100 MM", "210 cm", "210.0"))
  expect tab.value("Length") == "210"
  find_a_way(tab)
  expect text_of(tab, "#verdict, #checked")
    == "It fits. | A 210 × 92 × 84 cm sofa, from Landing to Living room."
}

test "feet and inches become whole centimeters, at Enter or on leaving the field" {
  set_time_limit(120s)
  tab = open_first_page()
  (thing, field, texts, number): (Str, Str, List<Text>, Str) = each(
    ("Sofa", "Length", ["100 in", "100\"", "100”", "8 ft 4 in", "8'4\"", "8’ 4”"], "254"),
    ("Sofa", "Length", ["83\""], "211"),
    ("Sofa", "Length", ["82 5/8 in"], "210"),
    ("Living room door", "Height in the frame", ["6' 8\""], "203"),
    ("Bookcase", "Height", ["4 ft"], "122"),
  )

  key = each("enter", "tab")
  for text in texts {
    enter_for(tab, thing, field, "200")
    tab.type(field, text)
    expect tab.value(field) == text and refusals(tab) == ""
    tab.press(key)
    expect tab.value(field) == number
  }
}

test "inches that haven't been entered are searched for, undone, saved and shared as centimeters" {
  set_time_limit(120s)
  tab = open_first_page()
  open_fields(tab, "Sofa")
  tab.type("Length", "83\"")
  find_a_way(tab)
  expect text_of(tab, "#checked") == "A 211 × 92 × 84 cm sofa, from Landing to Living room."
  open_fields(tab, "Sofa")
  tab.click("Undo")
  expect tab.value("Length") == "210" and tab.is_disabled("Undo")
  tab.click("Redo")
  expect tab.value("Length") == "211"
  tab.click("Copy a link")
  friend = open_tab("/#{tab.copied()?.cut('#').1 else ""}", browser: "friend")
  tab.reload()
  for it in [tab, friend] {
    open_fields(it, "Sofa")
    expect it.value("Length") == "211"
  }
}

test "a point or a comma is a decimal mark in any language, before one or two digits" {
  tab = open_blank_tab()
  (language, grouped) = each(("en-US", "1200"), ("de", "1,200"))
  tab.set_language(language)
  tab.visit("/")
  tab.click("Examples")
  tab.click("Two empty rooms, to draw your own")
  for (text, shown) in [
    ("400,2", "400"),
    ("400.2", "400"),
    ("1,200", grouped),
    ("1.200", "1.200"),
  ] {
    enter_for(tab, "Hall", "Left to right", "360")
    enter(tab, "Left to right", text)
    expect tab.value("Left to right") == shown
    expect refusals(tab) == if shown == text { length_from_1_to(2000) } else { "" }
  }

  enter_for(tab, "Front door", "Wall thickness", "5 in")
  expect tab.value("Wall thickness") == "13"
}

test "a comma sets off the thousands, but only in English" {
  set_time_limit(120s)
  tab = open_blank_tab()
  (language, height) = each(("en-US", 1200), ("de", 250))
  tab.set_language(language)
  tab.visit("/")
  enter_for(tab, "Hall", "Ceiling height", "1,200")
  expect tab.is_visible("420 × 108, {height} high") and can_search(tab) == (height == 1200)
}

test "a sofa that's too long, or a doorway that's too narrow, gets no route once it's rounded" {
  set_time_limit(120s)
  tab = open_first_page()
  (thing, field, text, number) = each(
    ("Sofa", "Length", "260.7", "261"),
    ("Sofa", "Length", "260,7", "261"),
    ("Living room door", "Width in the frame", "29 1/4 in", "74"),
  )

  enter_for(tab, thing, field, text)
  expect tab.value(field) == number
  expect search(tab) == no_route
}

test "rounding doesn't find a way that's only there for the nearest centimeter" {
  set_time_limit(120s)
  tab = open_first_page()
  (thing, field, nearest, text) = each(
    ("Sofa", "Length", "227", "227.1"),
    ("Living room door", "Width in the frame", "76", "75.9"),
  )
  for (typed, verdict) in [(nearest, "It fits."), (text, "No route was found.")] {
    enter_for(tab, thing, field, typed)
    find_a_way(tab)
    expect text_of(tab, "#verdict") == verdict
  }
}

test "a length that can't be read, or is out of range as typed, gets no verdict until Escape" {
  set_time_limit(120s)
  tab = open_first_page()
  find_a_way(tab)
  out_of_range: List<Text> = ["400.2", "158 in", "0.5", "-83 in"]
  for text in out_of_range + ["82 1/2", "82 1/0 in", "2.105 m", "2 yd", "in", "2e2"] {
    enter_for(tab, "Sofa", "Length", text)
    expect not can_search(tab) and not shows_an_outcome(tab)
    expect tab.value("Length") == text and refusals(tab) == length_from_1_to(400)
    tab.press_in("Length", "escape")
    expect tab.value("Length") == "210" and shows_an_outcome(tab)
  }
}

test "steps, their rise and a level take only whole numbers" {
  tab = open_first_page()
  tab.click("Examples")
  tab.click("House with stairs")
  (field, text, range) = each(
    ("Steps", "2.5", "1 to 30"),
    ("Rise of each step", "7 in", "1 to 40"),
    ("Floor level", "18.5", "-2000 to 2000"),
  )

  enter_for(tab, "Stairs", field, text)
  expect tab.value(field) == text and refusals(tab) == "Enter a whole number from {range}."
}
