// What ends a refusal, and what doesn't.
import test_tabs { css }
import ../../rules/home { Home }
import ../../verdicts { find_a_way }
import ../../visits { enter, enter_for, open_fields, open_first_page, text_of }
import ./helpers { can_search, refusals, shows_an_outcome }

with test_tabs

test "Escape brings back the old number, with its verdict and replay" {
  set_time_limit(120s)
  tab = open_first_page()
  find_a_way(tab)
  answer = "It fits. | A 210 × 92 × 84 cm sofa, from Landing to Living room."
  expect text_of(tab, "#verdict, #checked") == answer
  enter_for(tab, "Hall", "Ceiling height", "200.555")
  tab.click("Route")
  expect not shows_an_outcome(tab) and tab.count(css("#checked")) == 0
  tab.click("Home")
  tab.press_in("Ceiling height", "escape")
  expect tab.value("Ceiling height") == "250" and refusals(tab) == ""
  tab.click("Route")
  expect text_of(tab, "#verdict, #checked") == answer and tab.is_visible("Replay position")
}

test "refused text isn't saved, and a reload ends it" {
  set_time_limit(120s)
  tab = open_first_page()
  enter_for(tab, "Sofa", "Length", "215.555")
  expect tab.stored_keys(:local).is_empty() and tab.stored_keys(:session).is_empty()
  tab.reload()
  open_fields(tab, "Sofa")
  expect tab.value("Length") == "210"
  enter(tab, "Length", "216")
  find_a_way(tab)
  expect text_of(tab, "#verdict, #checked")
    == "It fits. | A 216 × 92 × 84 cm sofa, from Landing to Living room."
}

test "Undo and Redo end every refusal" {
  set_time_limit(120s)
  tab = open_first_page()
  enter_for(tab, "Sofa", "Length", "200")
  for (button, length) in [("Undo", "210"), ("Redo", "200")] {
    enter_for(tab, "Hall", "Ceiling height", "200.555")
    enter_for(tab, "Sofa", "Length", "215.555")
    tab.click(button)
    expect tab.value("Length") == length and can_search(tab)
  }
}

test "a typical sofa ends the sofa's refusals, even if it's the one in use" {
  set_time_limit(120s)
  tab = open_first_page()
  enter_for(tab, "Sofa", "Length", "215.555")
  (example, length) = each(("Loveseat", "155"), ("Three-seater", "210"))
  tab.click(example)
  expect tab.value("Length") == length and refusals(tab) == "" and can_search(tab)
}

test "an example ends only the refusals of what it replaces" {
  set_time_limit(120s)
  tab = open_first_page()
  enter_for(tab, "Bookcase", "Height", "110.555")
  open_fields(tab, "Sofa")
  tab.click("Loveseat")
  expect text_of(tab, "#problem") == "Check “Height” for Bookcase."
  enter(tab, "Length", "215.555")
  tab.click("Examples")
  tab.click(each("Apartment with a narrow hall", "Two empty rooms, to draw your own"))
  expect text_of(tab, "#problem") == "Check “Length” for the sofa."
  tab.press_in("Length", "escape")
  expect can_search(tab)
}

test "a link leaves out refused text, and ends the refusals only if it's opened" {
  set_time_limit(120s)
  tab = open_first_page()
  tab.click("Copy a link")
  link = tab.copied() else ""
  enter_for(tab, "Hall", "Ceiling height", "200.555")
  enter_for(tab, "Sofa", "Length", "215.555")
  tab.click("Copy a link")
  expect tab.copied() == link
  enter(tab, "Depth", "90")
  tab.visit("/#{link.cut('#').1 else ""}")
  (choice, length) = each(("Keep mine", "215.555"), ("Open it", "210"))
  tab.click(choice)
  expect tab.value("Length") == length and can_search(tab) == (choice == "Open it")
}

test "a refusal ends when its thing is removed, or the room that it goes with" {
  set_time_limit(120s)
  tab = open_first_page()
  (thing, field, removed) = each(
    ("Bookcase", "Height", "Bookcase"),
    ("Bookcase", "Height", "Living room"),
    ("Front door", "Height in the frame", "Front door"),
    ("Front door", "Height in the frame", "Landing"),
    ("Landing", "Ceiling height", "Landing"),
  )

  enter_for(tab, thing, field, "110.555")
  open_fields(tab, removed)
  tab.click("Remove from the plan")
  expect can_search(tab)
}

test "a refusal stays with its thing when an earlier one is removed, here or in another tab" {
  tab = open_first_page()
  (thing, field) = each(("Hall", "Ceiling height"), ("Living room door", "Width in the frame"))
  enter_for(tab, thing, field, "74.555")
  remover = if each(true, false) { tab } else { open_first_page() }
  open_fields(remover, "Landing")
  remover.click("Remove from the plan")
  expect text_of(tab, "#problem") == "Check “{field}” for {thing}."
  expect not can_search(tab) and tab.value(field) == "74.555"
}

test "another tab ends the refusals of just the things that it takes away" {
  set_time_limit(120s)
  (tab, other) = (open_first_page(), open_first_page())
  enter_for(tab, "Bookcase", "Height", "110.555")
  enter_for(tab, "Sofa", "Length", "215.555")
  open_fields(tab, "Living room door")
  tab.type("From left of Hall", each("74.5", "74"))
  other.click("Examples")
  other.click("Two empty rooms, to draw your own")
  expect text_of(tab, "#problem") == "Check “Length” for the sofa."
  enter_for(tab, "Sofa", "Length", "215")
  expect can_search(tab)
}
