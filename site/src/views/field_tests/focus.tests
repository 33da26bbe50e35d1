// Good text is taken however its field loses the focus, or closes.
import test_tabs { css }
import ../../visits { open_editor, open_fields, open_first_page, text_of }
import ./helpers { can_search, furnished_rooms }

with test_tabs

test "a good number is taken when a finger picks another room" {
  tab = open_first_page()
  open_fields(tab, "Landing")
  tab.type("Ceiling height", "222")
  tab.finger_down(css("#plan"), 500.0, 150.0)
  tab.finger_up()
  expect tab.value("Name") == "Living room" and tab.is_visible("280 × 240, 222 high")
}

test "so is a name" {
  tab = open_first_page()
  open_fields(tab, "Landing")
  tab.type("Name", "Stairs")
  tab.finger_down(css("#plan"), 500.0, 150.0)
  tab.finger_up()
  expect text_of(tab, ".room-name") == "Stairs | Hall | Living room"
}

test "a good number is taken when another tab's change closes its field" {
  set_time_limit(120s)
  (tab, other) = (open_first_page(), open_first_page())
  open_fields(tab, "Living room door")
  tab.type("Width in the frame", "74")
  open_fields(other, "Front door")
  other.click("Remove from the plan")
  expect text_of(tab, ".door-width") == "74" and can_search(tab)
}

// The fields are found on the page, so that one that's added later is tried too.
test "no field of any thing loses its text by closing while it has the focus" {
  set_time_limit(300s)
  tab = open_editor(furnished_rooms())
  row = css("#items > :nth-child({each(2, 3, 4)}) > button")
  tab.click(row)
  var tried = 0
  for n in 1..=tab.count(css("#inspector > *")) {
    field = css("#inspector > :nth-child({n}) input:not([type])")
    if tab.count(field) == 0 { continue }
    tab.type(field, "70")
    tab.finger_down(css("#plan"), -40.0, -40.0)
    tab.finger_up()
    expect tab.count(css("#inspector")) == 0
    tab.click(row)
    expect tab.value(field) == "70"
    tried += 1
  }

  expect tried >= 4 and tried == tab.count(css("#inspector input:not([type=checkbox])"))
}
