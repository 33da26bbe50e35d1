import test_tabs { css, open_tab, role }
import ./rules/fixtures { two_rooms }
import ./verdicts { search }
import ./visits

with test_tabs

test "the plan labels each room and doorway with its measurements" {
  tab = open_tab("/")
  expect tab.texts(css(".room-name")) == ["Landing", "Hall", "Living room"]
  expect tab.texts(css(".room-size")) == ["280 × 240", "420 × 108", "420 × 310"]
  expect tab.texts(css(".door-width")) == ["92", "76"]
  expect tab.attribute(css(".floor.goal"), "x") == "292"
}

// README.md shows this to a newcomer.
test "the first page's sofa fits, with its legs and one door off" {
  set_time_limit(120s)
  tab = visits.open_first_page()
  expect search(tab) == "It fits. | Take the legs off | Take off Living room door"
  expect visits.text_of(tab, "#tightest") == "1.0 cm from the wall, with the sofa in Hall"
}

test "opening an example can be undone and redone, and outlasts a reload" {
  tab = open_tab("/")
  expect tab.is_disabled("Undo")
  tab.click("Examples")
  tab.click("Cottage with low ceilings")
  tab.click("Undo")
  expect tab.texts(css(".room-name"))[0] == "Landing"
  tab.click("Redo")
  tab.reload()
  expect tab.texts(css(".room-name")) == ["Garden", "Kitchen", "Parlor"]
}

test "a look at an example doesn't cost someone their own home" {
  tab = visits.open_with(two_rooms(77))
  tab.click("Examples")
  tab.click("Cottage with low ceilings")
  tab.reload()
  expect tab.texts(css(".room-name")) == ["Porch", "Den"]
}

// The examples are found in the menu, so that one that's added later is tried too.
test "a home with any change of her own is replaced only if she agrees" {
  set_time_limit(300s)
  tab = open_tab("/")
  visits.open_fields(tab, "Front door")
  (field, text) = each(("Name", "Gate"), ("Height in the frame", "199"))
  visits.enter(tab, field, text)
  own = tab.stored(:local, "project")
  tab.click("Examples")
  examples = tab.texts(role(:menuitem))
  expect examples.size >= 4
  tab.press("escape")
  for example in examples {
    for choice in ["Keep mine", "escape", "Open it"] {
      tab.click("Examples")
      tab.click(example)
      expect tab.stored(:local, "project") == own
      if choice == "escape" { tab.press(choice) } else { tab.click(choice) }
      expect (tab.stored(:local, "project") == own) == (choice != "Open it")
    }

    tab.click("Undo")
  }
}

test "dragging the 3D view turns it, until the pointer is lifted" {
  tab = open_tab("/")
  before = tab.attribute(css("#model"), "viewBox")
  tab.point_at(css("#model"), 100, 100)
  tab.pointer_down()
  tab.point_at(css("#model"), 160, 100)
  tab.pointer_up()
  after = tab.attribute(css("#model"), "viewBox")
  tab.point_at(css("#model"), 200, 100)
  expect after != before and tab.attribute(css("#model"), "viewBox") == after
}

test "every section fits a phone" {
  tab = open_tab("/")
  tab.resize(360, 740)
  for section in ["Home", "Sofa", "Route", "By hand"] {
    tab.click(section)
    expect not tab.overflows_horizontally(css("html"))
  }
}

test "clicking and typing at random breaks nothing" {
  set_time_limit(300s)
  tab = visits.open_with(two_rooms(100, hinge: :near))
  tab.click(each("Home", "Sofa", "Route", "By hand"))
  tab.run_random_steps(25)
}
