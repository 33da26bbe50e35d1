import test_tabs { BrowserTab, css }
import ../rules/fixtures { two_rooms }
import ../verdicts { no_route, search }
import ../visits { drawn_sofa, enter, enter_for, open_first_page, open_with, text_of }

with test_tabs

fn open_sofa() -> BrowserTab {
  tab = open_with(two_rooms(110))
  tab.click("Sofa")
  tab
}

test "each measurement reaches the diagram and the plan" {
  tab = open_sofa()
  enter(tab, "Length", "200")
  enter(tab, "Depth", "100")
  enter(tab, "Height with legs", "88")
  enter(tab, "Height without legs", "75")
  enter(tab, "Arm height with legs", "61")
  enter(tab, "Back thickness", "24")
  expect text_of(tab, ".dimension") == "200 | 24 | 100 | 88 | 75 | 61"
  expect drawn_sofa(tab) == [25.0, 25.0, 225.0, 125.0]
  expect text_of(tab, ".question") == "Will a 200 × 100 × 88 cm sofa get from Porch to Den?"
}

test "measurements that disagree are explained, and stop the search until they're mended" {
  tab = open_sofa()
  enter(tab, "Height without legs", "90")
  expect text_of(tab, "#problem") == "It can't be taller without its legs than with them."
  expect tab.is_disabled("Find a way in") and drawn_sofa(tab).is_empty()
  enter(tab, "Height with legs", "95")
  expect not tab.is_disabled("Find a way in")
}

test "the arms and the back have to be part of the sofa, to the centimeter" {
  tab = open_first_page()
  (field, number, problem) = each(
    ("Arm height with legs", "85", "The arms can't be higher than the whole sofa."),
    ("Arm height with legs", "84", ""),
    ("Arm height with legs", "11", ""),
    ("Arm height with legs", "10", "The arms have to be higher than the legs."),
    ("Back thickness", "93", "The back can't be thicker than the sofa is deep."),
    ("Back thickness", "92", ""),
  )

  enter_for(tab, "Sofa", field, number)
  expect text_of(tab, "#problem") == problem
  expect tab.is_disabled("Find a way in") == (problem != "")
}

test "text that isn't a measurement changes nothing" {
  tab = open_sofa()
  enter(tab, "Length", each("", "0", "-5", "401", "2 yd", "160.555"))
  expect tab.is_disabled("Undo")
}

test "a length that's typed but not yet entered is the one that's searched for" {
  tab = open_sofa()
  tab.type("Length", "400")
  expect search(tab) == no_route
}

test "in a short window, the diagram doesn't run under the words below it" {
  tab = open_sofa()
  tab.resize(1400, 700)
  diagram = tab.bounding_box(css("[role=tabpanel] > svg"))
  expect diagram.y + diagram.height <= tab.bounding_box(css("[role=tabpanel] > small")).y
}
