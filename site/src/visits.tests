// Helpers for the page tests.
import json
import test_tabs { BrowserTab, css, open_tab }
import ./rules/fixtures { loveseat }
import ./rules/home { Home }
import ./rules/home_and_sofa { Project }
import ./rules/sofa { Sofa }

pub fn open_first_page() -> BrowserTab {
  tab = open_tab("/")
  tab.set_frame_rate(5)
  tab
}

pub fn open_with(home: Home, sofa: Sofa = loveseat) -> BrowserTab {
  tab = open_first_page()
  save_from_another_tab(tab, home, sofa: sofa)
  tab
}

// The window is wide enough to drag on the plan.
pub fn open_editor(home: Home, sofa: Sofa = loveseat) -> BrowserTab {
  tab = open_with(home, sofa: sofa)
  tab.resize(1400, 900)
  tab.click("Home")
  tab
}

pub fn save_from_another_tab(tab: BrowserTab, home: Home, sofa: Sofa = loveseat) {
  tab.store(:local, "project", json.encode(Project { home, sofa }))
}

// Shows the fields of the sofa, or of a room, a doorway or an obstacle.
pub fn open_fields(tab: BrowserTab, thing: Str) {
  if thing == "Sofa" { return tab.click("Sofa") }
  tab.click("Home")
  row = css("#items > li > button[aria-label='{thing}']")
  if tab.attribute(row, "aria-expanded") != "true" { tab.click(row) }
}

pub fn enter(tab: BrowserTab, field: Str, text: Str) {
  tab.type(field, text)
  tab.press("enter")
}

pub fn enter_for(tab: BrowserTab, thing: Str, field: Str, text: Str) {
  open_fields(tab, thing)
  enter(tab, field, text)
}

pub fn text_of(tab: BrowserTab, selector: Str) -> Text { tab.texts(css(selector)).join(" | ") }

// The left, top, right and bottom of the sofa, or of one of its materials, on the plan. In
// another picture, it's of all that's made of the material.
pub fn drawn_sofa(tab: BrowserTab, material: Str = "", picture: Str = "#plan") -> List<F64> {
  var xs = List<F64>(), ys = List<F64>()
  faces = if picture == "#plan" { "#plan .sofa polygon" } else { "{picture} > polygon" }
  for n in 1..=tab.count(css(faces)) {
    face = css("{faces}:nth-of-type({n})")
    if tab.attribute(face, "class")?.contains(material) != true { continue }
    points = tab.attribute(face, "points") else ""
    for point in points.split(' ') {
      (x, y) = point.cut(',')
      xs.push(x.to_float() else panic("x is a number"))
      ys.push(y?.to_float() else panic("y is a number"))
    }
  }

  [xs.min(), ys.min(), xs.max(), ys.max()].filter_map(it => it)
}

// The spots are in the plan's centimeters.
pub fn hold_on_plan(tab: BrowserTab, from: (Int, Int), to: (Int, Int)) {
  tab.point_at(css("#plan"), F64(from.0), F64(from.1))
  tab.pointer_down()
  tab.point_at(css("#plan"), F64(to.0), F64(to.1))
}

pub fn drag_on_plan(tab: BrowserTab, from: (Int, Int), to: (Int, Int)) {
  hold_on_plan(tab, from, to)
  tab.pointer_up()
}
