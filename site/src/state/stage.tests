import random
import test_tabs { BrowserTab, css }
import ../rules/fixtures { two_rooms }
import ../verdicts { find_a_way }
import ../visits { open_with, save_from_another_tab }

with test_tabs

table Depth | text: Str | becomes: Int? | is_exact: Bool {
  shallow   | "90"      | 90            | true
  deep      | "95"      | 95            | true
  in_meters | "0.9 m"   | 90            | true
  rounded   | "89.5"    | 90            | false
  refused   | "90.555"  | none          | false
}

type Step = type_in(Depth) | enter | escape | look | search | steer | undo | change_elsewhere

data Sizes { sofa: Int = 90, door: Int = 92 }

// What the README says should be on the screen.
data Model {
  sizes: Sizes = Sizes {},
  history: List<Sizes> = [],
  typed: Depth? = none,
  searched: Sizes? = none,
  steered: Sizes? = none,
  section: Text = "Route",
}

fn Model.take_number(edit self) {
  number = @typed?.becomes else return
  @typed = none
  if number != @sizes.sofa { @history.push(@sizes) }
  @sizes.sofa = number
}

fn Model.go_to(edit self, tab: BrowserTab, label: Str) {
  if @section == label { return }
  tab.click(label)
  @take_number()
  @section = label
}

fn Model.follow(edit self, tab: BrowserTab, step: Step) {
  if step is :type_in(_) | :enter | :escape { @go_to(tab, "Sofa") }
  match step {
    :type_in(depth) => {
      tab.type("Depth", depth.text)
      @typed = depth
    }
    :enter => {
      tab.press_in("Depth", "enter")
      @take_number()
    }
    :escape => {
      tab.press_in("Depth", "escape")
      @typed = none
    }
    :look => @go_to(tab, "Route")
    :search => {
      @go_to(tab, "Route")
      if not tab.is_visible("It fits.") { find_a_way(tab) }
      if @typed is none { @searched = @sizes } else { @section = "Sofa" }
    }
    :steer => {
      @go_to(tab, "By hand")
      expect tab.is_disabled("Left") == (@typed is not none)
      if @typed is none {
        tab.click("Left")
        @steered = @sizes
      } else {
        tab.press_in(css("#strip"), "left")
      }
    }
    :undo => if not @history.is_empty() {
      tab.click("Undo")
      @take_number()
      @typed = none
      @sizes = @history.pop() else panic("there's a step to undo")
    }
    :change_elsewhere => {
      @sizes = Sizes { door: if @sizes.door == 92 { 88 } else { 92 } }
      @history.clear()
      save_from_another_tab(tab, two_rooms(@sizes.door))
    }
  }
}

fn Model.check(self, tab: BrowserTab) {
  in_use = "{@sizes.sofa}"
  agrees = @typed.map(it => it.is_exact and it.becomes == @sizes.sofa) else true
  has_verdict = agrees and @searched == @sizes
  fits = has_verdict and @sizes.sofa < @sizes.door
  is_by_hand = @section == "By hand"
  has_trail = if is_by_hand { agrees and @steered == @sizes } else { fits }
  expect (tab.count(css(".trail")) > 0) == has_trail
  expect (tab.count(css(".timeline")) > 0) == (fits and not is_by_hand)
  expect tab.is_visible("It fits.") == (@section == "Route" and fits)
  expect tab.is_visible("No route was found.") == (@section == "Route" and has_verdict and not fits)
  if @section == "Sofa" { expect tab.value("Depth") == (@typed?.text else in_use) }
}

const all_steps: List<Step> = Depth.all.map(it => Step.type_in(it))
  + [:enter, :escape, :look, :search, :steer, :undo, :change_elsewhere]

test "in any order of edits, an outcome shows just while it's about what's in the fields" {
  set_time_limit(300s)
  var rng = random.new(each(0..10))
  tab = open_with(two_rooms(92))
  for option in ["Carry it on its back", "Stand it on end", "Unscrew the legs"] {
    tab.click(option)
  }

  var model = Model {}, steps: List<Step> = [:steer, :search]
  for _ in 0..30 { steps.push(all_steps[rng.below(all_steps.size)]) }
  for step in steps {
    model.follow(tab, step)
    model.check(tab)
  }
}
