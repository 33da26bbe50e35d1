// What's being changed on the plan.
import widgets/toasts
import ../editing/drag { Drag, Tool }
import ../editing/items { Item, all_items }
import ../editing/removing { can_remove }
import ../rules/home { Home }
import ./entries
import ./project

pub var tool = Tool.select
var chosen: Item? = none

// A drag, and the home that it began on. It lapses if that home changes under it.
var held: (Drag, Home)? = none

live dragging: Drag? = if @held is some((gesture, home)) and home == project.home {
  gesture
} else {
  none
}

pub live is_dragging = @dragging is not none

// Nothing is saved until the drag ends.
pub live draft: (Home, Item)? = @dragging?.result(project.home)

// Undo, or another tab, may have taken the chosen item away.
pub live selected: Item? = if @chosen is some(item) and all_items(project.home).has(item) {
  item
} else {
  none
}

pub fn select(item: Item?) { @chosen = item }

pub fn apply(change: (Home, Item)) {
  project.set_home(change.0)
  select(change.1)
}

pub fn remove_selected() {
  item = @selected else return
  if not can_remove(project.home, item) { return }
  select(none)
  project.remove(item)
}

pub fn use_tool(picked: Tool) {
  @tool = picked
  let_go()
}

pub fn grab(spot: (Int, Int), slack: Int) {
  // A finger leaves the focus in a field, and taking its number later would end the drag.
  entries.take_waiting()
  @held = Drag.begin(project.home, @tool, @selected, spot, slack).map(it => (it, project.home))
  if @dragging?.grip is some(:body(item)) { select(item) }
}

pub fn drag_to(spot: (Int, Int)) {
  if @dragging is some(gesture) { @held = (Drag { ..gesture, to: spot }, project.home) }
}

pub fn drop() {
  if @draft is some(change) {
    apply(copy change)
    @tool = :select
  } else if @is_dragging and @tool == :doorway {
    toasts.show("A doorway goes in a wall that has a room on each side.")
  } else if @is_dragging and @tool != :select {
    toasts.show("Drag from one corner to the opposite one.")
  }

  let_go()
}

pub fn let_go() { @held = none }
