// What's being changed on the plan.
import ../editing/items { Item, all_items, without }
import ../rules/home { Home }
import ./project

var chosen: Item? = none

// Undo, or another tab, may have taken the chosen item away.
pub live selected: Item? = if @chosen is some(item) and all_items(project.home).has(item) {
  item
} else {
  none
}

pub fn select(item: Item?) { @chosen = item }

pub fn apply(change: (Home, Item)) {
  project.set_home(change.0)
  select(change.1)
}

pub fn remove_selected() {
  item = @selected else return
  if not item.can_remove(project.home) { return }
  select(none)
  project.set_home(without(project.home, item))
}
