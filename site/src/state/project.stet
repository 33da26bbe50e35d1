// The home and the sofa, which are kept in the browser.
import storage
import extra/undo
import ../editing/items { Item, renamed }
import ../editing/removing { after_removing, without }
import ../rules/examples { HomeExample, SofaExample }
import ../rules/home { Home }
import ../rules/home_and_sofa { Project }
import ../rules/sofa { Sofa }
import ./entries

const first_project = Project {
  home: HomeExample.apartment.home(),
  sofa: SofaExample.three_seater.sofa(),
}

var history = undo.History<Project>.new(max_steps: 200)

live saved = storage.slot("project", first_project, on.outside_change: follow_other_tab())

pub live current = @saved.value
pub live home = @current.home
pub live sofa = @current.sofa
pub live is_untouched = @current == first_project
pub live can_undo = @history.can_undo()
pub live can_redo = @history.can_redo()

// The home before the latest change from another tab, which doesn't say what it removed.
var known_home = @home

// The item whose name was the latest thing to change. More of that name is the same step to undo.
var renaming: Item? = none

pub live problem = @current.problem()

fn save(project: Project) {
  @saved.set(project)
  @known_home = project.home
  @renaming = none
}

fn follow_other_tab() {
  // Undo mustn't erase what was done there.
  @history.clear()
  @renaming = none
  entries.follow_items(item => item.counterpart(@known_home, @home))
  @known_home = @home
}

pub fn set(project: Project) {
  if project == @current { return }
  @history.record(@current)
  save(project)
}

// Every item has to keep its position in its list. Otherwise use `remove` or `replace_home`.
pub fn set_home(changed: Home) { set(Project { home: changed, sofa: @sofa }) }

pub fn rename(item: Item, name: Str) {
  changed = Project { home: renamed(@home, item, name), sofa: @sofa }
  if changed == @current { return }
  if @renaming == item { save(changed) } else { set(changed) }
  @renaming = item
}

pub fn remove(gone: Item) {
  entries.follow_items(item => after_removing(item, gone, @home))
  set_home(without(@home, gone))
}

pub fn replace_home(other: Home) {
  entries.drop_for_home()
  set_home(other)
}

pub fn replace_sofa(other: Sofa) {
  entries.drop_for_sofa()
  set(Project { home: @home, sofa: other })
}

pub fn replace_all(other: Project) {
  entries.drop_all()
  set(other)
}

pub fn step_back() {
  entries.drop_all()
  var project = copy @current
  if @history.undo(edit project) { save(project) }
}

pub fn step_forward() {
  entries.drop_all()
  var project = copy @current
  if @history.redo(edit project) { save(project) }
}
