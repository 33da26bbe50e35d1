// The home and the sofa, which are kept in the browser.
import json { Json }
import storage
import extra/undo
import ../rules/examples { HomeExample, SofaExample }
import ../rules/home { Home }
import ../rules/sofa { Sofa }

pub data Project { home: Home, sofa: Sofa }
Project is Json

const first_project = Project {
  home: HomeExample.apartment.home(),
  sofa: SofaExample.three_seater.sofa(),
}

var history = undo.History<Project>.new(max_steps: 200)

// Undo mustn't erase what was done in another tab.
live saved = storage.slot("project", first_project, on.outside_change: @history.clear())

pub live current = @saved.value
pub live home = @current.home
pub live sofa = @current.sofa
pub live is_untouched = @current == first_project
pub live can_undo = @history.can_undo()
pub live can_redo = @history.can_redo()

pub live problem = @current.problem()

// Why there's nothing to search for yet.
fn Project.problem(self) -> Text? {
  if @home.start == @home.goal { return "Choose two different rooms to go from and to." }
  for index, _ in @home.doors {
    if @home.opening(index) is none {
      return "{@home.door_name(index)} doesn't have a room on both sides."
    }
  }

  @sofa.problem()
}

pub fn set(project: Project) {
  if project == @current { return }
  @history.record(@current)
  @saved.set(project)
}

pub fn set_home(changed: Home) { set(Project { home: changed, sofa: @sofa }) }
pub fn set_sofa(changed: Sofa) { set(Project { home: @home, sofa: changed }) }

pub fn step_back() {
  var project = copy @current
  if @history.undo(edit project) { @saved.set(project) }
}

pub fn step_forward() {
  var project = copy @current
  if @history.redo(edit project) { @saved.set(project) }
}
