import icons { Icon }
import widgets/menus
import ../rules/examples { HomeExample }
import ../state/project
import ../state/sharing
import ./plan
import ./replacing { AskBeforeReplacing }

// An example waits here if it would replace someone's own home.
var offered: HomeExample? = none

fn choose_example(example: HomeExample) {
  if HomeExample.all.any(it => it.home() == project.home) {
    open_example(example)
  } else {
    @offered = example
  }
}

fn open_example(example: HomeExample) {
  project.replace_home(example.home())
  plan.show_all()
}

pub view TopBar() {
  <header class="top-bar">
    <h1><Icon name={icons.sofa}/>"Will the Sofa Fit"</h1>
    <button
      class="ghost icon"
      aria-label="Undo"
      data-tip="Undo"
      disabled={not project.can_undo}
      on.click={project.step_back()}
    >
      <Icon name={icons.undo_2}/>
    </button>
    <button
      class="ghost icon"
      aria-label="Redo"
      data-tip="Redo"
      disabled={not project.can_redo}
      on.click={project.step_forward()}
    >
      <Icon name={icons.redo_2}/>
    </button>
    <button
      class="ghost icon"
      aria-label="Copy a link"
      data-tip="Copy a link"
      on.click={sharing.copy_link()}
    >
      <Icon name={icons.link}/>
    </button>
    <menus.Menu class="ghost">
      view label() { "Examples" }
      for example in HomeExample.all {
        <menus.MenuItem on.click={choose_example(example)}>{example.label}</menus.MenuItem>
      }
    </menus.Menu>
  </header>
  if @offered is some(example) {
    <AskBeforeReplacing
      opened="the example"
      replaced="the home"
      on.answer={
        if value { open_example(example) }
        @offered = none
      }
    />
  }
}
