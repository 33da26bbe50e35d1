// The keyboard's shortcuts.
import widgets/shortcuts { Command }
import ./editor
import ./project
import ./stage

type Shortcut = undo | redo | remove | cancel

const everywhere: List<Command<Shortcut>> = [
  Command { id: :undo, label: "Undo", keys: "mod+z" },
  Command { id: :redo, label: "Redo", keys: "mod+shift+z" },
]

const while_editing: List<Command<Shortcut>> = [
  Command { id: :remove, label: "Remove", keys: "delete" },
  Command { id: :remove, label: "Remove", keys: "backspace" },
  Command { id: :cancel, label: "Cancel", keys: "escape" },
]

var listener = shortcuts.Listener()

pub fn press(event: KeyEvent) {
  commands = if stage.section == :home { everywhere + while_editing } else { everywhere }
  shortcut = @listener.press(event, commands) else return
  match shortcut {
    :undo => project.step_back()
    :redo => project.step_forward()
    :remove => editor.remove_selected()
    :cancel => editor.use_tool(:select)
  }
}
