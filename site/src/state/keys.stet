// The keyboard's shortcuts.
import widgets/shortcuts { Command }
import ../rules/steering { Move, Stride }
import ./editor
import ./hands
import ./project
import ./stage

// These are in the order that their buttons are laid out.
pub table Control | label: Str     | key: Str | move: Move {
  turn_left       | "Turn left"    | "q"      | Move.rotate(:turn, -1)
  up              | "Up"           | "up"     | Move.slide(0, -1)
  turn_right      | "Turn right"   | "e"      | Move.rotate(:turn, 1)
  left            | "Left"         | "left"   | Move.slide(-1, 0)
  down            | "Down"         | "down"   | Move.slide(0, 1)
  right           | "Right"        | "right"  | Move.slide(1, 0)
  tip_left        | "Tip left"     | "a"      | Move.rotate(:tip, 1)
  tip_right       | "Tip right"    | "d"      | Move.rotate(:tip, -1)
  roll_back       | "Roll back"    | "w"      | Move.rotate(:roll, 1)
  roll_forward    | "Roll forward" | "s"      | Move.rotate(:roll, -1)
  lift            | "Lift"         | "r"      | Move.lift(1)
  lower           | "Lower"        | "f"      | Move.lift(-1)
}

// A key repeats while it's held, so each press moves the sofa only a little.
const key_stride = Stride { centimeters: 3, notches: 1 }

type Shortcut = undo | redo | remove | cancel | steer(Move)

const everywhere: List<Command<Shortcut>> = [
  Command { id: :undo, label: "Undo", keys: "mod+z" },
  Command { id: :redo, label: "Redo", keys: "mod+shift+z" },
]

const while_editing: List<Command<Shortcut>> = [
  Command { id: :remove, label: "Remove", keys: "delete" },
  Command { id: :remove, label: "Remove", keys: "backspace" },
  Command { id: :cancel, label: "Cancel", keys: "escape" },
]

const while_steering =
  Control.all.map(it => Command { id: Shortcut.steer(it.move), label: it.label, keys: it.key })

var listener = shortcuts.Listener()

pub fn press(event: KeyEvent) {
  commands = match stage.section {
    :home => everywhere + while_editing
    :by_hand => everywhere + while_steering
    :sofa | :search => everywhere
  }

  shortcut = @listener.press(event, commands) else return
  match shortcut {
    :undo => project.step_back()
    :redo => project.step_forward()
    :remove => editor.remove_selected()
    :steer(move) => hands.steer(move, key_stride)
    :cancel => editor.use_tool(:select)
  }
}
