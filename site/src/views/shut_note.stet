import ../rules/home { Home }
import ../rules/swing { is_shut }

// This goes beside a door's name, in a list of those that come off.
pub view ShutNote(home: Home, door: Size) {
  if is_shut(home, door) { " " <small>"It can't open all the way."</small> }
}
