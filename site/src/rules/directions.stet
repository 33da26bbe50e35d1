// Puts a route into words.
import ./home { Home }
import ./passings { Passing }
import ./pose { Pose, Stance }
import ./rect { Side }
import ./sofa { Shape }
import ./stretches { Doing, distance_covered, stretches_of, turn_in }

// `start` is the position in the route at which this begins.
pub data Direction { start: Int, text: Text }

pub fn directions_for(home: Home, shape: Shape, poses: [Pose]) -> List<Direction> {
  stretches_of(home, shape, poses).map(it => Direction {
    start: it.shown_from,
    text: sentence_for(it.doing, home, poses[it.from..it.to + 1]),
  })
}

fn sentence_for(doing: Doing, home: Home, poses: [Pose]) -> Text {
  (first, last) = (poses[0], poses[poses.size - 1])
  match doing {
    :lift => "Lift it in {place_of(home, first)}."
    :set_down => "Set it down in {place_of(home, last)}."
    :tilt(passed) => {
      verb = tilting(first.attitude.stance(), last.attitude.stance())
      if passed.is_empty() {
        "{verb} in {place_of(home, last)}."
      } else {
        "{verb} as it goes {phrase_for(passed)}."
      }
    }
    :go_past(passed) => "Carry it {held(last)} {phrase_for(passed)}{ending(poses)}"
    :run(handling) => {
      verb = if handling == :lifted { "Carry" } else { "Slide" }
      way = heading(last.x - first.x, last.y - first.y)
      "{verb} it {distance_covered(poses).to_fixed(0)} cm {way}, {held(last)}{ending(poses)}"
    }
    :turn(degrees) => "Turn it {turning(degrees)}, {held(last)}."
  }
}

fn held(pose: Pose) -> Str { pose.attitude.stance()?.phrase else panic("it isn't tilted") }

fn ending(poses: [Pose]) -> Text {
  turn_in(poses).map(it => ", turning it {turning(it)}.") else "."
}

fn turning(degrees: Int) -> Text {
  "{degrees.abs()}° {if degrees > 0 { "clockwise" } else { "counterclockwise" }}"
}

// The nearest of eight ways on the plan. "Up" and "down" are kept for stairs.
fn heading(east: Int, south: Int) -> Text {
  across: Side = if east > 0 { :east } else { :west }
  down: Side = if south > 0 { :south } else { :north }
  if 12 * south.abs() < 5 * east.abs() { return "to the {across.word()}" }
  if 12 * east.abs() < 5 * south.abs() { return "toward the {down.word()}" }
  "toward the {down.word()} {across.word()}"
}

expect [(44, 3), (-44, 0), (3, 44), (0, -44), (30, -40)].map(
  ((east, south)) => heading(east, south)
) == ["to the right", "to the left", "toward the bottom", "toward the top", "toward the top right"]

// As in "through Gate and Front door and up Stairs".
fn phrase_for(passings: [Passing]) -> Text {
  var groups = List<(Text, List<Text>)>()
  for Passing { way, name, .. } in passings.sorted_by(it => it.at) {
    if groups.last()?.0 != way { groups.push((way, [])) }
    groups[groups.size - 1].1.push(name)
  }

  listed(groups.map(((way, names)) => "{way} {listed(names)}"))
}

fn listed(names: [Text]) -> Text {
  last = names.size - 1
  if last < 2 { names.join(" and ") } else { "{names[..last].join(", ")} and {names[last]}" }
}

expect listed(["Gate", "Front door", "Arch"]) == "Gate, Front door and Arch"

table tilting(from: Stance?, to: Stance?) -> Str {
  none                                  | none           => "Keep it tilted"
  _                                     | none           => "Tilt it"
  none or some(:flat) or some(:on_back) | some(:on_end)  => "Stand it on end"
  none                                  | some(:on_back) => "Bring it onto its back"
  none                                  | some(:flat)    => "Bring it flat"
  some(:flat)                           | some(:on_back) => "Roll it onto its back"
  some(:on_back)                        | some(:flat)    => "Roll it upright"
  some(:on_end)                         | some(:on_back) => "Lower it onto its back"
  some(:on_end)                         | some(:flat)    => "Lower it flat"
  _                                     | _              => "Tilt it and bring it back"
}

// The name of the room or doorway that the sofa's middle is in.
pub fn place_of(home: Home, pose: Pose) -> Text {
  if home.room_at(pose.x, pose.y) is some(room) { return home.room_name(room) }

  // A sofa that's hooked round a door frame can have its middle over the wall.
  opening = home.openings().first_where(it => it.rect.has(pose.x, pose.y)) else return "a doorway"
  home.door_name(opening.door)
}
