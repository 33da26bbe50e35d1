// Puts a route into words.
import ./home { Home, Opening }
import ./pose { Pose, Stance, degrees_per_notch }

// A shuffle of fewer centimeters, or a turn of fewer degrees, isn't worth a mention.
const least_distance = 25
const least_turn = 30

// `start` is the position in the route at which this begins.
pub data Direction { start: Int, text: Text }

pub fn directions_for(home: Home, poses: [Pose]) -> List<Direction> {
  var directions = List<Direction>(), start = 0
  while start < poses.size - 1 {
    end = stretch_end(poses, start)
    if describe(home, poses[start..end + 1]) is some(text) {
      directions.push(Direction { start, text })
    }

    start = end
  }

  directions
}

// A stretch either keeps to one stance, or tilts from one stance until it reaches the next.
fn stretch_end(poses: [Pose], start: Int) -> Int {
  is_tilt = is_tilted(poses[start + 1])
  for end in start + 1..poses.size - 1 {
    if if is_tilt { not is_tilted(poses[end]) } else { is_tilted(poses[end + 1]) } { return end }
  }

  poses.size - 1
}

fn is_tilted(pose: Pose) -> Bool { pose.attitude.stance() is none }

fn describe(home: Home, stretch: [Pose]) -> Text? {
  (first, last) = (stretch[0], stretch[stretch.size - 1])
  doors = listed(doors_passed(home, stretch).map(door => home.door_name(door)))
  if is_tilted(stretch[1]) {
    verb = tilting(first.attitude.stance(), last.attitude.stance())
    return if doors.is_empty() {
      "{verb} in {place_of(home, last)}."
    } else {
      "{verb} as it goes through {doors}."
    }
  }

  held = (try last.attitude.stance()).phrase
  turn = turn_in(stretch)
  ending = turn.map(it => ", turning it {it}.") else "."
  if not doors.is_empty() { return "Carry it {held} through {doors}{ending}" }
  distance = F64(last.x - first.x).hypot(F64(last.y - first.y))
  if distance >= F64(least_distance) { return "Slide it {distance.to_fixed(0)} cm, {held}{ending}" }
  "Turn it {try turn}, {held}."
}

fn listed(names: [Text]) -> Text {
  last = names.size - 1
  if last < 2 { names.join(" and ") } else { "{names[..last].join(", ")} and {names[last]}" }
}

expect listed(["Gate", "Front door", "Arch"]) == "Gate, Front door and Arch"

table tilting(from: Stance?, to: Stance?) -> Str {
  _                             | none           => "Tilt it"
  some(:flat) or some(:on_back) | some(:on_end)  => "Stand it on end"
  some(:flat)                   | some(:on_back) => "Roll it onto its back"
  some(:on_back)                | some(:flat)    => "Roll it upright"
  some(:on_end)                 | some(:on_back) => "Lower it onto its back"
  some(:on_end)                 | some(:flat)    => "Lower it flat"
  _                             | _              => "Tilt it and bring it back"
}

fn turn_in(stretch: [Pose]) -> Text? {
  var degrees = 0
  for i in 1..stretch.size {
    (before, after) = (stretch[i - 1].attitude, stretch[i].attitude)

    // Within one stance, the roll only changes with a new grip, which doesn't move the sofa.
    if before.roll == after.roll {
      degrees += before.notches_to(after, :turn) * degrees_per_notch
    }
  }

  if degrees.abs() < least_turn { return none }
  "{degrees.abs()}° {if degrees > 0 { "clockwise" } else { "counterclockwise" }}"
}

// Going in and straight back out doesn't count as passing a door.
fn doors_passed(home: Home, stretch: [Pose]) -> List<Size> {
  openings = home.openings()
  var doors = List<Size>()
  for i in 1..stretch.size {
    opening =
      openings.first_where(it => crosses(home, it, stretch[i - 1], stretch[i])) else continue
    if doors.last() == opening.door { _ = doors.pop() } else { doors.push(opening.door) }
  }

  doors
}

fn crosses(home: Home, opening: Opening, from: Pose, to: Pose) -> Bool {
  (rect, (x, y)) = (opening.rect, opening.rect.middle())
  if home.doors[opening.door].side.is_horizontal() {
    rect.left <= to.x <= rect.right and (from.y < y) != (to.y < y)
  } else {
    rect.top <= to.y <= rect.bottom and (from.x < x) != (to.x < x)
  }
}

// The name of the room or doorway that the sofa's middle is in.
pub fn place_of(home: Home, pose: Pose) -> Text {
  if home.room_at(pose.x, pose.y) is some(room) { return home.room_name(room) }

  // A sofa that's hooked round a door frame can have its middle over the wall.
  opening = home.openings().first_where(it => it.rect.has(pose.x, pose.y)) else return "a doorway"
  home.door_name(opening.door)
}
