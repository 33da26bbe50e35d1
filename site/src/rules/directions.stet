// Puts a route into words.
import ./home { Home }
import ./lifts { Lift, lifts_in }
import ./passings { Passing, doors_passed, things_carried_over }
import ./pose { Pose, Stance, degrees_per_notch }
import ./rect { Side }
import ./sofa { Shape }
import ./vector { Vector }

// A shuffle of fewer centimeters, or a turn of fewer degrees, isn't worth a mention.
const least_distance = 25
const least_turn = 30

// In a straight run, the sofa's middle strays at most this many centimeters. It's less in a lift,
// whose first and last steps are shown as lifting and setting down, which can move a run's ends.
const leeway = 25.0
const lifted_leeway = 20.0

// `start` is the position in the route at which this begins.
pub data Direction { start: Int, text: Text }

pub fn directions_for(home: Home, shape: Shape, poses: [Pose]) -> List<Direction> {
  var directions = List<Direction>(), done = 0
  for lift in lifts_in(home, shape, poses) {
    directions.append(directions_between(home, poses, done, lift.from, none))
    directions.append(directions_while_lifted(home, shape, poses, lift))
    done = lift.to
  }

  directions + directions_between(home, poses, done, poses.size - 1, none)
}

// Lifting it lasts while it goes straight up, and setting it down while it goes straight down. Each
// gets at least a step, so that the replay shows it.
fn directions_while_lifted(home: Home, shape: Shape, poses: [Pose], lift: Lift) -> List<Direction> {
  var up = lift.from + 1, down = lift.to - 1
  while up < down and is_straight_above(poses[up + 1], poses[up]) { up += 1 }
  while down > up and is_straight_above(poses[down - 1], poses[down]) { down -= 1 }
  carrying = directions_between(
    home,
    poses,
    lift.from,
    lift.to,
    things_carried_over(home, shape, poses, lift),
  )
  [Direction { start: lift.from, text: "Lift it in {place_of(home, poses[lift.from])}." }]
    + carrying.map(it => Direction { ..it, start: min(max(it.start, up), down) })
    + [Direction { start: down, text: "Set it down in {place_of(home, poses[lift.to])}." }]
}

fn is_straight_above(high: Pose, low: Pose) -> Bool {
  high.z > low.z and high == Pose { ..low, z: high.z }
}

// `passings` is none while the sofa is on the floor.
fn directions_between(
  home: Home,
  poses: [Pose],
  from: Int,
  to: Int,
  passings: List<Passing>?,
) -> List<Direction> {
  var directions = List<Direction>(), start = from
  while start < to {
    end = stretch_end(poses[..to + 1], start)
    stretch = poses[start..end + 1]
    passed =
      doors_passed(home, poses, start, end) + (passings else []).filter(it => start < it.at <= end)
    if tilts_at(poses, start) or not passed.is_empty() {
      directions.push(Direction { start, text: describe(home, stretch, phrase_for(passed)) })
    } else {
      directions.append(directions_by_run(poses[..end + 1], start, passings is not none))
    }

    start = end
  }

  directions
}

// A stretch either keeps to one stance, or tilts from one stance until it reaches the next.
fn stretch_end(poses: [Pose], start: Int) -> Int {
  is_tilt = tilts_at(poses, start)
  for end in start + 1..poses.size - 1 {
    if if is_tilt { not is_tilted(poses[end]) } else { is_tilted(poses[end + 1]) } { return end }
  }

  poses.size - 1
}

fn is_tilted(pose: Pose) -> Bool { pose.attitude.stance() is none }

fn tilts_at(poses: [Pose], start: Int) -> Bool {
  is_tilted(poses[start]) or is_tilted(poses[start + 1])
}

// `passed` is what the sofa goes through or over. Only a tilt may have nothing.
fn describe(home: Home, stretch: [Pose], passed: Str) -> Text {
  (first, last) = (stretch[0], stretch[stretch.size - 1])
  if not tilts_at(stretch, 0) { return "Carry it {held(last)} {passed}{ending(stretch)}" }
  verb = tilting(first.attitude.stance(), last.attitude.stance())
  if passed.is_empty() {
    "{verb} in {place_of(home, last)}."
  } else {
    "{verb} as it goes {passed}."
  }
}

// With nothing to name, each straight run from the pose `from` gets a distance and a heading.
fn directions_by_run(poses: [Pose], from: Int, is_lifted: Bool) -> List<Direction> {
  (verb, most_strayed) = if is_lifted { ("Carry", lifted_leeway) } else { ("Slide", leeway) }
  var directions = List<Direction>(), start = from
  while start < poses.size - 1 {
    run = first_run(poses[start..], most_strayed)
    (first, last) = (run[0], run[run.size - 1])
    (east, south) = (last.x - first.x, last.y - first.y)
    distance = F64(east).hypot(F64(south))

    // Even a shuffle is given if there's more than one run, or it would pass for part of another.
    if distance >= F64(least_distance) or run.size < poses.size - from {
      text = "{verb} it {distance.to_fixed(0)} cm {heading(east, south)}, {held(last)}{ending(run)}"
      directions.push(Direction { start, text })
    } else if turn_in(run) is some(turn) {
      directions.push(Direction { start, text: "Turn it {turn}, {held(last)}." })
    }

    start += run.size - 1
  }

  directions
}

// Cuts the poses short where they stray furthest, until what's left is straight.
fn first_run(poses: [Pose], most_strayed: F64) -> [Pose] {
  var end = poses.size - 1
  loop {
    var bend = end, farthest = most_strayed
    for i in 1..end {
      strayed = distance_from_line(poses[i], poses[0], poses[end])
      if strayed > farthest { (bend, farthest) = (i, strayed) }
    }

    if bend == end { return poses[..end + 1] }
    end = bend
  }
}

// This is on the plan. The line stops at both ends, so going past one and back is a bend too.
fn distance_from_line(pose: Pose, from: Pose, to: Pose) -> F64 {
  line = Vector(F64(to.x - from.x), F64(to.y - from.y), 0.0)
  offset = Vector(F64(pose.x - from.x), F64(pose.y - from.y), 0.0)
  if line.length() == 0.0 { return offset.length() }
  offset.minus(line.times((offset.dot(line) / line.dot(line)).clamp(0.0, 1.0))).length()
}

fn held(pose: Pose) -> Str { pose.attitude.stance()?.phrase else panic("it isn't tilted") }

fn ending(stretch: [Pose]) -> Text { turn_in(stretch).map(it => ", turning it {it}.") else "." }

// The nearest of eight ways on the plan. "Up" and "down" are kept for stairs.
fn heading(east: Int, south: Int) -> Text {
  across: Side = if east > 0 { :east } else { :west }
  down: Side = if south > 0 { :south } else { :north }
  if 12 * south.abs() < 5 * east.abs() { return "to the {across.word()}" }
  if 12 * east.abs() < 5 * south.abs() { return "toward the {down.word()}" }
  "toward the {down.word()} {across.word()}"
}

expect [(44, 3), (-44, 0), (3, 44), (0, -44), (30, -40)].map(
  ((east, south)) => heading(east, south)
) == ["to the right", "to the left", "toward the bottom", "toward the top", "toward the top right"]

// As in "through Gate and Front door and up Stairs".
fn phrase_for(passings: [Passing]) -> Text {
  var groups = List<(Text, List<Text>)>()
  for Passing { way, name, .. } in passings.sorted_by(it => it.at) {
    if groups.last()?.0 != way { groups.push((way, [])) }
    groups[groups.size - 1].1.push(name)
  }

  listed(groups.map(((way, names)) => "{way} {listed(names)}"))
}

fn listed(names: [Text]) -> Text {
  last = names.size - 1
  if last < 2 { names.join(" and ") } else { "{names[..last].join(", ")} and {names[last]}" }
}

expect listed(["Gate", "Front door", "Arch"]) == "Gate, Front door and Arch"

table tilting(from: Stance?, to: Stance?) -> Str {
  none                                  | none           => "Keep it tilted"
  _                                     | none           => "Tilt it"
  none or some(:flat) or some(:on_back) | some(:on_end)  => "Stand it on end"
  none                                  | some(:on_back) => "Bring it onto its back"
  none                                  | some(:flat)    => "Bring it flat"
  some(:flat)                           | some(:on_back) => "Roll it onto its back"
  some(:on_back)                        | some(:flat)    => "Roll it upright"
  some(:on_end)                         | some(:on_back) => "Lower it onto its back"
  some(:on_end)                         | some(:flat)    => "Lower it flat"
  _                                     | _              => "Tilt it and bring it back"
}

fn turn_in(stretch: [Pose]) -> Text? {
  var degrees = 0
  for i in 1..stretch.size {
    (before, after) = (stretch[i - 1].attitude, stretch[i].attitude)

    // Within one stance, the roll only changes with a new grip, which doesn't move the sofa.
    if before.roll == after.roll {
      degrees += before.notches_to(after, :turn) * degrees_per_notch
    }
  }

  if degrees.abs() < least_turn { return none }
  "{degrees.abs()}° {if degrees > 0 { "clockwise" } else { "counterclockwise" }}"
}

// The name of the room or doorway that the sofa's middle is in.
pub fn place_of(home: Home, pose: Pose) -> Text {
  if home.room_at(pose.x, pose.y) is some(room) { return home.room_name(room) }

  // A sofa that's hooked round a door frame can have its middle over the wall.
  opening = home.openings().first_where(it => it.rect.has(pose.x, pose.y)) else return "a doorway"
  home.door_name(opening.door)
}
