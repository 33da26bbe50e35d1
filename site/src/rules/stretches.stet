// Cuts a route into the stretches that get a direction each.
import ./home { Home }
import ./lifts { Lift, lifts_in }
import ./passings { Passing, doors_passed, things_carried_over }
import ./pose { Pose, degrees_per_notch }
import ./sofa { Shape }
import ./vector { Vector }

// A shuffle of fewer centimeters, or a turn of fewer degrees, isn't worth a mention.
const least_distance = 25.0
const least_turn = 30

// In a straight run, the sofa's middle strays at most `leeway` centimeters. It's less in a lift,
// whose first and last steps are shown as lifting and setting down, which can move a run's ends.
pub table Handling | leeway: F64 {
  on_floor         | 25.0
  lifted           | 20.0
}

// What the sofa does in a stretch. It keeps one stance while it goes past things, and only has a
// straight run where there's nothing to name.
pub type Doing =
  | lift
  | set_down
  | tilt(List<Passing>)
  | go_past(List<Passing>)
  | run(Handling)
  | turn(degrees: Int)

// It goes from the pose `from` to the pose `to`, and the replay tells of it from `shown_from` on.
pub data Stretch { from: Int, to: Int, shown_from: Int, doing: Doing }

fn Stretch.new(from: Int, to: Int, take doing: Doing) -> Stretch {
  Stretch { from, to, shown_from: from, doing }
}

pub fn stretches_of(home: Home, shape: Shape, poses: [Pose]) -> List<Stretch> {
  var stretches = List<Stretch>(), done = 0
  for lift in lifts_in(home, shape, poses) {
    stretches.append(stretches_between(home, poses, done, lift.from, :on_floor))
    stretches.append(stretches_of_lift(home, shape, poses, lift))
    done = lift.to
  }

  stretches + stretches_between(home, poses, done, poses.size - 1, :on_floor)
}

// Lifting it lasts while it goes straight up, and setting it down while it goes straight down. Each
// gets at least a step, so that the replay shows it.
fn stretches_of_lift(home: Home, shape: Shape, poses: [Pose], lift: Lift) -> List<Stretch> {
  var up = lift.from + 1, down = lift.to - 1
  while up < down and is_straight_above(poses[up + 1], poses[up]) { up += 1 }
  while down > up and is_straight_above(poses[down - 1], poses[down]) { down -= 1 }
  below = things_carried_over(home, shape, poses, lift)
  carrying = stretches_between(home, poses, lift.from, lift.to, :lifted, below: below)
  [Stretch(lift.from, up, :lift)]
    + carrying.map(it => Stretch { ..it, shown_from: min(max(it.from, up), down) })
    + [Stretch(down, lift.to, :set_down)]
}

fn is_straight_above(high: Pose, low: Pose) -> Bool {
  high.z > low.z and high == Pose { ..low, z: high.z }
}

// `below` is what the sofa is carried over meanwhile.
fn stretches_between(
  home: Home,
  poses: [Pose],
  from: Int,
  to: Int,
  handling: Handling,
  below: [Passing] = [],
) -> List<Stretch> {
  var stretches = List<Stretch>(), start = from
  while start < to {
    end = end_of_stance_or_tilt(poses[..to + 1], start)
    passed = doors_passed(home, poses, start, end) + below.filter(it => start < it.at <= end)
    if tilts_at(poses, start) {
      stretches.push(Stretch(start, end, :tilt(passed)))
    } else if not passed.is_empty() {
      stretches.push(Stretch(start, end, :go_past(passed)))
    } else {
      stretches.append(runs_between(poses, start, end, handling))
    }

    start = end
  }

  stretches
}

// The sofa either keeps to one stance, or tilts from one stance until it reaches the next.
fn end_of_stance_or_tilt(poses: [Pose], start: Int) -> Int {
  is_tilt = tilts_at(poses, start)
  for end in start + 1..poses.size - 1 {
    if if is_tilt { not is_tilted(poses[end]) } else { is_tilted(poses[end + 1]) } { return end }
  }

  poses.size - 1
}

fn is_tilted(pose: Pose) -> Bool { pose.attitude.stance() is none }

fn tilts_at(poses: [Pose], start: Int) -> Bool {
  is_tilted(poses[start]) or is_tilted(poses[start + 1])
}

fn runs_between(poses: [Pose], from: Int, to: Int, handling: Handling) -> List<Stretch> {
  var stretches = List<Stretch>(), start = from
  while start < to {
    run = first_run(poses[start..to + 1], handling.leeway)
    end = start + run.size - 1

    // Even a shuffle is given if there's more than one run, or it would pass for part of another.
    is_only_run = start == from and end == to
    if distance_covered(run) >= least_distance or not is_only_run {
      stretches.push(Stretch(start, end, :run(handling)))
    } else if turn_in(run) is some(degrees) {
      stretches.push(Stretch(start, end, :turn(degrees)))
    }

    start = end
  }

  stretches
}

// Cuts the poses short where they stray furthest, until what's left is straight.
fn first_run(poses: [Pose], most_strayed: F64) -> [Pose] {
  var end = poses.size - 1
  loop {
    var bend = end, farthest = most_strayed
    for i in 1..end {
      strayed = distance_from_line(poses[i], poses[0], poses[end])
      if strayed > farthest { (bend, farthest) = (i, strayed) }
    }

    if bend == end { return poses[..end + 1] }
    end = bend
  }
}

// This is on the plan. The line stops at both ends, so going past one and back is a bend too.
fn distance_from_line(pose: Pose, from: Pose, to: Pose) -> F64 {
  line = Vector(F64(to.x - from.x), F64(to.y - from.y), 0.0)
  offset = Vector(F64(pose.x - from.x), F64(pose.y - from.y), 0.0)
  if line.length() == 0.0 { return offset.length() }
  offset.minus(line.times((offset.dot(line) / line.dot(line)).clamp(0.0, 1.0))).length()
}

// This is on the plan, from the first pose to the last.
pub fn distance_covered(poses: [Pose]) -> F64 {
  (first, last) = (poses[0], poses[poses.size - 1])
  F64(last.x - first.x).hypot(F64(last.y - first.y))
}

// How many degrees it turns clockwise, if that's worth a mention.
pub fn turn_in(poses: [Pose]) -> Int? {
  var degrees = 0
  for i in 1..poses.size {
    (before, after) = (poses[i - 1].attitude, poses[i].attitude)

    // Within one stance, the roll only changes with a new grip, which doesn't move the sofa.
    if before.roll == after.roll {
      degrees += before.notches_to(after, :turn) * degrees_per_notch
    }
  }

  if degrees.abs() < least_turn { none } else { degrees }
}
