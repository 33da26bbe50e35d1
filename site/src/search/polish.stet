// Turns a ragged path into one that people would take, with a few straight legs that keep away from
// the walls. Without this, every route's tightest moment would be some wall that it hugs for no
// reason.
import ../rules/pose { Pose, steps_between }
import ./effort { Judge }
import ./space { Space }

// A waypoint is kept only if it saves this much effort.
const waypoint_worth = 40.0

// The first and last poses stay as they are.
pub fn polished(path: [Pose], space: Space) -> List<Pose> {
  var judge = Judge(space)
  var waypoints: List<Pose> = path
  straighten(edit waypoints, edit judge)
  for _ in 0..3 {
    waypoints = subdivided(waypoints, edit judge)
    for distance in [16, 8, 4, 2, 1] {
      for count in [3, 2, 1] { nudge(edit waypoints, edit judge, count, distance) }
    }

    straighten(edit waypoints, edit judge)
  }

  waypoints
}

// Drops every waypoint that isn't worth its detour.
fn straighten(edit waypoints: List<Pose>, edit judge: Judge) {
  loop {
    size_before = waypoints.size
    var i = 1
    while i + 1 < waypoints.size {
      direct = judge.effort([waypoints[i - 1], waypoints[i + 1]])
      if direct < judge.effort(waypoints[i - 1..i + 2]) + waypoint_worth { _ = waypoints.remove(i) }
      i += 1
    }

    if waypoints.size == size_before { return }
  }
}

// Adds a waypoint in the middle of each leg, so that the leg can bend.
fn subdivided(waypoints: [Pose], edit judge: Judge) -> List<Pose> {
  var finer: List<Pose> = [waypoints[0]]
  for i in 1..waypoints.size {
    (from, to) = (waypoints[i - 1], waypoints[i])
    steps = steps_between(from, to) else []
    if steps.size >= 4 {
      middle = steps[steps.size / 2 - 1]
      if judge.effort([from, middle, to]).is_finite() { finer.push(middle) }
    }

    finer.push(to)
  }

  finer
}

// Moves each group of `count` waypoints in a row in whichever ways make it easier.
fn nudge(edit waypoints: List<Pose>, edit judge: Judge, count: Int, distance: Int) {
  notches = distance.ceil_div(4)
  moves = [
    (distance, 0, 0),
    (-distance, 0, 0),
    (0, distance, 0),
    (0, -distance, 0),
    (0, 0, notches),
    (0, 0, -notches),
  ]
  for first in 1..waypoints.size - count {
    var least = judge.effort(waypoints[first - 1..first + count + 1])
    for (east, south, turn) in moves {
      var trial: List<Pose> = copy waypoints[first - 1..first + count + 1]
      for i in 1..=count {
        trial[i] =
          trial[i].slid(east, south).rotated(:turn, turn) else panic("turning has no limit")
      }

      effort = judge.effort(trial)
      if effort >= least { continue }
      least = effort
      for i in 1..=count { waypoints[first + i - 1] = trial[i] }
    }
  }
}
