// Turns a ragged path into one that people would take, with a few straight legs that keep away from
// the walls. Without this, every route's tightest moment would be some wall that it hugs for no
// reason.
import ../rules/pose { Pose, quarter_turn, steps_between }
import ./effort { Judge }
import ./space { Space }

// A waypoint is kept only if it saves this much effort.
const waypoint_worth = 40.0

// The first and last poses stay as they are.
pub fn polished(path: [Pose], space: Space) -> List<Pose> {
  var judge = Judge(space)
  var waypoints: List<Pose> = path
  straighten(edit waypoints, edit judge)
  for _ in 0..3 {
    waypoints = subdivided(waypoints, edit judge)
    for distance in [16, 8, 4, 2, 1] {
      moves = nudges(distance, space.may_lift())
      for count in [3, 2, 1] { nudge(edit waypoints, edit judge, count, moves) }
    }

    straighten(edit waypoints, edit judge)
  }

  waypoints
}

// Drops every waypoint that isn't worth its detour.
fn straighten(edit waypoints: List<Pose>, edit judge: Judge) {
  loop {
    size_before = waypoints.size
    var i = 1
    while i + 1 < waypoints.size {
      direct = judge.effort([waypoints[i - 1], waypoints[i + 1]])
      if direct < judge.effort(waypoints[i - 1..i + 2]) + waypoint_worth { _ = waypoints.remove(i) }
      i += 1
    }

    if waypoints.size == size_before { return }
  }
}

// Adds a waypoint in the middle of each leg, so that the leg can bend.
fn subdivided(waypoints: [Pose], edit judge: Judge) -> List<Pose> {
  var finer: List<Pose> = [waypoints[0]]
  for i in 1..waypoints.size {
    (from, to) = (waypoints[i - 1], waypoints[i])
    steps = steps_between(from, to) else []
    if steps.size >= 4 {
      middle = steps[steps.size / 2 - 1]
      if judge.effort([from, middle, to]).is_finite() { finer.push(middle) }
    }

    finer.push(to)
  }

  finer
}

data Nudge { east: Int = 0, south: Int = 0, up: Int = 0, turn: Int = 0, tip: Int = 0 }

// Only a sofa that's partly tipped is tipped any more or less, so this can't break an option.
fn Nudge.applied_to(self, pose: Pose) -> Pose {
  moved =
    pose.slid(@east, @south).raised(@up).rotated(:turn, @turn) else panic("turning has no limit")
  if 0 < pose.attitude.tip.abs() < quarter_turn {
    moved.rotated(:tip, @tip) else moved
  } else {
    moved
  }
}

fn nudges(distance: Int, may_lift: Bool) -> List<Nudge> {
  (both_ways, notches) = ([distance, -distance], distance.ceil_div(4))
  on_plan = both_ways.map(east => Nudge { east })
    + both_ways.map(south => Nudge { south })
    + [notches, -notches].map(turn => Nudge { turn })
  if not may_lift { return on_plan }
  on_plan + both_ways.map(up => Nudge { up }) + [notches, -notches].map(tip => Nudge { tip })
}

// Moves each group of `count` waypoints in a row in whichever ways make it easier.
fn nudge(edit waypoints: List<Pose>, edit judge: Judge, count: Int, moves: [Nudge]) {
  for first in 1..waypoints.size - count {
    var least = judge.effort(waypoints[first - 1..first + count + 1])
    for move in moves {
      var trial: List<Pose> = copy waypoints[first - 1..first + count + 1]
      for i in 1..=count { trial[i] = move.applied_to(trial[i]) }
      effort = judge.effort(trial)
      if effort >= least { continue }
      least = effort
      for i in 1..=count { waypoints[first + i - 1] = trial[i] }
    }
  }
}
