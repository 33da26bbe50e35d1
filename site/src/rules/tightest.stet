// Finds where a route comes nearest to anything, which may be in the middle of a step.
import ./gaps { Gap, gap_in, least_distance }
import ./route { Route }
import ./vector { Frame, Vector, corners_of }

// It comes `share` of the way from the pose `step` to the next.
pub data Tightest { step: Size, share: F64, gap: Gap }

pub fn Tightest.steps_done(self) -> F64 { F64(@step) + @share }

// Each point of the sofa moves in a straight line during a step, which is the motion that a Route
// is proved clear for.
pub fn frame_during(route: Route, step: Size, share: F64) -> Frame {
  next = min(step + 1, route.poses.size - 1)
  route.shape.frame(route.poses[step]).toward(route.shape.frame(route.poses[next]), share)
}

// Its gap was measured at that very moment, and no pose has a narrower one.
pub spec fn is_narrowest(tightest: Tightest, route: Route, gaps: [Gap]) -> Bool {
  Tightest { step, share, gap } = tightest
  step < gaps.size
    and ((share == 0.0 and identical(gap, gaps[step]))
      or identical(gap, gap_in(route.standing(), route.shape, frame_during(route, step, share))))
    and every other in gaps { gap.millimeters <= other.millimeters }
}

// `gaps` has one for each pose.
pub fn tightest_of(route: Route, gaps: [Gap]) -> Tightest {
  require gaps.size > 0
  claim is_narrowest(result, route, gaps)

  at_pose = narrowest(gaps)
  known = gaps[at_pose]
  if narrower_between_poses(route, gaps, known.millimeters) is some((step, share)) {
    gap = gap_in(route.standing(), route.shape, frame_during(route, step, share))
    if gap.millimeters < known.millimeters { return Tightest { step, share, gap } }
  }

  Tightest { step: at_pose, share: 0.0, gap: known }
}

fn narrowest(gaps: [Gap]) -> Size {
  require gaps.size > 0
  claim result < gaps.size and every gap in gaps { gaps[result].millimeters <= gap.millimeters }

  var found: Size = 0
  for i, gap in gaps {
    if gap.millimeters < gaps[found].millimeters { found = i }
  }

  found
}

fn narrower_between_poses(route: Route, gaps: [Gap], millimeters: Int) -> (Size, F64)? {
  claim if result is some((step, _)) { step < gaps.size }

  standing = route.standing().filter(block => not block.cause.is_underfoot())
  var least = millimeters, found: (Size, F64)? = none
  for step in 0..gaps.size - 1 {
    (before, after) = (corners_at(route, step), corners_at(route, step + 1))
    swept = before + after
    near = standing.filter(block => least_distance(swept, block.cuboid) < F64(least) - 0.5)
    var travel = 0.0
    for i, corner in before { travel = max(travel, after[i].minus(corner).length()) }
    if near.is_empty() or travel < 1.0 { continue }

    // A gap can't close faster than the sofa moves, so this skips to where it could be narrower.
    var share = F64(gaps[step].millimeters - least + 1) / travel
    while share < 1.0 {
      gap = gap_in(near, route.shape, frame_during(route, step, share)).millimeters
      if gap < least {
        least = gap
        found = (step, share)
      }

      share += F64(gap - least + 1) / travel
    }
  }

  found
}

fn corners_at(route: Route, step: Size) -> List<Vector> {
  frame = route.shape.frame(route.poses[step])
  route.shape.parts().flat_map(corners_of).map(corner => frame.place(corner))
}
