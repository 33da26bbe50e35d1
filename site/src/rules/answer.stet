// All that the page says about a route that arrives.
import ./directions { Direction, directions_for }
import ./gaps { Gap, gap_at }
import ./home { Home }
import ./pose { Pose }
import ./route { Route }
import ./sofa { Legs, Sofa, has_corners_in }
import ./vector { Frame }

// `gaps` has one for each pose of the route, and `tightest` is a position in both.
pub type Answer {
  pub readonly route: Route,
  pub readonly legs: Legs,
  pub readonly gaps: List<Gap>,
  pub readonly tightest: Size,
  pub readonly directions: List<Direction>,
}
  // All of the sofa begins in the first room, and all of it ends in the last, lying flat.
  claim has_corners_in(@route.home.rooms[@route.home.start], @route.shape, @route.poses[0])
  claim has_corners_in(@route.home.rooms[@route.home.goal], @route.shape, @route.last())
  claim @route.last().attitude.tip == 0 and @route.last().attitude.roll == 0
  claim @gaps.size == @route.poses.size and @tightest < @gaps.size
  claim every gap in @gaps { @gaps[@tightest].millimeters <= gap.millimeters }

// This is none unless the poses pass as a route, from the first room to the last.
pub fn Answer.check(home: Home, sofa: Sofa, legs: Legs, poses: [Pose]) -> Answer? {
  claim if result is some(answer) {
    answer.route.home == home
      and sofa.shape(answer.legs) == answer.route.shape
      and answer.route.has_arrived()
  }

  route = try Route.along(home, try sofa.shape(legs), poses)
  if not route.shape.is_inside(home.rooms[home.start], poses[0]) { return none }
  if not route.has_arrived() { return none }
  standing = route.standing()
  gaps = route.poses.map(pose => gap_at(standing, route.shape, pose))
  Answer { route, legs, tightest: narrowest(gaps), gaps, directions: directions_for(home, poses) }
}

fn narrowest(gaps: [Gap]) -> Size {
  require gaps.size > 0
  claim result < gaps.size and every gap in gaps { gaps[result].millimeters <= gap.millimeters }

  var found: Size = 0
  for i, gap in gaps {
    if gap.millimeters < gaps[found].millimeters { found = i }
  }

  found
}

pub fn Answer.last_step(self) -> Int { @route.poses.size - 1 }

// Where the sofa is after this many steps, which needn't be whole. Each of its points moves in a
// straight line during a step, which is the motion that a Route is proved clear for.
pub fn Answer.frame_at(self, steps: F64) -> Frame {
  before = steps.floor().to_int_clamped(low: 0, high: @last_step())
  after = min(before + 1, @last_step())
  (shape, share) = (@route.shape, (steps - F64(before)).clamp(0.0, 1.0))
  shape.frame(@route.poses[before]).toward(shape.frame(@route.poses[after]), share)
}
