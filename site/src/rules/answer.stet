// All that the page says about a route that arrives.
import ./allowed { Allowed }
import ./directions { Direction, directions_for }
import ./gaps { Gap, gap_at }
import ./home { Home }
import ./measured_home { has_door_hung }
import ./pose { Pose }
import ./reach { is_at_rest, stays_within }
import ./route { Route }
import ./sofa { Legs, Sofa, has_corners_in, stands_for }
import ./tightest { Tightest, frame_during, is_narrowest, tightest_of }
import ./vector { Frame }

// `gaps` has one for each pose of the route.
pub type Answer {
  pub readonly route: Route,
  pub readonly sofa: Sofa,
  pub readonly legs: Legs,
  pub readonly allowed: Allowed,
  pub readonly gaps: List<Gap>,
  pub readonly tightest: Tightest,
  pub readonly directions: List<Direction>,
}
  claim stands_for(@route.shape, @sofa, @legs)
  claim every door in @route.doors_off { has_door_hung(@route.home, door) }
  // All of the sofa begins in the first room, and all of it ends in the last. It rests flat on the
  // floor of both, so whatever tipping or lifting it needs is among the steps that are checked.
  claim has_corners_in(@route.home.rooms[@route.home.start], @route.shape, @route.poses[0])
  claim has_corners_in(@route.home.rooms[@route.home.goal], @route.shape, @route.last())
  claim is_at_rest(@route.home, @route.poses[0]) and is_at_rest(@route.home, @route.last())
  claim @route.home.rooms[@route.home.start].stairs is none
    and @route.home.rooms[@route.home.goal].stairs is none
  // Nothing is done that wasn't allowed, not even part of the way.
  claim @allowed.legs_off or @legs == :on
  claim @allowed.doors_off or @route.doors_off.size == 0
  claim @allowed.on_end or every pose in @route.poses { pose.attitude.tip == 0 }
  claim @allowed.on_back or every pose in @route.poses { pose.attitude.roll == 0 }
  claim @allowed.lift or every i, pose in @route.poses {
    pose.z == @route.poses[0].z
      and stays_within(0, @route.home, @route.shape, @route.poses[max(i - 1, 0)], pose)
  }
  claim @gaps.size == @route.poses.size
  // Each gap was measured at its own pose, from what's left of the home once the doors are off.
  claim every i, pose in @route.poses {
    identical(@gaps[i], gap_at(@route.standing(), @route.shape, pose))
  }
  claim is_narrowest(@tightest, @route, @gaps)
  claim @directions == directions_for(@route.home, @route.shape, @route.poses)

// This is none unless the poses pass as a route that's allowed, from the first room to the last.
pub fn Answer.check(
  home: Home,
  sofa: Sofa,
  allowed: Allowed,
  legs: Legs,
  poses: [Pose],
) -> Answer? {
  claim if result is some(answer) {
    answer.route.home == home
      and answer.route.poses == poses
      and (answer.sofa, answer.legs, answer.allowed) == (sofa, legs, allowed)
      and sofa.shape(answer.legs) == answer.route.shape
      and answer.route.has_arrived()
  }

  route = try Route.along(home, try sofa.shape(legs), poses)
  if not route.begins_flat_in_first_room() { return none }
  if not route.has_arrived() or not allowed.permits(route, legs) { return none }
  standing = route.standing()
  gaps = route.poses.map(pose => gap_at(standing, route.shape, pose))
  directions = directions_for(home, route.shape, poses)
  tightest = tightest_of(route, gaps)
  Answer { route, sofa, legs, allowed, gaps, tightest, directions }
}

pub fn Answer.last_step(self) -> Int { @route.poses.size - 1 }

// Where the sofa is after this many steps, which needn't be whole.
pub fn Answer.frame_at(self, steps: F64) -> Frame {
  step = steps.floor().to_int_clamped(low: 0, high: @last_step())
  frame_during(@route, step, (steps - F64(step)).clamp(0.0, 1.0))
}
