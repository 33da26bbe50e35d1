// A route that's being steered by hand. Like a verdict, it only counts for the measurements that it
// was made with, and the page can only get it by giving those and the fields' text.
import ../editing/typing { Typing, says_the_same }
import ../rules/home_and_sofa { Project }
import ../rules/measured_home { has_doorways_apart }
import ../rules/reach { is_at_rest }
import ../rules/route { Refusal, Route }
import ../rules/sofa { Legs, has_corners_in, stands_for }
import ../search/places { starting_poses }

// `stopped_by` is what stopped the latest move.
pub type Attempt {
  pub readonly about: Project,
  legs: Legs,
  so_far: Route,
  pub readonly stopped_by: Refusal? = none,
}
  claim @so_far.home == @about.home and stands_for(@so_far.shape, @about.sofa, @legs)
  claim has_doorways_apart(@about.home)
  // It begins as an answer has to: flat on the floor, and all in the first room.
  claim is_at_rest(@about.home, @so_far.poses[0])
  claim has_corners_in(@about.home.rooms[@about.home.start], @so_far.shape, @so_far.poses[0])

// `facing` picks one of the starting poses. This is none if the sofa has nowhere to start, or two
// doorways overlap.
pub fn Attempt.begin(about: Project, legs: Legs, facing: Size) -> Attempt? {
  if about.home.overlapping_doors() is not none { return none }
  shape = try about.sofa.shape(legs)
  starts = starting_poses(about.home, shape)
  if starts.is_empty() { return none }
  so_far = Route(about.home, shape, starts[facing % starts.size]) catch _ { return none }
  if not so_far.begins_flat_in_first_room() { panic("a starting pose is flat in the first room") }
  Attempt { about, legs, so_far }
}

pub fn Attempt.change(edit self, extend: fn(edit Route) fails Refusal) {
  @stopped_by = none
  extend(edit @so_far) catch refusal { @stopped_by = refusal }
}

pub fn Attempt.route(self, current: Project, typing: Typing) -> Route? {
  claim (result is not none) == (@about == current and says_the_same(typing, current))
  claim if result is some(route) {
    route.home == current.home and stands_for(route.shape, current.sofa, @legs)
  }

  if @about == current and typing.agrees_with(current) { @so_far } else { none }
}
