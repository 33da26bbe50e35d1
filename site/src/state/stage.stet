// Which part of the page is open, and what the two pictures show.
import ../drawing/bricks { Brick }
import ../drawing/upholstery { sofa_bricks }
import ../rules/gaps { Gap, gap_at }
import ../rules/home_and_sofa { Project }
import ../rules/pose { Pose }
import ../rules/route { Route }
import ../rules/vector { Vector }
import ../search/places { starting_poses }
import ./entries
import ./finder
import ./hands
import ./project
import ./replay

pub table Section | label: Str {
  home            | "Home"
  sofa            | "Sofa"
  search          | "Route"
  by_hand         | "By hand"
}

// A spot to draw attention to.
pub data Mark { spot: Vector, label: Text }

// All that's drawn of a route but the sofa itself, which changes with every frame.
pub data Overlay { doors_off: List<Size> = [], trail: List<Pose> = [], mark: Mark? = none }

pub var section = Section.search
pub var is_plan_large = false

pub live sofa: List<Brick> = if @section == :by_hand {
  hands.attempt.map(it => sofa_bricks(it.shape, it.shape.frame(it.last()))) else []
} else if finder.found is some(answer) {
  sofa_bricks(answer.route.shape, answer.frame_at(replay.position))
} else {
  waiting_sofa(project.current)
}

pub live overlay = if @section == :by_hand {
  hands.attempt.map(it => overlay_of(it, gap_at(it.standing(), it.shape, it.last()), ""))
    else Overlay {}
} else if finder.found is some(answer) {
  overlay_of(answer.route, answer.tightest.gap, "Tightest: ")
} else {
  Overlay {}
}

// The proofs stop short of the page's vars, so these are checked after every event in every test.
tested claim if finder.found is some(answer) {
  answer.route.home == project.home and answer.sofa == project.sofa
}

tested claim if hands.attempt is some(route) { route.home == project.home }

tested claim if entries.first_refused is not none {
  finder.status == :unasked and hands.attempt is none and @overlay == Overlay {}
}

fn overlay_of(route: Route, gap: Gap, prefix: Str) -> Overlay {
  mark = Mark { spot: gap.spot, label: "{prefix}{gap.width()}" }
  Overlay { doors_off: route.doors_off, trail: route.poses, mark }
}

pub fn open(chosen: Section) {
  @section = chosen
  @is_plan_large = chosen is :home | :by_hand
}

pub fn swap_pictures() { @is_plan_large = not @is_plan_large }

fn waiting_sofa(current: Project) -> List<Brick> {
  shape = current.sofa.shape(:on) else return []
  pose = starting_poses(current.home, shape).first() else return []
  sofa_bricks(shape, shape.frame(pose))
}
