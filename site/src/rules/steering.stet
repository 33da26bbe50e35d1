// Moves that are made by hand. Each goes as far as it can, and then fails with what stopped it.
import ./pose { Pose, Rotation, Stance, longest_step }
import ./route { Refusal, Route }

pub type Move = slide(east: Int, south: Int) | lift(way: Int) | rotate(rotation: Rotation, way: Int)

// A slide or a lift goes this many centimeters, and a rotation this many notches.
pub data Stride { centimeters: Int, notches: Int }

pub fn make(edit route: Route, move: Move, stride: Stride) {
  match move {
    :slide(east, south) => {
      target = route.last().slid(east * stride.centimeters, south * stride.centimeters)
      slide_to(edit route, target.x, target.y)
    }
    :lift(way) => lift(edit route, way * stride.centimeters)
    :rotate(rotation, way) => {
      for _ in 0..stride.notches { route.step(route.last().rotated(rotation, way) else return) }
    }
  }
}

fn lift(edit route: Route, by: Int) {
  target = route.last().z + by
  while route.last().z != target {
    left = target - route.last().z
    route.step(route.last().raised(left.clamp(-longest_step, longest_step))) catch _ {
      route.step(route.last().raised(left.clamp(-1, 1))) catch refusal {
        fail if is_a_floor(refusal, route) { Refusal.on_the_floor } else { refusal }
      }
    }
  }
}

fn is_a_floor(refusal: Refusal, route: Route) -> Bool {
  refusal is :blocked(:threshold(_))
    or (refusal is :blocked(:floor(room)) and route.home.rooms[room].stairs is none)
}

pub fn slide_to(edit route: Route, x: Int, y: Int) {
  while (route.last().x, route.last().y) != (x, y) {
    (east, south) = (x - route.last().x, y - route.last().y)
    distance = max(longest_step, max(east.abs(), south.abs()))
    stride = route.last().slid(east * longest_step / distance, south * longest_step / distance)
    route.step(stride) catch _ { inch(edit route, east.clamp(-1, 1), south.clamp(-1, 1)) }
  }
}

// Goes one centimeter along either axis, so that a sofa that's pulled against a wall slides along
// it.
fn inch(edit route: Route, east: Int, south: Int) {
  if east == 0 or south == 0 { return route.step(route.last().slid(east, south)) }
  route.step(route.last().slid(east, 0)) catch _ { route.step(route.last().slid(0, south)) }
}

// The next step on the way to a stance, or none if the sofa is in it.
pub fn step_toward(pose: Pose, stance: Stance) -> Pose? {
  (now, wanted) = (pose.attitude, stance.attitude())
  if now.stance() == stance { return none }
  if stance == :on_end {
    return pose.rotated(:tip, if now.tip < 0 { -1 } else { 1 })
  }

  if now.roll != wanted.roll and now.regripped(wanted.roll) is some(attitude) {
    return Pose { ..pose, attitude }
  }

  if now.tip != 0 { return pose.rotated(:tip, -now.tip.clamp(-1, 1)) }
  pose.rotated(:roll, (wanted.roll - now.roll).clamp(-1, 1))
}
