import random
import ../search/places { starting_poses }
import ../search/plain_model { stays_in_open_air, stays_in_reach }
import ./drawn { drawn_home_or_house, drawn_sofa }
import ./fixtures { loveseat, two_rooms, with_legs }
import ./route { Refusal }
import ./sofa { Legs, Sofa }

// The door is no higher than the low ceiling, so that it stands open.
fn on_the_porch() -> Route {
  var home = two_rooms(92, hinge: :near, ceiling: 175)
  home.doors[0].height = 175
  Route(home, with_legs(loveseat), Pose { x: 125, y: 75 })
}

test "a sofa that's pulled into a corner stops a centimeter from both walls" {
  var route = on_the_porch()
  expect slide_to(edit route, -500, -20) fails Refusal.blocked(:wall)
  expect route.last() == Pose { x: 81, y: 46 }
}

test "any stance can be reached from any other, where there's room" (
  stances: (Stance, Stance, Stance),
) {
  var route =
    Route(two_rooms(92), with_legs(Sofa { ..loveseat, length: 100 }), Pose { x: 125, y: 75 })
  for stance in [stances.0, stances.1, stances.2] {
    while step_toward(route.last(), stance) is some(next) { route.step(next) }
    expect route.last().attitude.stance() == stance
  }
}

test "no amount of shoving gets the sofa into a wall or the ceiling" (
  shoves: [(i8, i8, Rotation, Bool); 5],
) {
  set_time_limit(120s)
  var route = on_the_porch()
  for (east, south, rotation, is_forward) in shoves {
    for move in [Move.slide(east, south), Move.rotate(rotation, if is_forward { 1 } else { -1 })] {
      make(edit route, move, Stride { centimeters: 1, notches: 20 }) catch _ {}
    }
  }

  expect stays_in_open_air(route.home, loveseat, :on, [], route.poses)
}

test "nor does dragging any sofa at the doorways and obstacles of any home" (
  seed: u32,
  legs: Legs,
) {
  set_time_limit(300s)
  var rng = random.new(seed)
  sofa = drawn_sofa(edit rng)
  home = drawn_home_or_house(edit rng, sofa)
  shape = sofa.shape(legs) else panic("the sofa is possible")
  start = rng.choice(starting_poses(home, shape)) else return

  // Otherwise a route that was steered from here couldn't be replayed.
  expect shape.is_inside(home.rooms[home.start], start)

  var route = Route(home, shape, start)
  targets = home.openings().map(it => it.rect) + (home.obstacles + home.rooms).map(it => it.rect())
  for target in rng.sample(targets, min(3, targets.size)) {
    twist = Move.rotate(Rotation.all[rng.below(3)], 2 * rng.below(2) - 1)
    make(edit route, twist, Stride { centimeters: 0, notches: rng.below(31) }) catch _ {}
    make(edit route, Move.lift(1), Stride {
      centimeters: max(0, rng.below(160) - 40),
      notches: 0,
    }) catch _ {}

    slide_to(edit route, target.middle().0, target.middle().1) catch _ {}
    make(edit route, Move.lift(-1), Stride { centimeters: rng.below(200), notches: 0 }) catch _ {}
  }

  expect stays_in_open_air(home, sofa, legs, [], route.poses)
  expect stays_in_reach(home, sofa, legs, route.poses)
}
