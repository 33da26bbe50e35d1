import random
import ../search/plain_model { Air, height_held, stays_in_reach }
import ./blocks { blocks_of }
import ./drawn { drawn_attitude, drawn_house, drawn_sofa }
import ./fixtures { loveseat, two_rooms, with_legs }
import ./home { Area }
import ./levels { whole_surface }
import ./pose { Attitude, Rotation }
import ./sofa { Sofa }
import ./sweep { obstructions }

fn can_reach(home: Home, pose: Pose) -> Bool {
  is_within(arms_reach, whole_surface(home), with_legs(loveseat), pose, pose)
}

test "the sofa's lowest point may be 100 cm up, and no more, however it's held" (seed: u32) {
  var rng = random.new(seed)
  pose = Pose { x: 125, y: 75, z: 100, attitude: drawn_attitude(edit rng) }
  var home = two_rooms(100)
  home.rooms[0] = Area { ..home.rooms[0], x: -250, y: -200, width: 500, depth: 500 }
  expect can_reach(home, pose) and not can_reach(home, pose.raised(1))
}

test "a higher floor counts once any of the sofa is over it, and not while it's only beside it" {
  var home = two_rooms(100)
  home.rooms[1].level = 90
  (x, most) = each((170, 100), (171, 190))
  expect can_reach(home, Pose { x, y: 80, z: most })
  expect not can_reach(home, Pose { x, y: 80, z: most + 1 })
}

test "so does a small platform under any part of it, but not an obstacle" {
  plinth = Area { name: "", x: 140, y: 90, width: 3, depth: 3, height: 50, level: 50 }
  var home = Home { ..two_rooms(100), obstacles: [plinth] }
  expect not can_reach(home, Pose { x: 125, y: 75, z: 101 })
  home.rooms.push(plinth)
  expect can_reach(home, Pose { x: 125, y: 75, z: 150 })
  expect not can_reach(home, Pose { x: 125, y: 75, z: 151 })
}

test "a sofa on level ground touches it all through any step, however small the sofa is" (
  seed: u32,
  rotation: Rotation,
) {
  var rng = random.new(seed)
  crumb = Sofa {
    length: 1,
    depth: 1,
    height: 1,
    height_without_legs: 1,
    arm_height: 1,
    back_thickness: 1,
  }

  shape = with_legs(if rng.chance(0.5) { crumb } else { drawn_sofa(edit rng) })
  from = Pose { x: 249, y: 80, attitude: drawn_attitude(edit rng) }
  to = from.slid(3, -3).rotated(rotation, 2 * rng.below(2) - 1) else from
  expect is_within(0, whole_surface(two_rooms(100)), shape, from, to)
}

test "the plain model agrees on what's in reach, in any house" (seed: u32) {
  set_time_limit(120s)
  var rng = random.new(seed)
  sofa = drawn_sofa(edit rng)
  home = drawn_house(edit rng, sofa)
  (air, shape, floor) = (Air(home, []), with_legs(sofa), whole_surface(home))
  floors = blocks_of(home).filter(it => it.cause.is_underfoot() or it.cause == :wall)
  for tile in floor {
    (x, y) = tile.rect.middle()
    attitude = if rng.chance(0.5) { Attitude {} } else { drawn_attitude(edit rng) }
    pose = Pose { x, y, z: tile.level + 80 + rng.below(60), attitude }
    if not obstructions(floors, shape, pose, pose).is_empty() { continue }

    // The model only feels at points, which are up to 14 cm apart.
    height = height_held(air, sofa, :on, pose, pose, 0.0)
    if height < 99.8 { expect is_within(arms_reach, floor, shape, pose, pose) }
    if height > 134.0 { expect not is_within(arms_reach, floor, shape, pose, pose) }
  }
}

test "a tilted sofa is reached where its underside passes the edge of a higher floor" {
  var home = two_rooms(110, ceiling: 400)
  home.rooms[1].level = 36
  pose = Pose { x: 290, y: 85, z: 128, attitude: Attitude { tip: 9 } }
  expect can_reach(home, pose) and stays_in_reach(home, loveseat, :on, [pose])
  expect not can_reach(home, pose.raised(3))
  expect not stays_in_reach(home, loveseat, :on, [pose.raised(3)])
}
