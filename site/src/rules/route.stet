// The page can only replay a Route, and only this file can make one. So these claims cover the
// search and steering by hand alike.
import ./blocks { Block, Cause, blocks_of, has_only_real_doors, holds_cube, is_blocked, make_up }
import ./home { Area, Home }
import ./levels { Tile, is_surface_of, whole_surface }
import ./measured_home {
  Cube, cannot_open, fills, in_millimeters, is_below_doorway, is_in_doorway, is_level_with,
}
import ./pose { Pose, is_one_step }
import ./reach { arms_reach, is_at_rest, is_set_down, is_within, stays_within }
import ./sofa { Shape, has_corners_in }
import ./solid { Cuboid, is_apart, is_apart_from_any_part, is_beside }
import ./sweep { misses, obstructions }

// The claims have these two in place of `Block.is_removed` and `is_one_step`, so that a slip in
// those can't change what's claimed.
spec fn is_listed(part: Cause, doors_off: [Size]) -> Bool {
  any door in doors_off { part == :leaf(door) }
}

// Up to 3 cm each way, with one notch of one rotation. Or else, on end, with a roll and a turn that
// cancel out.
spec fn is_short(from: Pose, to: Pose) -> Bool {
  (before, after) = (from.attitude, to.attitude)
  turn = (after.turn - before.turn).floor_mod(120)
  (tip, roll) = (after.tip - before.tip, after.roll - before.roll)
  cancel_out = (before.tip == 30 and (turn + roll).floor_mod(120) == 0)
    or (before.tip == -30 and (turn - roll).floor_mod(120) == 0)
  (to.x - from.x).abs() <= 3
    and (to.y - from.y).abs() <= 3
    and (to.z - from.z).abs() <= 3
    and (min(turn, 120 - turn) + tip.abs() + roll.abs() <= 1 or (tip == 0 and cancel_out))
}

spec fn is_clear(blocks: [Block], doors_off: [Size], shape: Shape, from: Pose, to: Pose) -> Bool {
  opaque
  every block in blocks {
    is_listed(block.cause, doors_off) or misses(shape, from, to, block)
  }
}

// A door is only blamed if taking doors off would be enough.
fn blocker(blocks: [Block], doors_off: [Size], shape: Shape, from: Pose, to: Pose) -> Cause? {
  claim if result is none { is_clear(blocks, doors_off, shape, from, to) }
  claim if result is some(cause) {
    any block in blocks { block.cause == cause }
  }

  touched = obstructions(blocks, shape, from, to).filter(block => not block.is_removed(doors_off))
  first = try touched.first()
  (touched.first_where(block => block.cause is not :leaf(_)) else first).cause
}

pub type Route {
  pub readonly home: Home,
  pub readonly shape: Shape,
  pub readonly poses: List<Pose>,
  pub readonly doors_off: List<Size>,
  blocks: List<Block>,
  pub readonly floor: List<Tile>,
}
  claim is_surface_of(@floor, @home)
  claim @blocks == blocks_of(@home)
    and make_up(@blocks, @home)
    and has_only_real_doors(@blocks, @home)
  // The sofa runs into nothing but the doors that are listed, where it starts or during any step.
  claim @poses.size > 0 and is_clear(@blocks, @doors_off, @shape, @poses[0], @poses[0])
  claim every i in 1..@poses.size {
    is_clear(@blocks, @doors_off, @shape, @poses[i - 1], @poses[i])
  }
  // Some part of it is always within 100 cm of the floor or step below.
  claim every i, pose in @poses {
    stays_within(100, @home, @shape, @poses[max(i - 1, 0)], pose)
  }
  // It never jumps or flips.
  claim every i in 1..@poses.size { is_short(@poses[i - 1], @poses[i]) }
  // No door is listed twice.
  claim every later in 0..@doors_off.size {
    every earlier in 0..later { @doors_off[earlier] != @doors_off[later] }
  }

// The same rule with no blocks in it. During any step, each piece of the sofa keeps out of every
// cubic centimeter that the measurements say is solid, unless that's in a door on the list. It
// may touch one that's in a floor or a step.
pub proof fn keeps_out_of_what_was_measured(
  route: Route,
  step: Size,
  piece: Cuboid,
  part: Cause,
  cube: Cube,
) {
  require step < route.poses.size and route.shape.pieces().has(piece)
  require fills(route.home, part, cube) and not is_listed(part, route.doors_off)

  spec from = route.poses[max(step - 1, 0)]
  spec corners = route.shape.corners(piece, from) + route.shape.corners(piece, route.poses[step])
  spec only_touches = part is :floor(_) | :threshold(_)
    and is_beside(route.shape.envelope(from, route.poses[step]), in_millimeters(cube))
  claim is_apart(corners, in_millimeters(cube)) or only_touches

  prove is_blocked(route.blocks, part, cube)
  prove every block in route.blocks {
    if block.cause == part and holds_cube(block.cuboid, cube) {
      is_apart(corners, in_millimeters(cube)) or only_touches
    }
  } by {
    if is_apart(corners, block.cuboid) {
      is_apart_from_any_part(corners, block.cuboid, in_millimeters(cube))
    }
  }
}

// If any of the sofa gets into the doorway of a door that can't open, at any height above its
// floor, then that door is on the list, exactly once.
pub proof fn lists_each_shut_door_that_it_passes(
  route: Route,
  step: Size,
  piece: Cuboid,
  door: Size,
  cube: Cube,
) {
  require step < route.poses.size and route.shape.pieces().has(piece)
  require door < route.home.doors.size and cannot_open(route.home, route.home.doors[door])
  require is_in_doorway(route.home, route.home.doors[door], cube.x, cube.y)
  require not is_below_doorway(route.home, route.home.doors[door], cube.z)

  spec from = route.poses[max(step - 1, 0)]
  spec corners = route.shape.corners(piece, from) + route.shape.corners(piece, route.poses[step])
  claim is_apart(corners, in_millimeters(cube)) or route.doors_off.count(it => it == door) == 1

  if not is_level_with(route.home, route.home.doors[door], cube.z) {
    keeps_out_of_what_was_measured(route, step, piece, :lintel(door), cube)
  } else if not route.doors_off.has(door) {
    keeps_out_of_what_was_measured(route, step, piece, :leaf(door), cube)
  }
}

// `on_the_floor` is for a sofa that's being lowered, and has come down.
pub type Refusal = too_far | out_of_reach | on_the_floor | blocked(Cause)

// A route that hasn't moved yet, with every door on.
pub fn Route.new(home: Home, shape: Shape, start: Pose) -> Route {
  claim if succeeds {
    result.home == home
      and result.shape == shape
      and result.poses == [start]
      and result.doors_off.is_empty()
  }

  blocks = blocks_of(home)
  if blocker(blocks, [], shape, start, start) is some(cause) { fail Refusal.blocked(cause) }
  floor = whole_surface(home)
  if not is_within(arms_reach, floor, shape, start, start) { fail Refusal.out_of_reach }
  Route { home, shape, poses: [start], doors_off: [], blocks, floor }
}

pub fn Route.last(self) -> Pose { @poses[@poses.size - 1] }

pub fn Route.step(edit self, to: Pose) {
  claim if fails { identical(self, old self) } else { @poses == old @poses + [to] }
  claim @doors_off == old @doors_off

  if not is_one_step(@last(), to) { fail Refusal.too_far }
  if blocker(@blocks, @doors_off, @shape, @last(), to) is some(cause) {
    fail Refusal.blocked(cause)
  }

  if not is_within(arms_reach, @floor, @shape, @last(), to) { fail Refusal.out_of_reach }
  @poses.push(to)
}

pub fn Route.take_off(edit self, door: Size) {
  claim every other: Size {
    @doors_off.has(other) == (other == door or (old @doors_off).has(other))
  }

  claim @poses == old @poses

  if not @doors_off.has(door) { @doors_off.push(door) }
}

// Follows the poses, and takes off just the doors that turn out to be in the way.
pub fn Route.along(home: Home, shape: Shape, poses: [Pose]) -> Route? {
  claim if result is some(found) {
    found.home == home and found.shape == shape and found.poses == poses
  }

  claim if result is some(found) {
    every door in found.doors_off {
      any block in found.blocks { block.cause == :leaf(door) }
    }
  }

  var route = Route(home, shape, try poses.first()) catch _ { return none }
  while route.poses.size < poses.size {
    route.step(poses[route.poses.size]) catch refusal {
      :blocked(:leaf(door)) = refusal else return none
      route.take_off(door)
    }
  }

  route
}

// The blocks that are still there once the doors are off.
pub fn Route.standing(self) -> List<Block> {
  claim every part: Cause {
    every cube: Cube {
      is_blocked(result, part, cube)
        == (fills(@home, part, cube) and not is_listed(part, @doors_off))
    }
  }

  @blocks.filter(block => not block.is_removed(@doors_off))
}

// Whether the sofa ever leaves the floor, or changes level.
pub fn Route.is_lifted(self) -> Bool {
  claim result or every i, pose in @poses {
    pose.z == @poses[0].z and stays_within(0, @home, @shape, @poses[max(i - 1, 0)], pose)
  }

  for i, pose in @poses {
    if pose.z != @poses[0].z or not is_within(0, @floor, @shape, @poses[max(i - 1, 0)], pose) {
      return true
    }
  }

  false
}

fn Route.rests_in(self, room: Area, pose: Pose) -> Bool {
  room.stairs is none and is_set_down(@home, pose) and @shape.is_inside(room, pose)
}

pub fn Route.begins_flat_in_first_room(self) -> Bool {
  @rests_in(@home.rooms[@home.start], @poses[0])
}

// The sofa has arrived when it's flat on the floor, and wholly inside the room that it's meant for.
pub fn Route.has_arrived(self) -> Bool {
  spec end = @poses[@poses.size - 1]
  claim if result {
    is_at_rest(@home, end) and has_corners_in(@home.rooms[@home.goal], @shape, end)
  }

  @rests_in(@home.rooms[@home.goal], @last())
}
