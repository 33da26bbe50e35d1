// What a home's measurements mean, for the claims alone. This calls none of the page's code and
// uses none of its constants, so that a slip there can't change what's claimed.
//
// (x, y) is the square centimeter with that top left corner.
import ./blocks { Cause }
import ./home { Area, Door, Home }
import ./rect { Side }
import ./solid { Cuboid, Point }

pub spec fn is_over(area: Area, x: Int, y: Int) -> Bool {
  area.x <= x < area.x + area.width and area.y <= y < area.y + area.depth
}

// `by` is how far east and south it goes. Its top left corner has to stay within 30 m each way.
pub spec fn stays_on_plan(area: Area, by: (Int, Int)) -> Bool {
  (area.x + by.0).abs() <= 3000 and (area.y + by.1).abs() <= 3000
}

pub spec fn is_moved(was: Area, now: Area, by: (Int, Int)) -> Bool {
  now.x == was.x + by.0
    and now.y == was.y + by.1
    and now.width == was.width
    and now.depth == was.depth
}

// How far along a room's wall a spot is, from the wall's northern or western end.
spec fn along_wall(room: Area, side: Side, x: Int, y: Int) -> Int {
  if side is :north | :south { x - room.x } else { y - room.y }
}

// This is 0 in the wall's first centimeter, and negative on the room's side of it.
spec fn into_wall(room: Area, side: Side, x: Int, y: Int) -> Int {
  match side {
    :north => room.y - 1 - y
    :east => x - (room.x + room.width)
    :south => y - (room.y + room.depth)
    :west => room.x - 1 - x
  }
}

pub spec fn wall_between(room: Area, side: Side, other: Area) -> Int {
  match side {
    :north => room.y - (other.y + other.depth)
    :east => other.x - (room.x + room.width)
    :south => other.y - (room.y + room.depth)
    :west => room.x - (other.x + other.width)
  }
}

// Both rooms run the whole width of the doorway, with a wall of up to 80 cm between them.
pub spec fn could_join(room: Area, door: Door, other: Area) -> Bool {
  (from, to) = (door.offset, door.offset + door.width)
  0 < wall_between(room, door.side, other) <= 80
    and if door.side is :north | :south {
      to <= room.width and other.x <= room.x + from and room.x + to <= other.x + other.width
    } else {
      to <= room.depth and other.y <= room.y + from and room.y + to <= other.y + other.depth
    }
}

// A doorway leads to the nearest room that it could.
pub spec fn leads_to(home: Home, door: Door, beyond: Area) -> Bool {
  room = home.rooms.get(door.room) else return false
  could_join(room, door, beyond) and every other in home.rooms {
    if could_join(room, door, other) {
      wall_between(room, door.side, beyond) <= wall_between(room, door.side, other)
    }
  }
}

pub spec fn is_in_doorway(home: Home, door: Door, x: Int, y: Int) -> Bool {
  opaque
  room = home.rooms.get(door.room) else return false
  door.offset <= along_wall(room, door.side, x, y) < door.offset + door.width
    and any beyond in home.rooms {
      leads_to(home, door, beyond)
        and 0 <= into_wall(room, door.side, x, y) < wall_between(room, door.side, beyond)
    }
}

// Otherwise one doorway would cut away another's frame, or one door would be on the plan twice.
pub spec fn has_doorways_apart(home: Home) -> Bool {
  opaque
  every later, door in home.doors {
    every earlier in 0..later { share_no_floor(home, home.doors[earlier], door) }
  }
}

pub spec fn share_no_floor(home: Home, one: Door, other: Door) -> Bool {
  every x: Int {
    every y: Int {
      not (is_in_doorway(home, one, x, y) and is_in_doorway(home, other, x, y))
    }
  }
}

// An open door takes the 4 cm of its doorway that are next to its hinges, and sticks out from the
// wall by its own width.
spec fn is_in_open_door(home: Home, door: Door, x: Int, y: Int) -> Bool {
  opaque
  room = home.rooms.get(door.room) else return false
  hinge = door.hinge else return false
  edge = if hinge == :near { door.offset } else { door.offset + door.width - 4 }
  depth = into_wall(room, door.side, x, y)
  edge <= along_wall(room, door.side, x, y) < edge + 4 and any beyond in home.rooms {
    leads_to(home, door, beyond)
      and if door.opens_inward {
        -door.width <= depth < 0
      } else {
        0 <= depth - wall_between(room, door.side, beyond) < door.width
      }
  }
}

pub spec fn has_door_hung(home: Home, index: Size) -> Bool {
  home.doors.get(index) is some(door) and door.hinge is not none
}

pub spec fn is_floor(home: Home, x: Int, y: Int) -> Bool {
  (any room in home.rooms { is_over(room, x, y) })
    or any door in home.doors { is_in_doorway(home, door, x, y) }
}

// How far a spot is from the foot of a flight that goes up to this side.
pub spec fn from_foot(room: Area, up: Side, x: Int, y: Int) -> Int {
  into_wall(room, up, x, y) + if up is :north | :south { room.depth } else { room.width }
}

// The step that's this far from the foot of a flight, counting from 1. The lemma `is_on_its_tread`
// shows that this shares out the length equally, with each edge rounded toward the foot.
pub spec fn step_at(distance: Int, length: Int, steps: Int) -> Int {
  opaque

  claim if distance >= 0 and steps >= 0 { result >= 0 }

  if length <= 0 { 0 } else { ((distance + 1) * steps + length - 1) / length }
}

pub proof fn is_on_its_tread(distance: Int, length: Int, steps: Int, step: Int) {
  require length > 0 and 1 <= step <= steps
  require (step - 1) * length / steps <= distance < step * length / steps
  claim step_at(distance, length, steps) == step
}

// A room's level is from -2000 to 2000, and its stairs can add 30 steps of 40.
pub spec fn is_possible_level(level: Int) -> Bool { -2000 <= level <= 2000 + 30 * 40 }

// The level of a room's own floor or tread at a spot.
pub spec fn level_in(room: Area, x: Int, y: Int) -> Int {
  stairs = room.stairs else return room.level
  length = if stairs.up is :north | :south { room.depth } else { room.width }
  room.level + stairs.rise * step_at(from_foot(room, stairs.up, x, y), length, stairs.steps)
}

pub spec fn is_under_a_room(home: Home, x: Int, y: Int, z: Int) -> Bool {
  any room in home.rooms { is_over(room, x, y) and z < level_in(room, x, y) }
}

// In the doorway, or in the first centimeter on either side of it.
pub spec fn touches_doorway(home: Home, door: Door, x: Int, y: Int) -> Bool {
  opaque
  room = home.rooms.get(door.room) else return false
  door.offset <= along_wall(room, door.side, x, y) < door.offset + door.width
    and any beyond in home.rooms {
      leads_to(home, door, beyond)
        and -1 <= into_wall(room, door.side, x, y) <= wall_between(room, door.side, beyond)
    }
}

// A doorway's floor is the highest that it touches.
pub spec fn is_below_doorway(home: Home, door: Door, z: Int) -> Bool {
  opaque
  any x: Int {
    any y: Int {
      touches_doorway(home, door, x, y) and is_under_a_room(home, x, y, z)
    }
  }
}

// The cubic centimeter is under a floor or a step. So where two overlap, the higher one counts.
pub spec fn is_underground(home: Home, x: Int, y: Int, z: Int) -> Bool {
  is_under_a_room(home, x, y, z) or any door in home.doors {
    is_in_doorway(home, door, x, y) and is_below_doorway(home, door, z)
  }
}

// No room or doorway is a bottomless pit, or out beyond the walls.
pub proof fn every_floor_has_ground_under_it(home: Home, x: Int, y: Int) {
  require is_floor(home, x, y)
  claim is_underground(home, x, y, -2001) and x.abs() < 6000 and y.abs() < 6000

  prove every door in home.doors {
    if is_in_doorway(home, door, x, y) {
      is_below_doorway(home, door, -2001) and x.abs() < 6000 and y.abs() < 6000
    }
  } by {
    room = home.rooms[door.room]
    spec near_x = if door.side == :east {
      room.x + room.width - 1
    } else if door.side == :west {
      room.x
    } else {
      x
    }

    spec near_y = if door.side == :south {
      room.y + room.depth - 1
    } else if door.side == :north {
      room.y
    } else {
      y
    }

    prove is_over(room, near_x, near_y) and touches_doorway(home, door, near_x, near_y)
  }
}

// Within 100 m of the plan's middle. No room reaches beyond 50 m.
pub type Nearby = Int where -10_000 <= it < 10_000

// The cubic centimeter over (x, y) whose bottom is at level z.
pub data Cube { x: Nearby, y: Nearby, z: Nearby }

pub spec fn in_millimeters(cube: Cube) -> Cuboid {
  low = Point { x: 10 * cube.x, y: 10 * cube.y, z: 10 * cube.z }
  Cuboid { low, high: Point { x: low.x + 10, y: low.y + 10, z: low.z + 10 } }
}

// Everything but a door is where it is, whatever else the home has.
pub spec fn is_fixed_in(home: Home, part: Cause, cube: Cube) -> Bool {
  Cube { x, y, z } = cube
  match part {
    :wall => not is_floor(home, x, y)
    :floor(index) =>
      home.rooms.get(index) is some(room) and is_over(room, x, y) and z < level_in(room, x, y)
    :ceiling(index) => home.rooms.get(index) is some(room)
      and is_over(room, x, y)
      and z >= level_in(room, x, y) + room.height
    :threshold(index) => home.doors.get(index) is some(door)
      and is_in_doorway(home, door, x, y)
      and is_below_doorway(home, door, z)
    :lintel(index) => home.doors.get(index) is some(door)
      and is_in_doorway(home, door, x, y)
      and not is_below_doorway(home, door, z - door.height)
    :obstacle(index) => home.obstacles.get(index) is some(obstacle)
      and is_over(obstacle, x, y)
      and not is_underground(home, x, y, z)
      and is_underground(home, x, y, z - obstacle.height)
    :leaf(_) => false
  }
}

// Some of the square is inside the quarter circle that a door sweeps, and not just on its edge.
// `across` and `out` lead from the hinges' corner to the square's nearest corner.
pub spec fn is_in_swing(home: Home, door: Door, x: Int, y: Int) -> Bool {
  opaque
  room = home.rooms.get(door.room) else return false
  hinge = door.hinge else return false
  along = along_wall(room, door.side, x, y) - door.offset
  across = if hinge == :near { along } else { door.width - 1 - along }
  depth = into_wall(room, door.side, x, y)
  any beyond in home.rooms {
    out = if door.opens_inward { -1 - depth } else { depth - wall_between(room, door.side, beyond) }
    leads_to(home, door, beyond) and is_in_quarter_circle(across, out, door.width)
  }
}

pub spec fn is_in_quarter_circle(across: Int, out: Int, radius: Int) -> Bool {
  opaque

  claim if result and radius > 0 { 0 <= across < radius and 0 <= out < radius }

  across >= 0 and out >= 0 and across * across + out * out < radius * radius
}

// Between a doorway's floor and its top.
pub spec fn is_level_with(home: Home, door: Door, z: Int) -> Bool {
  not is_below_doorway(home, door, z) and is_below_doorway(home, door, z - door.height)
}

// The part reaches into the door's swing.
pub spec fn stops_door(home: Home, door: Door, part: Cause) -> Bool {
  opaque
  any cube: Cube {
    is_in_swing(home, door, cube.x, cube.y)
      and is_level_with(home, door, cube.z)
      and is_fixed_in(home, part, cube)
  }
}

pub spec fn cannot_open(home: Home, door: Door) -> Bool {
  opaque
  any part: Cause { stops_door(home, door, part) }
}

// A door that can't open counts as shut, and fills its doorway.
pub spec fn is_in_door(home: Home, door: Door, x: Int, y: Int) -> Bool {
  if cannot_open(home, door) {
    is_in_doorway(home, door, x, y)
  } else {
    is_in_open_door(home, door, x, y)
  }
}

pub spec fn fills(home: Home, part: Cause, cube: Cube) -> Bool {
  :leaf(index) = part else return is_fixed_in(home, part, cube)
  door = home.doors.get(index) else return false
  is_in_door(home, door, cube.x, cube.y) and is_level_with(home, door, cube.z)
}

// The prover is told these two facts, so that other proofs have no squares to multiply out.
pub proof fn either_way_round(a: Int, b: Int, radius: Int) {
  about is_in_quarter_circle(a, b, radius)
  claim is_in_quarter_circle(a, b, radius) == is_in_quarter_circle(b, a, radius)
}

pub proof fn nearer_is_inside_too(a: Int, b: Int, far_a: Int, far_b: Int, radius: Int) {
  about is_in_quarter_circle(a, b, radius), is_in_quarter_circle(far_a, far_b, radius)
  claim if 0 <= a <= far_a and 0 <= b <= far_b and is_in_quarter_circle(far_a, far_b, radius) {
    is_in_quarter_circle(a, b, radius)
  }
}
