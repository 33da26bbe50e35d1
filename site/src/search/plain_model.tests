// A second opinion on routes, which shares no geometry with the page. It swings the sofa along true
// arcs, and asks of points all over its edges and faces whether they're in open air.
import ../rules/directions { Direction }
import ../rules/home { Area, Door, Home }
import ../rules/pose { Pose }
import ../rules/sofa { Legs, Sofa }

pub type Spot = (F64, F64, F64)

// Points on the sofa in centimeters from its middle, most closely spaced along its edges. A fine
// skin has one about every centimeter.
fn skin(sofa: Sofa, legs: Legs, is_fine: Bool = false) -> List<Spot> {
  (length, depth) = (F64(sofa.length), F64(sofa.depth))
  height = F64(if legs == :on { sofa.height } else { sofa.height_without_legs })
  (arm, back) = (height - F64(sofa.height - sofa.arm_height), F64(sofa.back_thickness))
  profile = [(0.0, 0.0), (depth, 0.0), (depth, arm), (back, arm), (back, height), (0.0, height)]
  var spots = List<Spot>()
  for i, (y, z) in profile {
    (next_y, next_z) = profile[(i + 1) % 6]
    strips = if is_fine { max(sofa.depth, sofa.height) } else { 8 }
    for across in 0..strips {
      slices = if is_fine { Int(sofa.length) } else if across == 0 { 40 } else { 4 }
      for slice in 0..=slices {
        share = F64(across) / F64(strips)
        spots.push(
          (
            length * (F64(slice) / F64(slices) - 0.5),
            y + (next_y - y) * share - depth / 2.0,
            z + (next_z - z) * share - height / 2.0,
          )
        )
      }
    }
  }

  spots
}

fn mix(from: Int, to: Int, share: F64) -> F64 { F64(from) + F64(to - from) * share }

fn cos_and_sin(from: Int, to: Int, share: F64) -> (F64, F64) {
  radians = (3.0 * mix(from, from + (to - from + 60).floor_mod(120) - 60, share)).to_radians()
  (radians.cos(), radians.sin())
}

fn carried(spots: [Spot], from: Pose, to: Pose, share: F64) -> List<Spot> {
  roll = cos_and_sin(from.attitude.roll, to.attitude.roll, share)
  tip = cos_and_sin(from.attitude.tip, to.attitude.tip, share)
  turn = cos_and_sin(from.attitude.turn, to.attitude.turn, share)
  var lowest = 0.0, turned = List<Spot>()
  for (x, y, z) in spots {
    (side, up) = (y * roll.0 - z * roll.1, y * roll.1 + z * roll.0)
    (ahead, height) = (x * tip.0 - up * tip.1, x * tip.1 + up * tip.0)
    turned.push((ahead * turn.0 - side * turn.1, ahead * turn.1 + side * turn.0, height))
    lowest = min(lowest, height)
  }

  turned.map(
    ((x, y, z)) => (
      x + mix(from.x, to.x, share),
      y + mix(from.y, to.y, share),
      z - lowest + mix(from.z, to.z, share),
    )
  )
}

// The space from a level up to a height above it, between two opposite corners on the plan.
data Patch { from: (Int, Int), to: (Int, Int), level: Int = 0, height: Int }

fn Patch.of(area: Area) -> Patch {
  Patch {
    from: (area.x, area.y),
    to: (area.x + area.width, area.y + area.depth),
    level: area.level,
    height: area.height,
  }
}

// A room is one patch, and stairs have one for each tread.
fn patches_of(room: Area) -> List<Patch> {
  whole = Patch.of(room)
  stairs = room.stairs else return [whole]
  ((left, top), (right, bottom)) = (whole.from, whole.to)
  List.filled_by(stairs.steps, step => {
    [near, far] = [step, step + 1].map(edges => {
      (across, down) = (edges * room.width / stairs.steps, edges * room.depth / stairs.steps)
      is_near = edges == step
      match stairs.up {
        :east => (left + across, if is_near { top } else { bottom })
        :west => (right - across, if is_near { top } else { bottom })
        :south => (if is_near { left } else { right }, top + down)
        :north => (if is_near { left } else { right }, bottom - down)
      }
    }) else panic("a tread has two edges")

    Patch { ..whole, from: near, to: far, level: room.level + (step + 1) * stairs.rise }
  })
}

fn highest_floor(patches: [Patch], spot: Spot) -> Int? {
  var highest: Int? = none
  for patch in patches {
    if patch.is_under(spot) { highest = max(patch.level, highest else patch.level) }
  }

  highest
}

fn is_between(value: F64, a: Int, b: Int) -> Bool { F64(min(a, b)) <= value < F64(max(a, b)) }

fn Patch.is_under(self, spot: Spot) -> Bool {
  is_between(spot.0, @from.0, @to.0) and is_between(spot.1, @from.1, @to.1)
}

// The place that's this far across a doorway, and this far out of its room.
fn at_door(room: Area, door: Door, across: Int, out: Int) -> (Int, Int) {
  match door.side {
    :north => (room.x + door.offset + across, room.y - out)
    :south => (room.x + door.offset + across, room.y + room.depth + out)
    :west => (room.x - out, room.y + door.offset + across)
    :east => (room.x + room.width + out, room.y + door.offset + across)
  }
}

// Whether both sides of a doorway that's been dug this far are in the other room, or on its edge.
fn reaches(room: Area, door: Door, out: Int, other: Area) -> Bool {
  [0, Int(door.width)].all(across => {
    (x, y) = at_door(room, door, across, out)
    other.x <= x <= other.x + other.width and other.y <= y <= other.y + other.depth
  })
}

// Digs a doorway a centimeter at a time, until it breaks into a room.
fn dig(home: Home, door: Door) -> Int? {
  room = home.rooms[door.room]
  if not reaches(room, door, 0, room) { return none }
  for out in 1..=80 {
    if home.rooms.any(it => reaches(room, door, out, it) and not reaches(room, door, out - 1, it)) {
      return out
    }
  }

  none
}

pub type Air { open: List<Patch>, obstacles: List<Patch>, doors: List<Patch> = [] }

// The middle of the square centimeter that's this far across a doorway, and out of its room.
fn spot_at_door(room: Area, door: Door, across: Int, out: Int) -> Spot {
  (from, to) = (at_door(room, door, across, out), at_door(room, door, across + 1, out + 1))
  (mix(from.0, to.0, 0.5), mix(from.1, to.1, 0.5), 0.0)
}

// Feels for the highest floor all through the doorway, and just beyond it on each side.
fn doorway(home: Home, door: Door, wall: Int) -> Patch {
  (room, floors) = (home.rooms[door.room], home.rooms.flat_map(patches_of))
  var level = -9999
  for across in 0..door.width {
    for out in -1..=wall {
      level = max(level, highest_floor(floors, spot_at_door(room, door, across, out)) else level)
    }
  }

  Patch {
    from: at_door(room, door, 0, 0),
    to: at_door(room, door, door.width, wall),
    level,
    height: door.height,
  }
}

fn Air.with_no_doors(home: Home) -> Air {
  doorways = home.doors.filter_map(door => doorway(home, door, try dig(home, door)))
  Air { open: home.rooms.flat_map(patches_of) + doorways, obstacles: home.obstacles.map(Patch.of) }
}

// Feels for air at the foot and the top of the door, over each square centimeter that it sweeps.
pub fn is_shut(home: Home, door: Door) -> Bool {
  wall = dig(home, door) else return false
  if door.hinge is none { return false }
  (air, room) = (Air.with_no_doors(home), home.rooms[door.room])
  foot = F64(doorway(home, door, wall).level)
  for along in 0..door.width {
    for away in 0..door.width {
      if along * along + away * away >= door.width * door.width { break }
      across = if door.hinge == :near { along } else { door.width - along - 1 }
      out = if door.opens_inward { -away - 1 } else { wall + away }
      (x, y, _) = spot_at_door(room, door, across, out)
      if not air.has((x, y, foot + 0.5)) or not air.has((x, y, foot + F64(door.height) - 0.5)) {
        return true
      }
    }
  }

  false
}

pub fn Air.new(home: Home, doors_off: [Size]) -> Air {
  var air = Air.with_no_doors(home)
  for index, door in home.doors {
    room = home.rooms[door.room]
    wall = dig(home, door) else continue
    if door.hinge is none or doors_off.has(index) { continue }
    if is_shut(home, door) {
      air.doors.push(doorway(home, door, wall))
      continue
    }

    (hinge, inner) = if door.hinge == :near { (0, 4) } else { (door.width, door.width - 4) }
    (root, tip) = if door.opens_inward { (0, -door.width) } else { (wall, wall + door.width) }
    air.doors.push(Patch {
      ..doorway(home, door, wall),
      from: at_door(room, door, hinge, root),
      to: at_door(room, door, inner, tip),
    })
  }

  air
}

// How far a spot is above the floor or step straight below it. This is none in a wall.
pub fn Air.height_of(self, spot: Spot) -> F64? { spot.2 - F64(try highest_floor(@open, spot)) }

// Where rooms overlap, the highest floor and the lowest ceiling count.
pub fn Air.has(self, spot: Spot) -> Bool {
  height = @height_of(spot) else return false
  height >= 0.0
    and @open.all(it => not it.is_under(spot) or spot.2 < F64(it.level + it.height))
    and @obstacles.all(it => not it.is_under(spot) or height >= F64(it.height))
    and not @doors.any(
      it => it.is_under(spot) and is_between(spot.2, it.level, it.level + it.height)
    )
}

// The sofa may touch a step, so a spot that's a hair's breadth from the air will do.
fn Air.has_or_touches(self, spot: Spot) -> Bool {
  hair = 0.000001
  @has(spot)
    or [(hair, hair), (hair, -hair), (-hair, hair), (-hair, -hair)].any(
      ((east, south)) => @has((spot.0 + east, spot.1 + south, spot.2 + hair))
    )
}

// Where the sofa's skin is, part of the way through a step.
pub fn skin_during(sofa: Sofa, legs: Legs, from: Pose, to: Pose, share: F64) -> List<Spot> {
  carried(skin(sofa, legs), from, to, share)
}

// How far a spot is from the nearest point of the sofa.
pub fn distance_from(sofa: Sofa, legs: Legs, pose: Pose, spot: Spot) -> F64 {
  // The spot is measured along the three edges that meet at the skin's first corner.
  (before, after) = (skin(sofa, legs), skin_during(sofa, legs, pose, pose, 0.0))
  (x, y, z) = before[0]
  [along, forward, up] = [(-x, y, z), (x, -y, z), (x, y, -z)].map(corner => {
    edge = minus(after[before.find(corner) else panic("the skin has each corner")], after[0])
    dot(minus(spot, after[0]), edge) / dot(edge, edge).sqrt()
  }) else panic("there are three edges")

  (length, depth, height) = (-2.0 * x, -2.0 * y, -2.0 * z)
  from_base =
    outside(forward, depth).hypot(outside(up, height - F64(sofa.height - sofa.arm_height)))
  from_back = outside(forward, F64(sofa.back_thickness)).hypot(outside(up, height))
  outside(along, length).hypot(min(from_base, from_back))
}

fn outside(value: F64, size: F64) -> F64 { value - value.clamp(0.0, size) }
fn minus(a: Spot, b: Spot) -> Spot { (a.0 - b.0, a.1 - b.1, a.2 - b.2) }
fn dot(a: Spot, b: Spot) -> F64 { a.0 * b.0 + a.1 * b.1 + a.2 * b.2 }

pub fn is_in_room(room: Area, sofa: Sofa, legs: Legs, pose: Pose) -> Bool {
  skin_during(sofa, legs, pose, pose, 0.0).all(spot => Patch.of(room).is_under(spot))
}

// The least height of any of the sofa's skin above the floor or step below it. The skin is drawn in
// by a hair, since a sofa that only touches the side of a step isn't over it.
pub fn height_held(air: Air, sofa: Sofa, legs: Legs, from: Pose, to: Pose, share: F64) -> F64 {
  var least = F64.infinity()
  inner = skin(sofa, legs).map(((x, y, z)) => (x * 0.999999, y * 0.999999, z * 0.999999))
  for spot in carried(inner, from, to, share) { least = min(least, air.height_of(spot) else least) }

  least
}

// The nearest part may be at the edge of a higher floor, between two points of the skin. So this
// looks for a point of a fine skin that's within a centimeter of being in reach from there.
fn is_reached_at_an_edge(air: Air, spots: [Spot]) -> Bool {
  spots.any(((x, y, z)) => {
    own = air.height_of((x, y, z)) else F64.infinity()
    [(1.0, 1.0), (1.0, -1.0), (-1.0, 1.0), (-1.0, -1.0)].any(((east, south)) => {
      air.height_of((x + east, y + south, z)) is some(height) and height < min(own, 101.0)
    })
  })
}

pub fn stays_in_reach(home: Home, sofa: Sofa, legs: Legs, poses: [Pose]) -> Bool {
  air = Air(home, [])
  for i, pose in poses {
    for share in [0.5, 1.0] {
      from = poses[max(i - 1, 0)]
      if height_held(air, sofa, legs, from, pose, share) > 100.001
          and not is_reached_at_an_edge(
            air,
            carried(skin(sofa, legs, is_fine: true), from, pose, share),
          ) {
        return false
      }
    }
  }

  true
}

pub fn stays_in_open_air(
  home: Home,
  sofa: Sofa,
  legs: Legs,
  doors_off: [Size],
  poses: [Pose],
) -> Bool {
  (air, spots) = (Air(home, doors_off), skin(sofa, legs))
  for i, pose in poses {
    for share in [0.5, 1.0] {
      if not carried(spots, poses[max(i - 1, 0)], pose, share)
          .all(spot => air.has_or_touches(spot)) {
        return false
      }
    }
  }

  true
}

// Each direction that gives a distance and a heading is shown until the next begins. All that
// while, the sofa's middle is within 25 cm of the line from where it is then to where it ends up.
pub fn are_straight_runs(directions: [Direction], poses: [Pose]) -> Bool {
  for i, direction in directions {
    if not direction.text.contains(" cm to") { continue }
    run = poses[direction.start..(directions.get(i + 1)?.start else (poses.size - 1)) + 1]
    (from, to) = (run[0], run[run.size - 1])
    (east, south) = (F64(to.x - from.x), F64(to.y - from.y))
    for pose in run {
      (x, y) = (F64(pose.x - from.x), F64(pose.y - from.y))
      share = ((x * east + y * south) / (east * east + south * south)).clamp(0.0, 1.0)
      if not ((x - share * east).hypot(y - share * south) < 25.000001) { return false }
    }

    // The first and last steps of a lift may count toward the distance.
    said = direction.text.words().list()[2].to_float() else return false
    slack = if direction.text.starts_with("Slide") { 0.5 } else { 9.0 }
    if (said - east.hypot(south)).abs() > slack { return false }
  }

  true
}
