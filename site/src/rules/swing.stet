// Whether a door can open all the way. One that can't counts as shut, however far it does open.
import ./blocks {
  Block, Cause, floor_and_ceiling, floors, holds_cube, is_blocked, mm_per_cm, pieces_of_obstacle,
  threshold_and_lintel,
}
import ./home { Home }
import ./levels { doorway_level, opening_near }
import ./measured_home {
  Cube, cannot_open, is_fixed_in, is_floor, is_in_quarter_circle, is_in_swing, is_level_with,
  stops_door,
}
import ./rect { Rect }
import ./solid { Cuboid }

// The quarter circle that a door sweeps, and the square that holds it. (x, y) is the square
// centimeter of it that's at the hinges. The door reaches from the level `foot` up to `head`.
data Swing { square: Rect, x: Int, y: Int, radius: Int, foot: Int, head: Int }

spec fn covers(swing: Swing, x: Int, y: Int) -> Bool {
  swing.square.has(x, y)
    and is_in_quarter_circle((x - swing.x).abs(), (y - swing.y).abs(), swing.radius)
}

spec fn sweeps(swing: Swing, cube: Cube) -> Bool {
  covers(swing, cube.x, cube.y) and swing.foot <= cube.z < swing.head
}

spec fn is_nearby(swing: Swing) -> Bool {
  -10_000 <= min(min(swing.square.left, swing.square.top), swing.foot)
    and max(max(swing.square.right, swing.square.bottom), swing.head) <= 10_000
}

// This is none if the doorway has no door, or leads nowhere.
fn swing_of(home: Home, index: Size) -> Swing? {
  claim every x: Int {
    every y: Int {
      is_in_swing(home, home.doors[index], x, y) == (result is some(swing) and covers(swing, x, y))
    }
  }

  claim if result is some(swing) { swing.square.has(swing.x, swing.y) and is_nearby(swing) }
  claim if result is some(swing) {
    swing.foot < swing.head and every z: Int {
      is_level_with(home, home.doors[index], z) == (swing.foot <= z < swing.head)
    }
  }

  door = home.doors[index]
  hinge = try door.hinge
  opening = try home.opening(index)
  (hole, foot) = (opening.rect, doorway_level(home, opening))
  (from, to) = hole.span(door.side)
  (face, outward) = (hole.edge(door.swing()), door.swing().outward())
  square = Rect.on_wall(door.side, (from, to), (face, face + door.width * outward))
  along = if hinge == :near { (from, from + 1) } else { (to - 1, to) }
  corner = Rect.on_wall(door.side, along, (face, face + outward))
  Swing {
    square,
    x: corner.left,
    y: corner.top,
    radius: door.width,
    foot,
    head: foot + door.height,
  }
}

// Only the part of the rectangle that's nearest to the hinges has to be tried.
fn Swing.meets(self, rect: Rect) -> Bool {
  proved require @square.has(@x, @y)
  claim result == any x: Int {
    any y: Int { rect.has(x, y) and covers(self, x, y) }
  }

  (x, y) = (min(max(@x, rect.left), rect.right - 1), min(max(@y, rect.top), rect.bottom - 1))
  (across, down) = ((x - @x).abs(), (y - @y).abs())
  is_inside = across * across + down * down < @radius * @radius
  prove if rect.has(x, y) and @square.has(x, y) and is_inside { covers(self, x, y) }
  rect.has(x, y) and @square.has(x, y) and is_inside
}

pub fn is_shut(home: Home, door: Size) -> Bool { in_way_of_door(home, door) is not none }

// One thing that keeps a door from opening all the way, if anything does.
pub fn in_way_of_door(home: Home, index: Size) -> Cause? {
  claim (result is not none) == cannot_open(home, home.doors[index])
  claim if result is some(part) { stops_door(home, home.doors[index], part) }

  swing = try swing_of(home, index)
  spec door = home.doors[index]
  for i, obstacle in home.obstacles {
    invariant every k in 0..i { not stops_door(home, door, :obstacle(k)) }

    if obstacle.rect().overlaps(swing.square)
        and swing.first_hit(pieces_of_obstacle(home, i)) is some(part) {
      return part
    }
  }

  if swing.meets_a_wall(home) {
    prove every x: Int {
      every y: Int {
        if covers(swing, x, y) and not is_floor(home, x, y) { stops_door(home, door, :wall) }
      }
    } by {
      spec cube = Cube { x, y, z: swing.foot }
      prove is_in_swing(home, door, cube.x, cube.y)
        and is_level_with(home, door, cube.z)
        and is_fixed_in(home, :wall, cube)
    }

    return :wall
  }

  prove not stops_door(home, door, :wall)
  for i, room in home.rooms {
    invariant every k in 0..i {
      not stops_door(home, door, :floor(k)) and not stops_door(home, door, :ceiling(k))
    }

    if room.rect().overlaps(swing.square)
        and swing.first_hit(floor_and_ceiling(home, i)) is some(part) {
      return part
    }
  }

  for i, _ in home.doors {
    invariant every k in 0..i {
      not stops_door(home, door, :threshold(k)) and not stops_door(home, door, :lintel(k))
    }

    if opening_near(home, i, swing.square) is some(opening)
        and swing.first_hit(threshold_and_lintel(home, opening)) is some(part) {
      return part
    }
  }

  prove every part: Cause { not stops_door(home, door, part) }
  none
}

fn Swing.meets_a_wall(self, home: Home) -> Bool {
  proved require @square.has(@x, @y)
  claim result == any x: Int {
    any y: Int { covers(self, x, y) and not is_floor(home, x, y) }
  }

  // Most doors swing within one room, which spares working out every doorway for each of them.
  if home.rooms.any(room => room.rect().joined(@square) == room.rect()) { return false }
  @square.without(floors(home)).any(wall => @meets(wall))
}

fn Swing.first_hit(self, blocks: [Block]) -> Cause? {
  proved require @square.has(@x, @y) and is_nearby(self)
  claim match result {
    some(part) => any cube: Cube { sweeps(self, cube) and is_blocked(blocks, part, cube) }
    none => every part: Cause {
      every cube: Cube { not (sweeps(self, cube) and is_blocked(blocks, part, cube)) }
    }
  }

  blocks.first_where(block => @hits(block.cuboid))?.cause
}

fn Swing.hits(self, cuboid: Cuboid) -> Bool {
  proved require @square.has(@x, @y) and is_nearby(self)
  claim result == any cube: Cube { sweeps(self, cube) and holds_cube(cuboid, cube) }

  Cuboid { low, high } = cuboid
  rect = Rect {
    left: low.x.ceil_div(mm_per_cm),
    top: low.y.ceil_div(mm_per_cm),
    right: high.x.floor_div(mm_per_cm),
    bottom: high.y.floor_div(mm_per_cm),
  }

  (from, to) = (low.z.ceil_div(mm_per_cm), high.z.floor_div(mm_per_cm))
  prove every cube: Cube {
    holds_cube(cuboid, cube) == (rect.has(cube.x, cube.y) and from <= cube.z < to)
  }

  if max(from, @foot) >= min(to, @head) { return false }
  prove every x: Int {
    every y: Int {
      if rect.has(x, y) and covers(self, x, y) {
        any cube: Cube { sweeps(self, cube) and holds_cube(cuboid, cube) }
      }
    }
  } by {
    spec cube = Cube { x, y, z: max(from, @foot) }
    prove sweeps(self, cube) and holds_cube(cuboid, cube)
  }

  @meets(rect)
}
