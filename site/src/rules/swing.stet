// Whether a door can open all the way. One that can't counts as shut, however far it does open.
import ./blocks {
  Block, Cause, floor_and_ceiling, floors, mm_per_cm, pieces_of_obstacle, threshold_and_lintel,
}
import ./home { Door, Home }
import ./levels { doorway_level, opening_near }
import ./measured_home {
  Cube, cannot_open, is_fixed_in, is_floor, is_over, is_in_doorway, is_in_quarter_circle,
  is_in_swing, stops_door,
}
import ./rect { Rect }
import ./solid { Cuboid }

// The quarter circle that a door sweeps, and the square that holds it. (x, y) is the square
// centimeter of it that's at the hinges. The door reaches from the level `foot` up to `head`.
data Swing { square: Rect, x: Int, y: Int, radius: Int, foot: Int, head: Int }

spec fn covers(swing: Swing, x: Int, y: Int) -> Bool {
  swing.square.has(x, y)
    and is_in_quarter_circle((x - swing.x).abs(), (y - swing.y).abs(), swing.radius)
}

// This is none if the doorway has no door, or leads nowhere.
fn swing_of(home: Home, index: Size) -> Swing? {
  claim every x: Int {
    every y: Int {
      is_in_swing(home, home.doors[index], x, y) == (result is some(swing) and covers(swing, x, y))
    }
  }

  claim if result is some(swing) { swing.square.has(swing.x, swing.y) }
  claim if result is some(Swing { square, .. }) {
    -10_000 <= min(square.left, square.top) and max(square.right, square.bottom) <= 10_000
  }

  door = home.doors[index]
  hinge = try door.hinge
  opening = try home.opening(index)
  (hole, foot) = (opening.rect, doorway_level(home, opening))
  (from, to) = hole.span(door.side)
  (face, outward) = (hole.edge(door.swing()), door.swing().outward())
  square = Rect.on_wall(door.side, (from, to), (face, face + door.width * outward))
  along = if hinge == :near { (from, from + 1) } else { (to - 1, to) }
  corner = Rect.on_wall(door.side, along, (face, face + outward))
  Swing {
    square,
    x: corner.left,
    y: corner.top,
    radius: door.width,
    foot,
    head: foot + door.height,
  }
}

// Only the part of the rectangle that's nearest to the hinges has to be tried.
fn Swing.meets(self, rect: Rect) -> Bool {
  proved require @square.has(@x, @y)
  claim result == any x: Int {
    any y: Int { rect.has(x, y) and covers(self, x, y) }
  }

  (x, y) = (min(max(@x, rect.left), rect.right - 1), min(max(@y, rect.top), rect.bottom - 1))
  (across, down) = ((x - @x).abs(), (y - @y).abs())
  is_inside = across * across + down * down < @radius * @radius
  prove if rect.has(x, y) and @square.has(x, y) and is_inside { covers(self, x, y) }
  rect.has(x, y) and @square.has(x, y) and is_inside
}

pub fn is_shut(home: Home, door: Size) -> Bool { in_way_of_door(home, door) is not none }

// One thing that keeps a door from opening all the way, if anything does.
pub fn in_way_of_door(home: Home, index: Size) -> Cause? {
  claim (result is not none) == cannot_open(home, home.doors[index])
  claim if result is some(part) { stops_door(home, home.doors[index], part) }

  swing = try swing_of(home, index)
  for i, obstacle in home.obstacles {
    if obstacle.rect().overlaps(swing.square)
        and swing.first_hit(pieces_of_obstacle(home, i)) is some(part) {
      return part
    }
  }

  // Most doors swing within one room, which spares working out every doorway for each of them.
  if not home.rooms.any(room => room.rect().joined(swing.square) == room.rect()) {
    for wall in swing.square.without(floors(home)) {
      if swing.meets(wall) { return :wall }
    }
  }

  for i, room in home.rooms {
    if room.rect().overlaps(swing.square)
        and swing.first_hit(floor_and_ceiling(home, i)) is some(part) {
      return part
    }
  }

  for i, _ in home.doors {
    if opening_near(home, i, swing.square) is some(opening)
        and swing.first_hit(threshold_and_lintel(home, opening)) is some(part) {
      return part
    }
  }

  none
}

fn Swing.first_hit(self, blocks: [Block]) -> Cause? {
  blocks.first_where(block => @hits(block.cuboid))?.cause
}

fn Swing.hits(self, cuboid: Cuboid) -> Bool {
  Cuboid { low, high } = cuboid
  rect = Rect {
    left: low.x.ceil_div(mm_per_cm),
    top: low.y.ceil_div(mm_per_cm),
    right: high.x.floor_div(mm_per_cm),
    bottom: high.y.floor_div(mm_per_cm),
  }

  max(low.z.ceil_div(mm_per_cm), @foot) < min(high.z.floor_div(mm_per_cm), @head) and @meets(rect)
}
