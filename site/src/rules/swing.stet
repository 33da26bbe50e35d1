// Whether a door can open all the way. One that can't counts as shut, however far it does open.
import ./blocks { Cause, floors }
import ./home { Door, Home }
import ./measured_home {
  Cube, cannot_open, is_fixed_in, is_floor, is_over, is_in_doorway, is_in_quarter_circle,
  is_in_swing, stops_door,
}
import ./rect { Rect }

// The quarter circle that a door sweeps, and the square that holds it. (x, y) is the square
// centimeter of it that's at the hinges.
data Swing { square: Rect, x: Int, y: Int, radius: Int }

spec fn covers(swing: Swing, x: Int, y: Int) -> Bool {
  swing.square.has(x, y)
    and is_in_quarter_circle((x - swing.x).abs(), (y - swing.y).abs(), swing.radius)
}

// This is none if the doorway has no door, or leads nowhere.
fn swing_of(home: Home, index: Size) -> Swing? {
  claim every x: Int {
    every y: Int {
      is_in_swing(home, home.doors[index], x, y) == (result is some(swing) and covers(swing, x, y))
    }
  }

  claim if result is some(swing) { swing.square.has(swing.x, swing.y) }
  claim if result is some(Swing { square, .. }) {
    -10_000 <= min(square.left, square.top) and max(square.right, square.bottom) <= 10_000
  }

  door = home.doors[index]
  hinge = try door.hinge
  hole = (try home.opening(index)).rect
  (from, to) = hole.span(door.side)
  (face, outward) = (hole.edge(door.swing()), door.swing().outward())
  square = Rect.on_wall(door.side, (from, to), (face, face + door.width * outward))
  along = if hinge == :near { (from, from + 1) } else { (to - 1, to) }
  corner = Rect.on_wall(door.side, along, (face, face + outward))
  Swing { square, x: corner.left, y: corner.top, radius: door.width }
}

// Only the part of the rectangle that's nearest to the hinges has to be tried.
fn Swing.meets(self, rect: Rect) -> Bool {
  proved require @square.has(@x, @y)
  claim result == any x: Int {
    any y: Int { rect.has(x, y) and covers(self, x, y) }
  }

  (x, y) = (min(max(@x, rect.left), rect.right - 1), min(max(@y, rect.top), rect.bottom - 1))
  (across, down) = ((x - @x).abs(), (y - @y).abs())
  is_inside = across * across + down * down < @radius * @radius
  prove if rect.has(x, y) and @square.has(x, y) and is_inside { covers(self, x, y) }
  rect.has(x, y) and @square.has(x, y) and is_inside
}

pub fn is_shut(home: Home, door: Size) -> Bool { in_way_of_door(home, door) is not none }

// One thing that keeps a door from opening all the way, if anything does.
pub fn in_way_of_door(home: Home, index: Size) -> Cause? {
  claim (result is not none) == cannot_open(home, home.doors[index])
  claim if result is some(part) { stops_door(home, home.doors[index], part) }

  swing = try swing_of(home, index)
  door = home.doors[index]
  proof is_stopped_just_by_what_it_covers(home, door, swing)
  for i, obstacle in home.obstacles {
    invariant every k in 0..i { not stops_door(home, door, :obstacle(k)) }

    if swing.meets(obstacle.rect()) { return :obstacle(i) }
  }

  // Most doors swing within one room, which spares working out every doorway for each of them.
  if not home.rooms.any(room => room.rect().joined(swing.square) == room.rect()) {
    for wall in swing.square.without(floors(home)) {
      if swing.meets(wall) { return :wall }
    }
  }

  prove not stops_door(home, door, :wall)
  for i, room in home.rooms {
    invariant every k in 0..i { not stops_door(home, door, :ceiling(k)) }

    if room.height < door.height and swing.meets(room.rect()) { return :ceiling(i) }
  }

  for i, other in home.doors {
    invariant every k in 0..i { not stops_door(home, door, :lintel(k)) }

    if other.height < door.height
        and home.opening(i) is some(opening)
        and swing.meets(opening.rect) {
      return :lintel(i)
    }
  }

  prove every part: Cause { not stops_door(home, door, part) }
  none
}

// Whether a part has anything over this square centimeter that's lower than the top of the door.
spec fn is_lower_at(home: Home, door: Door, part: Cause, x: Int, y: Int) -> Bool {
  match part {
    :wall => not is_floor(home, x, y)
    :ceiling(i) =>
      home.rooms.get(i) is some(room) and is_over(room, x, y) and room.height < door.height
    :lintel(i) => home.doors.get(i) is some(other)
      and is_in_doorway(home, other, x, y)
      and other.height < door.height
    :obstacle(i) => home.obstacles.get(i) is some(obstacle) and is_over(obstacle, x, y)
    :leaf(_) => false
  }
}

proof fn is_stopped_just_by_what_it_covers(home: Home, door: Door, swing: Swing) {
  require every x: Int {
    every y: Int { is_in_swing(home, door, x, y) == covers(swing, x, y) }
  }

  require -10_000 <= min(swing.square.left, swing.square.top)
    and max(swing.square.right, swing.square.bottom) <= 10_000
  claim every part: Cause {
    stops_door(home, door, part) == any x: Int {
      any y: Int { covers(swing, x, y) and is_lower_at(home, door, part, x, y) }
    }
  }

  prove every part: Cause {
    every x: Int {
      every y: Int {
        if covers(swing, x, y) and is_lower_at(home, door, part, x, y) {
          stops_door(home, door, part)
        }
      }
    }
  } by {
    spec cube = Cube { x, y, z: if part is :obstacle(_) { 0 } else { door.height - 1 } }
    prove is_in_swing(home, door, cube.x, cube.y) and is_fixed_in(home, part, cube)
  }
}
