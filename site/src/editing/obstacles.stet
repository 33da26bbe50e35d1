// What each obstacle stands in, how it goes along with that, and how it grows there.
import ../rules/blocks { floors }
import ../rules/home { Area, Home, Length, farthest, thickest_wall }
import ../rules/measured_home { stays_on_plan }
import ../rules/rect { Rect, Side }
import ./items { Item }
import ./openings { doorway_through }

// The room or the doorway that has most of an obstacle. The rest may be in a wall, even its middle.
pub fn holder_of(obstacle: Area, home: Home) -> Item? {
  claim if result is some(:room(index)) { index < home.rooms.size }
  claim if result is some(:door(index)) { index < home.doors.size }

  (rect, rooms) = (obstacle.rect(), home.rooms.map(it => it.rect()))
  var holder: Item? = none, most = 1
  for index, room in rooms {
    share = room.area_shared(rect)
    if share >= most { (holder, most) = (some(:room(index)), share) }
  }

  for index, _ in home.doors {
    // Most doorways are nowhere near, and it's slow to find the room behind each.
    if not doorway_through(home, index, thickest_wall).overlaps(rect) { continue }
    part = reach_of_doorway(home, index).shared(rect) else continue
    share = part.without(rooms).sum(it => it.width() * it.depth())
    if share >= most { (holder, most) = (some(:door(index)), share) }
  }

  holder
}

// One with no room behind it reaches as far as any could, so that it keeps what's in it meanwhile.
fn reach_of_doorway(home: Home, index: Size) -> Rect {
  home.opening(index)?.rect else doorway_through(home, index, thickest_wall)
}

// Puts the obstacles of one home into another, whose rooms and doorways have been moved or resized.
// This is none if one would go off the plan.
pub fn with_obstacles_from(before: Home, after: Home) -> Home? {
  claim match result {
    some(home) => home == Home { ..after, obstacles: home.obstacles }
    none => any obstacle in before.obstacles {
      not stays_on_plan(obstacle, travel_of(holder_of(obstacle, before), before, after))
    }
  }

  // None is lost, and only their places change.
  claim if result is some(home) {
    home.obstacles.size == before.obstacles.size and every i, now in home.obstacles {
      now == Area { ..before.obstacles[i], x: now.x, y: now.y }
    }
  }

  var obstacles = List<Area>()
  for obstacle in before.obstacles {
    holder = holder_of(obstacle, before)
    (east, south) = travel_of(holder, before, after)
    moved = try obstacle.moved(east, south)
    obstacles.push(match holder {
      some(:room(index)) => {
        was = before.rooms[index].rect().moved(east, south)
        pushed_in(moved, was, after.rooms[index].rect(), Side.all)
      }
      some(:door(index)) => {
        was = reach_of_doorway(before, index).moved(east, south)
        kept_in_doorway(moved, was, reach_of_doorway(after, index), after.doors[index].side)
      }
      else => moved
    })
  }

  Home { ..after, obstacles }
}

// How far east and south a room or a doorway has gone. A room that's resized hasn't gone anywhere.
pub fn travel_of(holder: Item?, before: Home, after: Home) -> (Int, Int) {
  match holder {
    some(:room(index)) => {
      (was, now) = (before.rooms[index], after.rooms[index])
      is_resized = was.width != now.width or was.depth != now.depth
      if is_resized { (0, 0) } else { (now.x - was.x, now.y - was.y) }
    }
    some(:door(index)) => {
      (was, now) = (corner_of(before, index), corner_of(after, index))
      (now.0 - was.0, now.1 - was.1)
    }
    else => (0, 0)
  }
}

// The corner of a doorway that it's measured from, on its own room's side of the wall.
fn corner_of(home: Home, index: Size) -> (Int, Int) {
  door = home.doors[index]
  room = home.rooms[door.room].rect()
  (from, face) = (door.span(room).0, room.edge(door.side))
  if door.side.is_horizontal() { (from, face) } else { (face, from) }
}

// The far side of a doorway is open, so a thinner wall only pulls in what it would leave outside.
fn kept_in_doorway(obstacle: Area, before: Rect, after: Rect, far: Side) -> Area {
  is_outside = (obstacle.rect().edge(far.opposite()) - after.edge(far)) * far.outward() >= 0
  pushed_in(obstacle, before, after, Side.all.filter(side => side != far or is_outside))
}

// A wall that comes in pushes an obstacle ahead of it, so that none is buried.
fn pushed_in(obstacle: Area, before: Rect, after: Rect, sides: [Side]) -> Area {
  var x: Int = obstacle.x, y: Int = obstacle.y
  for side in sides {
    edge = obstacle.rect().edge(side)
    was_in_wall = max(0, (edge - before.edge(side)) * side.outward())
    excess = max(0, (edge - after.edge(side)) * side.outward() - was_in_wall)
    if side.is_horizontal() { y -= excess * side.outward() } else { x -= excess * side.outward() }
  }

  // One that's larger than its room stops at the edge of the plan.
  Area { ..obstacle, x: x.clamp(-farthest, farthest), y: y.clamp(-farthest, farthest) }
}

// An obstacle's two sizes on the plan. Each has a side that runs the same way, to measure along.
pub table Dimension | along: Side {
  width             | Side.north
  depth             | Side.west
}

// Gives an obstacle a new width or depth. It keeps its back to a wall that it touches. Otherwise it
// grows to the right or the bottom, and on the other way once it meets one.
pub fn with_length(obstacle: Area, home: Home, dimension: Dimension, length: Length) -> Area {
  (from, to) = obstacle.rect().span(dimension.along)
  var start = from
  if space_for(obstacle, home, dimension.along) is some((low, high)) {
    // If it touches both walls, its back is to the one that it isn't in, or else the first.
    backs_on_high = to >= high and (from > low or (from < low and to == high))
    start = if backs_on_high {
      high - length
    } else if from <= low {
      low
    } else {
      min(from, high - length)
    }
  }

  // Any size is taken, so one that would begin off the plan stops at its edge.
  start = start.clamp(-farthest, farthest)
  match dimension {
    :width => Area { ..obstacle, x: start, width: length }
    :depth => Area { ..obstacle, y: start, depth: length }
  }
}

// Where the walls at an obstacle's two ends are. This is none if it's wholly in a wall.
fn space_for(obstacle: Area, home: Home, along: Side) -> (Int, Int)? {
  rect = obstacle.rect()
  held = try rect.shared((try holder_of(obstacle, home)).rect(home))

  // If one of its sides is in a wall, only the part that isn't counts.
  var spaces = spaces_in_line(rect, home, along)
  if not spaces.any(it => it.shared(held) == held) { spaces = spaces_in_line(held, home, along) }

  // One that was too long may reach into another room, and its back says which is its own.
  (from, to) = rect.span(along)
  spaces
    .filter(it => it.overlaps(rect))
    .max_by(it => (it.span(along).0 == from or it.span(along).1 == to, it.area_shared(rect)))
    ?.span(along)
}

// The stretches of floor, from wall to wall, that are in line with a rectangle and as broad.
fn spaces_in_line(rect: Rect, home: Home, along: Side) -> List<Rect> {
  breadth = (rect.edge(along), rect.edge(along.opposite()))
  line = Rect.on_wall(along, home.bounds().span(along), breadth)
  walls = line.without(floors(home))
  line.without(walls.map(it => Rect.on_wall(along, it.span(along), breadth)))
}
