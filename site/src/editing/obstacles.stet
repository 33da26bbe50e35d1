// What each obstacle stands in, and how it goes along with that.
import ../rules/home { Area, Home, farthest, thickest_wall }
import ../rules/rect { Rect, Side }
import ./items { Item, blind_doorway, shifted, stays_on_plan }

// The room or the doorway that has most of an obstacle. The rest may be in a wall, even its middle.
pub fn holder_of(obstacle: Area, home: Home) -> Item? {
  claim if result is some(:room(index)) { index < home.rooms.size }
  claim if result is some(:door(index)) { index < home.doors.size }

  (rect, floors) = (obstacle.rect(), home.rooms.map(it => it.rect()))
  var holder: Item? = none, most = 1
  for index, floor in floors {
    share = floor.area_shared(rect)
    if share >= most { (holder, most) = (some(:room(index)), share) }
  }

  for index, _ in home.doors {
    share = room_in_doorway(home, index).without(floors).sum(it => it.area_shared(rect))
    if share >= most { (holder, most) = (some(:door(index)), share) }
  }

  holder
}

// One with no room behind it reaches as far as any could, so that it keeps what's in it meanwhile.
fn room_in_doorway(home: Home, index: Size) -> Rect {
  home.opening(index)?.rect else blind_doorway(home, index, thickest_wall)
}

// Puts the obstacles of one home into another, whose rooms and doorways have been moved or resized.
// This is none if one would go off the plan.
pub fn with_obstacles_from(before: Home, after: Home) -> Home? {
  claim match result {
    some(home) => home == Home { ..after, obstacles: home.obstacles }
    none => any obstacle in before.obstacles {
      not stays_on_plan(obstacle, travel_of(holder_of(obstacle, before), before, after))
    }
  }

  var obstacles = List<Area>()
  for obstacle in before.obstacles {
    holder = holder_of(obstacle, before)
    (east, south) = travel_of(holder, before, after)
    moved = try shifted(obstacle, east, south)
    obstacles.push(match holder {
      some(:room(index)) => {
        was = before.rooms[index].rect().moved(east, south)
        pushed_in(moved, was, after.rooms[index].rect(), Side.all)
      }
      some(:door(index)) => {
        was = room_in_doorway(before, index).moved(east, south)
        kept_in_doorway(moved, was, room_in_doorway(after, index), after.doors[index].side)
      }
      else => moved
    })
  }

  Home { ..after, obstacles }
}

// How far east and south a room or a doorway has gone. A room that's resized hasn't gone anywhere.
pub fn travel_of(holder: Item?, before: Home, after: Home) -> (Int, Int) {
  match holder {
    some(:room(index)) => {
      (was, now) = (before.rooms[index], after.rooms[index])
      is_resized = was.width != now.width or was.depth != now.depth
      if is_resized { (0, 0) } else { (now.x - was.x, now.y - was.y) }
    }
    some(:door(index)) => {
      (was, now) = (corner_of(before, index), corner_of(after, index))
      (now.0 - was.0, now.1 - was.1)
    }
    else => (0, 0)
  }
}

// The corner of a doorway that it's measured from, on its own room's side of the wall.
fn corner_of(home: Home, index: Size) -> (Int, Int) {
  door = home.doors[index]
  room = home.rooms[door.room].rect()
  (from, face) = (door.span(room).0, room.edge(door.side))
  if door.side.is_horizontal() { (from, face) } else { (face, from) }
}

// The far side of a doorway is open, so a thinner wall only pulls in what it would leave outside.
fn kept_in_doorway(obstacle: Area, before: Rect, after: Rect, far: Side) -> Area {
  is_outside = (obstacle.rect().edge(far.opposite()) - after.edge(far)) * far.outward() >= 0
  pushed_in(obstacle, before, after, Side.all.filter(side => side != far or is_outside))
}

// A wall that comes in pushes an obstacle ahead of it, so that none is buried.
fn pushed_in(obstacle: Area, before: Rect, after: Rect, sides: [Side]) -> Area {
  var x: Int = obstacle.x, y: Int = obstacle.y
  for side in sides {
    edge = obstacle.rect().edge(side)
    was_in_wall = max(0, (edge - before.edge(side)) * side.outward())
    excess = max(0, (edge - after.edge(side)) * side.outward() - was_in_wall)
    if side.is_horizontal() { y -= excess * side.outward() } else { x -= excess * side.outward() }
  }

  // One that's larger than its room stops at the edge of the plan.
  Area { ..obstacle, x: x.clamp(-farthest, farthest), y: y.clamp(-farthest, farthest) }
}
