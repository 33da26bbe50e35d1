// Typing a room's size shouldn't knock it through into the next room, or thicken the wall between
// them. So the rooms beyond its far wall move along with that wall.
import ../rules/home { Home, Length }
import ../rules/rect { Side }
import ./items { with_rooms_moved }

pub fn remeasured(home: Home, room: Size, width: Length, depth: Length) -> Home {
  before = home.rooms[room]
  pushed = push(push(home, room, :east, width - before.width), room, :south, depth - before.depth)
  changed = with_size(pushed, room, width, depth)

  // Pulling rooms in could run them into others, and then a thicker wall is the safer mistake.
  is_smaller = width <= before.width and depth <= before.depth
  if is_smaller and joins(changed) > joins(home) {
    with_size(home, room, width, depth)
  } else {
    changed
  }
}

fn with_size(take home: Home, room: Size, width: Length, depth: Length) -> Home {
  home.rooms[room].width = width
  home.rooms[room].depth = depth
  home
}

fn push(home: Home, room: Size, side: Side, by: Int) -> Home {
  wall = home.rooms[room].rect().edge(side)
  var beyond = List<Size>()
  for index, other in home.rooms {
    if other.rect().edge(side.opposite()) >= wall { beyond.push(index) }
  }

  (east, south) = if side == :east { (by, 0) } else { (0, by) }
  with_rooms_moved(home, beyond, east, south) else home
}

// Counts the pairs of rooms that have no wall between them.
fn joins(home: Home) -> Int {
  home.rooms.sum(room => home.rooms.count(other => room.rect().grown(1).overlaps(other.rect())))
}
