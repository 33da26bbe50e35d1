// Typing a room's size shouldn't knock it through into the next room, or thicken the wall between
// them. So the rooms beyond its far wall move along with that wall.
import ../rules/home { Home, Length, thickest_wall }
import ../rules/rect { Side }
import ./items { with_rooms_moved }

pub fn remeasured(home: Home, room: Size, width: Length, depth: Length) -> Home {
  before = home.rooms[room]
  pushed = push(push(home, room, :east, width - before.width), room, :south, depth - before.depth)
  changed = with_size(pushed, room, width, depth)

  // Pulling rooms in could run them into others, and then a thicker wall is the safer mistake.
  is_smaller = width <= before.width and depth <= before.depth
  if is_smaller and joins(changed) > joins(home) {
    with_size(home, room, width, depth)
  } else {
    changed
  }
}

fn with_size(take home: Home, room: Size, width: Length, depth: Length) -> Home {
  home.rooms[room].width = width
  home.rooms[room].depth = depth
  home
}

pub type Thickness = Int where 1 <= it <= thickest_wall, "Enter a whole number from 1 to 80."

// Sets the thickness of the wall that a doorway goes through. This is none if that would join rooms
// or part them.
pub fn with_wall_thickness(home: Home, index: Size, thickness: Thickness) -> Home? {
  door = home.doors[index]
  changed = push(home, door.room, door.side, thickness - try wall_thickness(home, index))
  if joins(changed) == joins(home) { changed } else { none }
}

pub fn wall_thickness(home: Home, door: Size) -> Thickness? {
  (hole, side) = ((try home.opening(door)).rect, home.doors[door].side)
  Thickness.of(if side.is_horizontal() { hole.depth() } else { hole.width() })
}

// Moves the rooms that lie beyond one wall further out, or further in if `by` is negative.
fn push(home: Home, room: Size, side: Side, by: Int) -> Home {
  wall = home.rooms[room].rect().edge(side)
  var beyond = List<Size>()
  for index, other in home.rooms {
    if (other.rect().edge(side.opposite()) - wall) * side.outward() >= 0 { beyond.push(index) }
  }

  (east, south) = if side.is_horizontal() {
    (0, by * side.outward())
  } else {
    (by * side.outward(), 0)
  }

  with_rooms_moved(home, beyond, east, south) else home
}

// Counts the pairs of rooms that have no wall between them.
fn joins(home: Home) -> Int {
  home.rooms.sum(room => home.rooms.count(other => room.rect().grown(1).overlaps(other.rect())))
}
