// Typing a room's size shouldn't knock it through into the next room, or thicken the wall between
// them. So the rooms beyond its far wall move along with that wall.
import ../rules/home { Area, Home, Length, thickest_wall }
import ../rules/rect { Rect, Side }
import ./items { with_rooms_moved }

// They overlap, or touch along more than a corner.
spec fn are_one_space(one: Area, other: Area) -> Bool {
  across = min(one.x + one.width, other.x + other.width) - max(one.x, other.x)
  down = min(one.y + one.depth, other.y + other.depth) - max(one.y, other.y)
  across >= 0 and down >= 0 and across + down > 0
}

pub spec fn opens_no_wall(before: Home, after: Home) -> Bool {
  after.rooms.size == before.rooms.size and every i, one in after.rooms {
    every j, other in after.rooms {
      if are_one_space(one, other) { are_one_space(before.rooms[i], before.rooms[j]) }
    }
  }
}

pub spec fn is_no_thinner(before: Home, after: Home, door: Size) -> Bool {
  if wall_thickness(before, door) is some(was) and wall_thickness(after, door) is some(now) {
    now >= was
  }
}

pub fn remeasured(home: Home, room: Size, width: Length, depth: Length) -> Home {
  before = home.rooms[room]
  pushed = push(push(home, room, :east, width - before.width), room, :south, depth - before.depth)
  changed = with_size(pushed, room, width, depth)

  // Pulling rooms in could run them into others, and then a thicker wall is the safer mistake.
  is_smaller = width <= before.width and depth <= before.depth
  if is_smaller and joins(changed) > joins(home) {
    with_size(home, room, width, depth)
  } else {
    changed
  }
}

fn with_size(take home: Home, room: Size, width: Length, depth: Length) -> Home {
  home.rooms[room].width = width
  home.rooms[room].depth = depth
  home
}

pub type Thickness = Int where 1 <= it <= thickest_wall, "Enter a whole number from 1 to 80."

// Sets the thickness of the wall that a doorway goes through. This is none if that would join rooms
// or part them.
pub fn with_wall_thickness(home: Home, index: Size, thickness: Thickness) -> Home? {
  door = home.doors[index]
  changed = push(home, door.room, door.side, thickness - try wall_thickness(home, index))
  if joins(changed) == joins(home) { changed } else { none }
}

pub fn wall_thickness(home: Home, door: Size) -> Thickness? {
  (hole, side) = ((try home.opening(door)).rect, home.doors[door].side)
  Thickness.of(if side.is_horizontal() { hole.depth() } else { hole.width() })
}

// Whether two doorways go through the same line of wall, so that they have one thickness.
pub fn are_in_one_wall(home: Home, one: Size, other: Size) -> Bool {
  faces_of_wall(home, one) == faces_of_wall(home, other)
}

fn faces_of_wall(home: Home, door: Size) -> Rect? {
  (hole, side) = ((try home.opening(door)).rect, home.doors[door].side)
  Rect.on_wall(side, (0, 0), (hole.edge(side), hole.edge(side.opposite())))
}

// Moves the rooms that lie beyond one wall further out, or further in if `by` is negative.
fn push(home: Home, room: Size, side: Side, by: Int) -> Home {
  wall = home.rooms[room].rect().edge(side)
  var beyond = List<Size>()
  for index, other in home.rooms {
    if (other.rect().edge(side.opposite()) - wall) * side.outward() >= 0 { beyond.push(index) }
  }

  (east, south) = if side.is_horizontal() {
    (0, by * side.outward())
  } else {
    (by * side.outward(), 0)
  }

  with_rooms_moved(home, beyond, east, south) else home
}

// Counts the pairs of rooms that have no wall between them.
fn joins(home: Home) -> Int {
  home.rooms.sum(room => home.rooms.count(other => room.rect().grown(1).overlaps(other.rect())))
}
