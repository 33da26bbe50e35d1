// A typed size shouldn't knock a room through into the next, thicken the wall between them or
// rearrange the rest of the home. So there are four ways to make room for one.
import ../rules/home { Home }
import ../rules/measured_home { wall_between }
import ../rules/rect { Side }
import ./placing { with_rooms_moved }

// Which side moves for a new size, and whether all the rooms beyond that side move along. A room's
// near sides are its left and its top, and a wall's is the one in its doorway's own room. The usual
// ways are the first two.
pub table Way      | moves_near_side: Bool | moves_others: Bool {
  far_with_others  | false                 | true
  far_alone        | false                 | false
  near_with_others | true                  | true
  near_alone       | true                  | false
}

// Moves the rooms that lie beyond one wall further out, or further in if `by` is negative.
pub fn push(home: Home, room: Size, side: Side, by: Int) -> Home? {
  moved_out(home, rooms_beyond(home, room, side), side, by)
}

pub fn moved_out(home: Home, rooms: [Size], side: Side, by: Int) -> Home? {
  if side.is_horizontal() {
    with_rooms_moved(home, rooms, 0, by * side.outward())
  } else {
    with_rooms_moved(home, rooms, by * side.outward(), 0)
  }
}

fn rooms_beyond(home: Home, room: Size, side: Side) -> List<Size> {
  claim every i, other in home.rooms {
    result.has(i) == (wall_between(home.rooms[room], side, other) >= 0)
  }

  wall = home.rooms[room].rect().edge(side)
  var beyond = List<Size>()
  for index, other in home.rooms {
    if (other.rect().edge(side.opposite()) - wall) * side.outward() >= 0 { beyond.push(index) }
  }

  beyond
}
