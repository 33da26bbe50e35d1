// Looks up a doorway: the room behind it, and the wall that it goes through.
import ../rules/home { Home, is_blind, is_first_behind, thickest_wall }
import ../rules/measured_home { leads_to, wall_between }
import ../rules/rect { Rect }

pub type Thickness = Int where 1 <= it <= thickest_wall

pub fn room_behind(home: Home, door: Size) -> Size? {
  require door < home.doors.size
  claim never panics
  claim match result {
    some(index) => is_first_behind(home, home.doors[door], index)
    none => is_blind(home, home.doors[door])
  }

  home.opening(door)?.beyond
}

pub fn wall_thickness(home: Home, door: Size) -> Thickness? {
  require door < home.doors.size
  spec doorway = home.doors[door]
  claim never panics
  claim match result {
    some(thickness) => any beyond in home.rooms {
      leads_to(home, doorway, beyond)
        and thickness == wall_between(home.rooms[doorway.room], doorway.side, beyond)
    }
    none => is_blind(home, doorway)
  }

  (hole, side) = ((try home.opening(door)).rect, home.doors[door].side)
  Thickness.of(if side.is_horizontal() { hole.depth() } else { hole.width() })
}

// Whether two doorways go through the same line of wall, so that they have one thickness.
pub fn are_in_one_wall(home: Home, one: Size, other: Size) -> Bool {
  faces_of_wall(home, one) == faces_of_wall(home, other)
}

fn faces_of_wall(home: Home, door: Size) -> Rect? {
  (hole, side) = ((try home.opening(door)).rect, home.doors[door].side)
  Rect.on_wall(side, (0, 0), (hole.edge(side), hole.edge(side.opposite())))
}

// Where a doorway would be, if there were a room this far behind it.
pub fn doorway_through(home: Home, index: Size, thickness: Int) -> Rect {
  door = home.doors[index]
  room = home.rooms[door.room].rect()
  face = room.edge(door.side)
  Rect.on_wall(door.side, door.span(room), (face, face + thickness * door.side.outward()))
}
