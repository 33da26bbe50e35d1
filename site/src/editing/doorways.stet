// Puts doorways where there's a room on both sides of them.
import ../rules/home { Door, Home, Level, thickest_wall, usual_wall }
import ../rules/rect { Rect, Side }
import ./flights { level_beside }
import ./items { Item }
import ./obstacles { with_obstacles_from }
import ./placing { with_room }

const usual_width = 80
const usual_height = 203
const usual_room = 300

// A stretch of one room's wall that has another room behind it.
pub data SharedWall { room: Size, side: Side, beyond: Size, rect: Rect }

pub fn shared_walls(home: Home) -> List<SharedWall> {
  var walls = List<SharedWall>()
  for room, near in home.rooms {
    for beyond, far in home.rooms {
      for side in Side.all {
        rect = wall_shared_by(near.rect(), side, far.rect()) else continue
        walls.push(SharedWall { room, side, beyond, rect })
      }
    }
  }

  walls
}

// Where the wall is, if it's thin enough for a doorway.
fn wall_shared_by(near: Rect, side: Side, far: Rect) -> Rect? {
  along = (max(near.span(side).0, far.span(side).0), min(near.span(side).1, far.span(side).1))
  through = (near.edge(side), far.edge(side.opposite()))
  thickness = (through.1 - through.0) * side.outward()
  if along.0 < along.1 and 0 < thickness <= thickest_wall {
    Rect.on_wall(side, along, through)
  } else {
    none
  }
}

// The offset nearest to this one at which a doorway fits in the wall.
fn SharedWall.fit(self, home: Home, offset: Int, width: Int) -> Int? {
  (from, to) = @rect.span(@side)
  corner = home.rooms[@room].rect().span(@side).0
  if to - from < width { none } else { offset.clamp(from - corner, to - width - corner) }
}

pub fn with_doorway(take home: Home, x: Int, y: Int, slack: Int) -> (Home, Item)? {
  wall = try shared_walls(home).first_where(it => it.rect.grown(slack).has(x, y))
  (room, side, index) = (wall.room, wall.side, home.doors.size)
  (from, to) = wall.rect.span(side)
  width = min(usual_width, to - from)
  middle = (if side.is_horizontal() { x } else { y }) - home.rooms[room].rect().span(side).0
  offset = try wall.fit(home, middle - width / 2, width)
  name = "{home.room_name(wall.beyond)} door"
  home.doors.push(Door { name, room, side, offset, width, height: usual_height, hinge: :near })
  (home, :door(index))
}

// Slides a doorway as near to this offset as it fits, if it fits anywhere along its wall.
pub fn with_doorway_at(home: Home, index: Size, offset: Int) -> Home? {
  door = home.doors[index]
  walls = shared_walls(home).filter(wall => wall.room == door.room and wall.side == door.side)
  offsets = walls.filter_map(wall => wall.fit(home, offset, door.width))
  var slid = home
  slid.doors[index].offset = try offsets.min_by(it => (it - offset).abs())
  with_obstacles_from(home, slid)
}

// Adds a room behind one wall, with a doorway into it and no step. This is none if there's a room
// in the way, or its level would be out of range.
pub fn with_room_beside(home: Home, room: Size, side: Side) -> (Home, Item)? {
  near = home.rooms[room].rect()
  face = near.edge(side) + usual_wall * side.outward()
  rect = Rect.on_wall(side, near.span(side), (face, face + usual_room * side.outward()))
  if home.rooms.any(other => other.rect().grown(1).overlaps(rect)) { return none }
  (larger, added) = try with_room(home, rect)
  (x, y) = (try wall_shared_by(near, side, rect)).middle()
  (joined, doorway) = try with_doorway(larger, x, y, 0)
  var finished = joined
  level = level_beside(home.rooms[room], side, doorway.rect(joined).span(side))
  finished.rooms[home.rooms.size].level = try Level.of(level)
  (finished, added)
}
