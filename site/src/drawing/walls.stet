// The rules treat everything outside the rooms as wall. This picks out the part that's worth
// drawing.
import ../editing/doorways { shared_walls }
import ../rules/blocks { floors }
import ../rules/home { Home, usual_wall }
import ../rules/rect { Rect }

pub data Wall { rect: Rect, height: Int }

// No two of these overlap, and none covers any floor.
pub fn walls_of(home: Home) -> List<Wall> {
  var taken = floors(home), walls = List<Wall>()
  rooms = home.rooms.map(room => (room.rect(), room.height))
  for (core, height) in rooms
      + shared_walls(home).map(it => (it.rect, home.rooms[it.room].height)) {
    outline = core.grown(usual_wall)
    for rect in outline.without(taken) { walls.push(Wall { rect, height }) }
    taken.push(outline)
  }

  walls
}
