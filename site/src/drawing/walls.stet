// The rules treat everything outside the rooms as wall. This picks out the part that's worth
// drawing.
import ../editing/doorways { shared_walls }
import ../editing/flights { level_beside }
import ../rules/blocks { floors }
import ../rules/home { Home, usual_wall }
import ../rules/levels { treads }
import ../rules/rect { Rect }

// Its height is from `level`, which is that of the floor that it was put up for.
pub data Wall { rect: Rect, level: Int, height: Int }

// No two of these overlap, and none covers any floor.
pub fn walls_of(home: Home) -> List<Wall> {
  var taken = floors(home), walls = List<Wall>()
  rooms = home.rooms.flat_map(room => treads(room)
    .map(it => Wall { rect: it.rect, level: it.level, height: room.height }))
  between = shared_walls(home).map(it => {
    room = home.rooms[it.room]
    Wall {
      rect: it.rect,
      level: level_beside(room, it.side, it.rect.span(it.side)),
      height: room.height,
    }
  })

  for core in rooms + between {
    outline = core.rect.grown(usual_wall)
    for rect in outline.without(taken) { walls.push(Wall { ..core, rect }) }
    taken.push(outline)
  }

  walls
}
