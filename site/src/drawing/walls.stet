// The rules treat everything outside the rooms as wall. This picks out the part that's worth
// drawing.
import ../rules/blocks { floors }
import ../rules/home { Home, thickest_wall, usual_wall }
import ../rules/rect { Rect, Side }

pub data Wall { rect: Rect, height: Int }

// No two of these overlap, and none covers any floor.
pub fn walls_of(home: Home) -> List<Wall> {
  var taken = floors(home), walls = List<Wall>()
  for room in home.rooms {
    for outline in [room.rect().grown(usual_wall)] + thick_walls(home, room.rect()) {
      for rect in outline.without(taken) { walls.push(Wall { rect, height: room.height }) }
      taken.push(outline)
    }
  }

  walls
}

// What lies between this room and those that face it from the east or the south.
fn thick_walls(home: Home, room: Rect) -> List<Rect> {
  var found = List<Rect>()
  for other in home.rooms.map(it => it.rect()) {
    for side in [Side.east, Side.south] {
      along =
        (max(room.span(side).0, other.span(side).0), min(room.span(side).1, other.span(side).1))
      through = (room.edge(side), other.edge(side.opposite()))
      if along.0 < along.1 and usual_wall < through.1 - through.0 <= thickest_wall {
        found.push(Rect.on_wall(side, (along.0 - usual_wall, along.1 + usual_wall), through))
      }
    }
  }

  found
}
