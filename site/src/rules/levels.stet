// How high the floor is, all over a home.
import ./home { Area, Door, Home, Opening, Stairs, is_cut_right, thickest_wall }
import ./measured_home {
  is_below_doorway, is_floor, is_in_doorway, is_over, is_under_a_room, is_underground, level_in,
  step_at,
}
import ./rect { Rect }

// A level piece of floor, such as a room's, a doorway's or one tread.
pub data Tile { rect: Rect, level: Int }

pub spec fn is_under(tiles: [Tile], x: Int, y: Int, z: Int) -> Bool {
  any tile in tiles { tile.rect.has(x, y) and z < tile.level }
}

// Every floor has a tile, and each tile lies on solid ground.
pub spec fn is_surface_of(tiles: [Tile], home: Home) -> Bool {
  opaque
  every x: Int {
    every y: Int {
      (if is_floor(home, x, y) {
        any tile in tiles { tile.rect.has(x, y) }
      })
        and every z: Int {
          if is_under(tiles, x, y, z) { is_underground(home, x, y, z) }
        }
    }
  }
}

// The level of a room's last tread, or of its floor if it isn't stairs.
pub fn top_level(room: Area) -> Int {
  room.level + (room.stairs.map(it => it.steps * it.rise) else 0)
}

// A room's treads from the foot up, or its one floor. A very short flight has some that are empty.
pub fn treads(room: Area) -> List<Tile> {
  claim every tile in result {
    every x: Int {
      every y: Int {
        if tile.rect.has(x, y) { is_over(room, x, y) and tile.level == level_in(room, x, y) }
      }
    }
  }

  claim every x: Int {
    every y: Int {
      if is_over(room, x, y) {
        any tile in result { tile.rect.has(x, y) }
      }
    }
  }

  stairs = room.stairs else return [Tile { rect: room.rect(), level: room.level }]
  (rect, up) = (room.rect(), stairs.up)
  foot = rect.edge(up.opposite())
  length = if up.is_horizontal() { room.depth } else { room.width }
  var tiles = List<Tile>(), from = 0
  for step in 1..=stairs.steps {
    to = step * length / stairs.steps
    through = if up.outward() > 0 { (foot + from, foot + to) } else { (foot - to, foot - from) }
    tiles.push(Tile {
      rect: Rect.on_wall(up, rect.span(up), through),
      level: room.level + stairs.rise * step,
    })

    from = to
  }

  tiles
}

// The parts of the rooms' floors that lie in an area, including any that a higher one covers.
pub fn room_tiles(home: Home, area: Rect) -> List<Tile> {
  var tiles = List<Tile>()
  for room in home.rooms {
    if not room.rect().overlaps(area) { continue }
    for tread in treads(room) {
      if tread.rect.shared(area) is some(rect) { tiles.push(Tile { ..tread, rect }) }
    }
  }

  tiles
}

// A doorway's floor is the highest that it touches, on either side.
pub fn doorway_level(home: Home, opening: Opening) -> Int {
  (hole, wider) = (opening.rect, opening.rect.grown(1))
  touched = if home.doors[opening.door].side.is_horizontal() {
    Rect { ..hole, top: wider.top, bottom: wider.bottom }
  } else {
    Rect { ..hole, left: wider.left, right: wider.right }
  }

  room_tiles(home, touched).map(it => it.level).max() else panic("a doorway touches two rooms")
}

// This is none if the doorway is far from the area, which spares working out where it leads.
pub fn opening_near(home: Home, door: Size, area: Rect) -> Opening? {
  if not home.rooms[home.doors[door].room].rect().grown(thickest_wall).overlaps(area) {
    return none
  }

  home.opening(door)
}

// The floor that can be stood on in an area. Tiles only overlap if they're at one level.
pub fn surface(home: Home, area: Rect) -> List<Tile> {
  var tiles = room_tiles(home, area)
  for door, _ in home.doors {
    if opening_near(home, door, area) is some(opening) and opening.rect.shared(area) is some(rect) {
      tiles.push(Tile { rect, level: doorway_level(home, opening) })
    }
  }

  uncovered(tiles)
}

fn uncovered(tiles: [Tile]) -> List<Tile> {
  var pieces = List<Tile>()
  for tile in tiles {
    higher = tiles.filter(it => it.level > tile.level).map(it => it.rect)
    for rect in tile.rect.without(higher) { pieces.push(Tile { ..tile, rect }) }
  }

  pieces
}

// All of the floor. Every doorway lies between two rooms, so none is outside their bounds.
pub fn whole_surface(home: Home) -> List<Tile> { surface(home, home.bounds()) }

// What an obstacle stands on. On level ground that's one tile, even if it's partly in a wall.
pub fn footing(home: Home, obstacle: Area) -> List<Tile> {
  tiles = surface(home, obstacle.rect())
  level = tiles.first()?.level else home.rooms[home.start].level
  if tiles.all(it => it.level == level) { [Tile { rect: obstacle.rect(), level }] } else { tiles }
}

// This is none in a wall.
pub fn level_at(floor: [Tile], x: Int, y: Int) -> Int? {
  floor.first_where(it => it.rect.has(x, y))?.level
}
