// How high the floor is, all over a home.
import ./blocks { world }
import ./home { Area, Home, Opening, is_cut_right, thickest_wall }
import ./measured_home {
  every_floor_has_ground_under_it, from_foot, is_below_doorway, is_floor, is_in_doorway,
  is_on_its_tread, is_over, is_possible_level, is_under_a_room, is_underground, level_in, step_at,
  touches_doorway,
}
import ./rect { Rect, Side }

// A level piece of floor, such as a room's, a doorway's or one tread.
pub data Tile { rect: Rect, level: Int }

pub spec fn is_under(tiles: [Tile], x: Int, y: Int, z: Int) -> Bool {
  any tile in tiles { tile.rect.has(x, y) and z < tile.level }
}

// Every floor has a tile, which lies on solid ground.
pub spec fn is_surface_of(tiles: [Tile], home: Home) -> Bool {
  opaque
  every x: Int {
    every y: Int {
      if is_floor(home, x, y) {
        any tile in tiles {
          tile.rect.has(x, y) and is_underground(home, x, y, tile.level - 1)
        }
      }
    }
  }
}

// Wherever the tile is, it's the room's floor.
pub spec fn is_part_of(tile: Tile, room: Area) -> Bool {
  is_possible_level(tile.level) and every x: Int {
    every y: Int {
      if tile.rect.has(x, y) { is_over(room, x, y) and tile.level == level_in(room, x, y) }
    }
  }
}

// The level of a room's last tread, or of its floor if it isn't stairs.
pub fn top_level(room: Area) -> Int {
  room.level + (room.stairs.map(it => it.steps * it.rise) else 0)
}

// A room's treads from the foot up, or its one floor. A very short flight has some that are empty.
pub fn treads(room: Area) -> List<Tile> {
  claim every tile in result { is_part_of(tile, room) }
  claim every x: Int {
    every y: Int {
      if is_over(room, x, y) {
        any tile in result { tile.rect.has(x, y) }
      }
    }
  }

  stairs = room.stairs else return [Tile { rect: room.rect(), level: room.level }]
  length = if stairs.up.is_horizontal() { room.depth } else { room.width }
  var tiles = List<Tile>(), from = 0
  for step in 1..=stairs.steps {
    invariant from == (step - 1) * length / stairs.steps and 0 <= from <= length
    invariant every x: Int {
      every y: Int {
        if is_over(room, x, y) and from_foot(room, stairs.up, x, y) < from {
          any tile in tiles { tile.rect.has(x, y) }
        }
      }
    }

    to = step * length / stairs.steps

    // The claims work out a spot's step, and this goes the other way, from a step to its edges.
    prove every distance in from..to { step_at(distance, length, stairs.steps) == step } by {
      is_on_its_tread(distance, length, stairs.steps, step)
    }

    tile = Tile { rect: strip(room, stairs.up, from, to), level: room.level + stairs.rise * step }
    tiles.push(tile)
    from = to
  }

  tiles
}

// The part of a flight that's between two distances from its foot.
fn strip(room: Area, up: Side, from: Int, to: Int) -> Rect {
  proved require 0 <= from <= to <= if up.is_horizontal() { room.depth } else { room.width }
  claim every x: Int {
    every y: Int {
      result.has(x, y) == (is_over(room, x, y) and from <= from_foot(room, up, x, y) < to)
    }
  }

  foot = room.rect().edge(up.opposite())
  Rect.on_wall(up, room.rect().span(up), (foot + from * up.outward(), foot + to * up.outward()))
}

// The parts of the rooms' floors that lie in an area, including any that a higher one covers.
pub fn room_tiles(home: Home, area: Rect) -> List<Tile> {
  claim every x: Int {
    every y: Int {
      every z: Int {
        is_under(result, x, y, z) == (area.has(x, y) and is_under_a_room(home, x, y, z))
      }
    }
  }

  claim every tile in result { not tile.rect.is_empty() and is_possible_level(tile.level) }

  var tiles = List<Tile>()
  for done, room in home.rooms {
    invariant every x: Int {
      every y: Int {
        every z: Int {
          is_under(tiles, x, y, z)
            == (area.has(x, y) and any i in 0..done {
              is_over(home.rooms[i], x, y) and z < level_in(home.rooms[i], x, y)
            })
        }
      }
    }

    if room.rect().overlaps(area) { tiles.append(treads_in(room, area)) }
  }

  tiles
}

fn treads_in(room: Area, area: Rect) -> List<Tile> {
  claim every tile in result { not tile.rect.is_empty() and is_possible_level(tile.level) }
  claim every x: Int {
    every y: Int {
      every z: Int {
        is_under(result, x, y, z)
          == (area.has(x, y) and is_over(room, x, y) and z < level_in(room, x, y))
      }
    }
  }

  all = treads(room)
  var tiles = List<Tile>()
  for done, tread in all {
    invariant every tile in tiles { not tile.rect.is_empty() and is_part_of(tile, room) }
    invariant every x: Int {
      every y: Int {
        (any tile in tiles { tile.rect.has(x, y) })
          == (area.has(x, y) and any i in 0..done { all[i].rect.has(x, y) })
      }
    }

    if tread.rect.shared(area) is some(rect) { tiles.push(Tile { ..tread, rect }) }
  }

  tiles
}

// A doorway's floor is the highest that it touches, on either side.
pub fn doorway_level(home: Home, opening: Opening) -> Int {
  proved require is_cut_right(home, opening)
  claim is_possible_level(result)
  claim every z: Int {
    is_below_doorway(home, home.doors[opening.door], z) == (z < result)
  }

  tiles = room_tiles(home, touched_by(home, opening))
  highest = tiles.max_by(it => it.level) else panic("a doorway touches two rooms")
  prove every z: Int {
    if z < highest.level { is_below_doorway(home, home.doors[opening.door], z) }
  } by {
    prove is_under(tiles, highest.rect.left, highest.rect.top, z)
  }

  highest.level
}

fn touched_by(home: Home, opening: Opening) -> Rect {
  proved require is_cut_right(home, opening)
  claim every x: Int {
    every y: Int {
      result.has(x, y) == touches_doorway(home, home.doors[opening.door], x, y)
    }
  }

  door = home.doors[opening.door]
  (room, side) = (home.rooms[door.room].rect(), door.side)
  beyond = home.rooms[opening.beyond].rect()
  through = (room.edge(side) - side.outward(), beyond.edge(side.opposite()) + side.outward())
  Rect.on_wall(side, door.span(room), through)
}

// This is none if the doorway is far from the area, which spares working out where it leads.
pub fn opening_near(home: Home, door: Size, area: Rect) -> Opening? {
  claim match result {
    some(opening) => opening.door == door and is_cut_right(home, opening)
    none => every x: Int {
      every y: Int {
        not (area.has(x, y) and is_in_doorway(home, home.doors[door], x, y))
      }
    }
  }

  if not home.rooms[home.doors[door].room].rect().grown(thickest_wall).overlaps(area) {
    return none
  }

  home.opening(door)
}

// The floor that can be stood on in an area. Tiles only overlap if they're at one level.
pub fn surface(home: Home, area: Rect) -> List<Tile> {
  claim every x: Int {
    every y: Int {
      every z: Int {
        is_under(result, x, y, z) == (area.has(x, y) and is_underground(home, x, y, z))
      }
    }
  }

  claim are_uncovered(result) and every tile in result { is_possible_level(tile.level) }

  var tiles = room_tiles(home, area)
  for door, _ in home.doors {
    invariant every x: Int {
      every y: Int {
        every z: Int {
          is_under(tiles, x, y, z)
            == (area.has(x, y)
              and (is_under_a_room(home, x, y, z) or any i in 0..door {
                is_in_doorway(home, home.doors[i], x, y)
                  and is_below_doorway(home, home.doors[i], z)
              }))
        }
      }
    }

    if threshold_in(home, door, area) is some(tile) { tiles.push(tile) }
  }

  uncovered(tiles)
}

fn threshold_in(home: Home, door: Size, area: Rect) -> Tile? {
  claim every x: Int {
    every y: Int {
      (result is some(tile) and tile.rect.has(x, y))
        == (area.has(x, y) and is_in_doorway(home, home.doors[door], x, y))
    }
  }

  claim if result is some(tile) {
    is_possible_level(tile.level) and every z: Int {
      is_below_doorway(home, home.doors[door], z) == (z < tile.level)
    }
  }

  opening = try opening_near(home, door, area)
  Tile { rect: try opening.rect.shared(area), level: doorway_level(home, opening) }
}

pub spec fn are_uncovered(tiles: [Tile]) -> Bool {
  every tile in tiles {
    every x: Int {
      every y: Int {
        not (tile.rect.has(x, y) and is_under(tiles, x, y, tile.level))
      }
    }
  }
}

fn uncovered(tiles: [Tile]) -> List<Tile> {
  claim are_uncovered(result)
  claim every x: Int {
    every y: Int {
      every z: Int { is_under(result, x, y, z) == is_under(tiles, x, y, z) }
    }
  }

  claim every piece in result {
    any tile in tiles { tile.level == piece.level }
  }

  var pieces = List<Tile>()
  for done, tile in tiles {
    invariant every piece in pieces { is_on_top(piece, tiles) }
    invariant every i in 0..done {
      every x: Int {
        every y: Int {
          if tiles[i].rect.has(x, y) and not is_under(tiles, x, y, tiles[i].level) {
            any piece in pieces { piece.rect.has(x, y) and piece.level == tiles[i].level }
          }
        }
      }
    }

    pieces.append(showing(tile, tiles))
  }

  prove every x: Int {
    every y: Int {
      every z: Int {
        if is_under(tiles, x, y, z) { is_under(pieces, x, y, z) }
      }
    }
  } by {
    one_is_on_top(tiles, x, y, z)
  }

  pieces
}

spec fn is_on_top(piece: Tile, tiles: [Tile]) -> Bool {
  every x: Int {
    every y: Int {
      if piece.rect.has(x, y) {
        not is_under(tiles, x, y, piece.level)
          and any tile in tiles { tile.rect.has(x, y) and tile.level == piece.level }
      }
    }
  }
}

proof fn one_is_on_top(tiles: [Tile], x: Int, y: Int, z: Int) {
  require is_under(tiles, x, y, z)
  claim any tile in tiles {
    tile.rect.has(x, y) and z < tile.level and not is_under(tiles, x, y, tile.level)
  }

  if tiles.filter(it => it.rect.has(x, y)).max_by(it => it.level) is some(top) {
    prove z < top.level and not is_under(tiles, x, y, top.level)
  }
}

// The parts of a tile that no higher one covers.
fn showing(tile: Tile, tiles: [Tile]) -> List<Tile> {
  claim every piece in result { piece.level == tile.level }
  claim every x: Int {
    every y: Int {
      (any piece in result { piece.rect.has(x, y) })
        == (tile.rect.has(x, y) and not is_under(tiles, x, y, tile.level))
    }
  }

  higher = tiles.filter(it => it.level > tile.level).map(it => it.rect)

  tile.rect.without(higher).map(rect => Tile { ..tile, rect })
}

pub fn whole_surface(home: Home) -> List<Tile> {
  claim is_surface_of(result, home)

  tiles = surface(home, world)
  prove every x: Int {
    every y: Int {
      if is_floor(home, x, y) {
        any tile in tiles {
          tile.rect.has(x, y) and is_underground(home, x, y, tile.level - 1)
        }
      }
    }
  } by {
    every_floor_has_ground_under_it(home, x, y)
  }

  tiles
}

// What an obstacle stands on. On level ground that's one tile, even if it's partly in a wall.
pub fn footing(home: Home, obstacle: Area) -> List<Tile> {
  tiles = surface(home, obstacle.rect())
  level = tiles.first()?.level else home.rooms[home.start].level
  if tiles.all(it => it.level == level) { [Tile { rect: obstacle.rect(), level }] } else { tiles }
}

// This is none in a wall.
pub fn level_at(floor: [Tile], x: Int, y: Int) -> Int? {
  floor.first_where(it => it.rect.has(x, y))?.level
}
