// Turns a home into the solid blocks that a sofa has to keep out of.
import ./home { Home, Opening, is_cut_right }
import ./levels { doorway_level, is_under, surface, treads }
import ./measured_home { Cube, fills, has_door_hung, is_fixed_in, is_floor }
import ./rect { Rect, is_covered }
import ./solid { Cuboid, Point }

pub const mm_per_cm = 10

// Walls reach this many centimeters in every direction, which is far beyond any room.
pub const extent = 10_000
pub const world = Rect { left: -extent, top: -extent, right: extent, bottom: extent }

// What a block stands for. Each number is a position in one of the home's lists.
pub type Cause =
  | wall
  | floor(room: Size)
  | ceiling(room: Size)
  | threshold(door: Size)
  | lintel(door: Size)
  | leaf(door: Size)
  | obstacle(index: Size)

// The sofa may touch these, and they never count as a gap.
pub fn Cause.is_underfoot(self) -> Bool { self is :floor(_) | :threshold(_) }

pub data Block { cause: Cause, cuboid: Cuboid }

// The space over a rectangle of the plan, between two heights in centimeters.
pub fn column(rect: Rect, from: Int, to: Int) -> Cuboid {
  Cuboid {
    low: Point { x: rect.left * mm_per_cm, y: rect.top * mm_per_cm, z: from * mm_per_cm },
    high: Point { x: rect.right * mm_per_cm, y: rect.bottom * mm_per_cm, z: to * mm_per_cm },
  }
}

pub fn Block.new(cause: Cause, rect: Rect, from: Int, to: Int) -> Block {
  Block { cause, cuboid: column(rect, from, to) }
}

// Only a door's leaf can be taken away. Its frame stays.
pub fn Block.is_removed(self, doors_off: [Size]) -> Bool {
  @cause is :leaf(door) and doors_off.has(door)
}

// Whether a cuboid, in millimeters, holds all of this cubic centimeter.
pub spec fn holds_cube(cuboid: Cuboid, cube: Cube) -> Bool {
  (low, high) = (cuboid.low, cuboid.high)
  low.x <= 10 * cube.x <= high.x - 10
    and low.y <= 10 * cube.y <= high.y - 10
    and low.z <= 10 * cube.z <= high.z - 10
}

pub spec fn is_blocked(blocks: [Block], part: Cause, cube: Cube) -> Bool {
  any block in blocks { block.cause == part and holds_cube(block.cuboid, cube) }
}

// Each wall, floor, ceiling, lintel, door and obstacle has blocks wherever it is, and nowhere else.
pub spec fn make_up(blocks: [Block], home: Home) -> Bool {
  opaque
  every part: Cause {
    every cube: Cube { is_blocked(blocks, part, cube) == fills(home, part, cube) }
  }
}

pub spec fn has_only_real_doors(blocks: [Block], home: Home) -> Bool {
  every block in blocks {
    if block.cause is :leaf(door) { has_door_hung(home, door) }
  }
}

pub fn blocks_of(home: Home) -> List<Block> {
  claim make_up(result, home) and has_only_real_doors(result, home)

  wall_blocks(home) + room_blocks(home) + door_blocks(home) + obstacle_blocks(home)
}

fn room_blocks(home: Home) -> List<Block> {
  claim every part: Cause {
    every cube: Cube {
      is_blocked(result, part, cube)
        == (part is :floor(_) | :ceiling(_) and fills(home, part, cube))
    }
  }

  var blocks = List<Block>()
  for index, _ in home.rooms {
    invariant every part: Cause {
      every cube: Cube {
        is_blocked(blocks, part, cube)
          == (part is :floor(i) | :ceiling(i) and i < index and is_fixed_in(home, part, cube))
      }
    }

    blocks.append(floor_and_ceiling(home, index))
  }

  blocks
}

pub fn floor_and_ceiling(home: Home, index: Size) -> List<Block> {
  claim every part: Cause {
    every cube: Cube {
      is_blocked(result, part, cube)
        == ((part == :floor(index) or part == :ceiling(index)) and is_fixed_in(home, part, cube))
    }
  }

  room = home.rooms[index]
  tiles = treads(room).filter(it => not it.rect.is_empty())
  below = tiles.map(it => Block(:floor(index), it.rect, -extent, it.level))
  above = tiles.map(it => Block(:ceiling(index), it.rect, it.level + room.height, extent))

  below + above
}

fn door_blocks(home: Home) -> List<Block> {
  claim every part: Cause {
    every cube: Cube {
      is_blocked(result, part, cube)
        == (part is :threshold(_) | :lintel(_) | :leaf(_) and fills(home, part, cube))
    }
  }

  var blocks = List<Block>()
  openings = home.openings()
  for done, opening in openings {
    invariant every part: Cause {
      every cube: Cube {
        is_blocked(blocks, part, cube)
          == (fills(home, part, cube) and any i in 0..done { is_of_door(part, openings[i].door) })
      }
    }

    blocks.append(frame_and_leaf(home, opening))
  }

  blocks
}

spec fn is_of_door(part: Cause, door: Size) -> Bool {
  part == :threshold(door) or part == :lintel(door) or part == :leaf(door)
}

fn frame_and_leaf(home: Home, opening: Opening) -> List<Block> {
  proved require is_cut_right(home, opening)
  claim every part: Cause {
    every cube: Cube {
      is_blocked(result, part, cube) == (is_of_door(part, opening.door) and fills(home, part, cube))
    }
  }

  frame = threshold_and_lintel(home, opening)
  leaf = home.leaf(opening.door) else return frame
  level = doorway_level(home, opening)
  frame + [Block(:leaf(opening.door), leaf, level, level + home.doors[opening.door].height)]
}

pub fn threshold_and_lintel(home: Home, opening: Opening) -> List<Block> {
  proved require is_cut_right(home, opening)
  claim every part: Cause {
    every cube: Cube {
      is_blocked(result, part, cube)
        == ((part == :threshold(opening.door) or part == :lintel(opening.door))
          and is_fixed_in(home, part, cube))
    }
  }

  (door, level) = (opening.door, doorway_level(home, opening))
  [
    Block(:threshold(door), opening.rect, -extent, level),
    Block(:lintel(door), opening.rect, level + home.doors[door].height, extent),
  ]
}

fn obstacle_blocks(home: Home) -> List<Block> {
  claim every part: Cause {
    every cube: Cube {
      is_blocked(result, part, cube) == (part is :obstacle(_) and fills(home, part, cube))
    }
  }

  var blocks = List<Block>()
  for index, _ in home.obstacles {
    invariant every part: Cause {
      every cube: Cube {
        is_blocked(blocks, part, cube)
          == (part is :obstacle(i) and i < index and is_fixed_in(home, part, cube))
      }
    }

    blocks.append(pieces_of_obstacle(home, index))
  }

  blocks
}

// It has a piece on each floor or tread that it stands on.
pub fn pieces_of_obstacle(home: Home, index: Size) -> List<Block> {
  claim every part: Cause {
    every cube: Cube {
      is_blocked(result, part, cube) == (part == :obstacle(index) and is_fixed_in(home, part, cube))
    }
  }

  obstacle = home.obstacles[index]
  tiles = surface(home, obstacle.rect())
  prove every cube: Cube {
    is_fixed_in(home, :obstacle(index), cube) == any tile in tiles {
      tile.rect.has(cube.x, cube.y) and tile.level <= cube.z < tile.level + obstacle.height
    }
  } by {
    prove is_fixed_in(home, :obstacle(index), cube)
      == (is_under(tiles, cube.x, cube.y, cube.z - obstacle.height)
        and not is_under(tiles, cube.x, cube.y, cube.z))
  }

  tiles.map(it => Block(:obstacle(index), it.rect, it.level, it.level + obstacle.height))
}

fn wall_blocks(home: Home) -> List<Block> {
  claim every part: Cause {
    every cube: Cube {
      is_blocked(result, part, cube) == (part is :wall and fills(home, part, cube))
    }
  }

  walls(floors(home)).map(wall => Block(:wall, wall, -extent, extent))
}

// Walls aren't drawn one by one, so none can be forgotten or leave a crack at a corner. They're
// whatever isn't a room or a doorway.
fn walls(open: [Rect]) -> List<Rect> {
  claim every x in -extent..extent {
    every y in -extent..extent { is_covered(result, x, y) != is_covered(open, x, y) }
  }

  world.without(open)
}

pub fn floors(home: Home) -> List<Rect> {
  claim every x: Int {
    every y: Int { is_covered(result, x, y) == is_floor(home, x, y) }
  }

  home.rooms.map(room => room.rect()) + home.openings().map(opening => opening.rect)
}

pub fn Cause.describe(self, home: Home) -> Text {
  match self {
    :wall => "the wall"
    :floor(room) => "the {if home.rooms[room].stairs is none { "floor" } else { "steps" }} of {home.room_name(room)}"
    :threshold(door) => "the step at {home.door_name(door)}"
    :ceiling(room) => "the ceiling of {home.room_name(room)}"
    :lintel(door) => "the top of the frame of {home.door_name(door)}"
    :leaf(door) => home.door_name(door)
    :obstacle(index) => home.obstacle_name(index)
  }
}
