// Turns a home into the solid blocks that a sofa has to keep out of.
import ./home { Home, Opening, is_cut_right }
import ./measured_home { Cube, fills, has_door_hung, is_floor }
import ./rect { Rect, is_covered }
import ./solid { Cuboid, Point }

pub const mm_per_cm = 10

// Walls reach this many centimeters in every direction, which is far beyond any room.
const extent = 10_000
const world = Rect { left: -extent, top: -extent, right: extent, bottom: extent }

// What a block stands for. Each number is a position in one of the home's lists.
pub type Cause =
  | wall
  | ceiling(room: Size)
  | lintel(door: Size)
  | leaf(door: Size)
  | obstacle(index: Size)

pub data Block { cause: Cause, cuboid: Cuboid }

// The space over a rectangle of the plan, between two heights in centimeters.
pub fn column(rect: Rect, from: Int, to: Int) -> Cuboid {
  Cuboid {
    low: Point { x: rect.left * mm_per_cm, y: rect.top * mm_per_cm, z: from * mm_per_cm },
    high: Point { x: rect.right * mm_per_cm, y: rect.bottom * mm_per_cm, z: to * mm_per_cm },
  }
}

fn Block.new(cause: Cause, rect: Rect, from: Int, to: Int) -> Block {
  Block { cause, cuboid: column(rect, from, to) }
}

// Only a door's leaf can be taken away. Its frame stays.
pub fn Block.is_removed(self, doors_off: [Size]) -> Bool {
  @cause is :leaf(door) and doors_off.has(door)
}

// Whether a cuboid, in millimeters, holds all of this cubic centimeter.
pub spec fn holds_cube(cuboid: Cuboid, cube: Cube) -> Bool {
  (low, high) = (cuboid.low, cuboid.high)
  low.x <= 10 * cube.x <= high.x - 10
    and low.y <= 10 * cube.y <= high.y - 10
    and low.z <= 10 * cube.z <= high.z - 10
}

pub spec fn is_blocked(blocks: [Block], part: Cause, cube: Cube) -> Bool {
  any block in blocks { block.cause == part and holds_cube(block.cuboid, cube) }
}

// Each wall, ceiling, lintel, door and obstacle has blocks wherever it is, and nowhere else.
pub spec fn make_up(blocks: [Block], home: Home) -> Bool {
  opaque
  every part: Cause {
    every cube: Cube { is_blocked(blocks, part, cube) == fills(home, part, cube) }
  }
}

pub spec fn has_only_real_doors(blocks: [Block], home: Home) -> Bool {
  every block in blocks {
    if block.cause is :leaf(door) { has_door_hung(home, door) }
  }
}

pub fn blocks_of(home: Home) -> List<Block> {
  claim make_up(result, home) and has_only_real_doors(result, home)

  wall_blocks(home) + ceiling_blocks(home) + door_blocks(home) + obstacle_blocks(home)
}

fn ceiling_blocks(home: Home) -> List<Block> {
  claim every part: Cause {
    every cube: Cube {
      is_blocked(result, part, cube) == (part is :ceiling(_) and fills(home, part, cube))
    }
  }

  var blocks = List<Block>()
  for index, room in home.rooms {
    blocks.push(Block(:ceiling(index), room.rect(), room.height, extent))
  }

  blocks
}

fn door_blocks(home: Home) -> List<Block> {
  claim every part: Cause {
    every cube: Cube {
      is_blocked(result, part, cube) == (part is :lintel(_) | :leaf(_) and fills(home, part, cube))
    }
  }

  var blocks = List<Block>()
  openings = home.openings()
  for done, opening in openings {
    invariant every part: Cause {
      every cube: Cube {
        is_blocked(blocks, part, cube)
          == (fills(home, part, cube) and any i in 0..done { is_of_door(part, openings[i].door) })
      }
    }

    blocks.append(lintel_and_leaf(home, opening))
  }

  blocks
}

spec fn is_of_door(part: Cause, door: Size) -> Bool { part == :lintel(door) or part == :leaf(door) }

fn lintel_and_leaf(home: Home, opening: Opening) -> List<Block> {
  proved require is_cut_right(home, opening)
  claim every part: Cause {
    every cube: Cube {
      is_blocked(result, part, cube) == (is_of_door(part, opening.door) and fills(home, part, cube))
    }
  }

  height = home.doors[opening.door].height
  lintel = Block(:lintel(opening.door), opening.rect, height, extent)
  leaf = home.leaf(opening.door) else return [lintel]
  [lintel, Block(:leaf(opening.door), leaf, -extent, height)]
}

fn obstacle_blocks(home: Home) -> List<Block> {
  claim every part: Cause {
    every cube: Cube {
      is_blocked(result, part, cube) == (part is :obstacle(_) and fills(home, part, cube))
    }
  }

  var blocks = List<Block>()
  for index, obstacle in home.obstacles {
    blocks.push(Block(:obstacle(index), obstacle.rect(), -extent, obstacle.height))
  }

  blocks
}

fn wall_blocks(home: Home) -> List<Block> {
  claim every part: Cause {
    every cube: Cube {
      is_blocked(result, part, cube) == (part is :wall and fills(home, part, cube))
    }
  }

  walls(floors(home)).map(wall => Block(:wall, wall, -extent, extent))
}

// Walls aren't drawn one by one, so none can be forgotten or leave a crack at a corner. They're
// whatever isn't a room or a doorway.
fn walls(open: [Rect]) -> List<Rect> {
  claim every x in -extent..extent {
    every y in -extent..extent { is_covered(result, x, y) != is_covered(open, x, y) }
  }

  world.without(open)
}

pub fn floors(home: Home) -> List<Rect> {
  claim every x: Int {
    every y: Int { is_covered(result, x, y) == is_floor(home, x, y) }
  }

  home.rooms.map(room => room.rect()) + home.openings().map(opening => opening.rect)
}

pub fn Cause.describe(self, home: Home) -> Text {
  match self {
    :wall => "the wall"
    :ceiling(room) => "the ceiling of {home.room_name(room)}"
    :lintel(door) => "the top of the frame of {home.door_name(door)}"
    :leaf(door) => home.door_name(door)
    :obstacle(index) => home.obstacle_name(index)
  }
}
