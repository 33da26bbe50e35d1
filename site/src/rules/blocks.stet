// Turns a home into the solid blocks that a sofa has to keep out of.
import ./home { Home }
import ./rect { Rect, is_covered }
import ./solid { Cuboid, Point }

pub const mm_per_cm = 10

// Walls reach this many centimeters in every direction, which is far beyond any room.
const extent = 10_000
const world = Rect { left: -extent, top: -extent, right: extent, bottom: extent }

// What a block stands for. Each number is a position in one of the home's lists.
pub type Cause =
  | wall
  | ceiling(room: Size)
  | lintel(door: Size)
  | leaf(door: Size)
  | obstacle(index: Size)

pub data Block { cause: Cause, cuboid: Cuboid }

// The space over a rectangle of the plan, between two heights in centimeters.
pub fn column(rect: Rect, from: Int, to: Int) -> Cuboid {
  Cuboid {
    low: Point { x: rect.left * mm_per_cm, y: rect.top * mm_per_cm, z: from * mm_per_cm },
    high: Point { x: rect.right * mm_per_cm, y: rect.bottom * mm_per_cm, z: to * mm_per_cm },
  }
}

fn Block.new(cause: Cause, rect: Rect, from: Int, to: Int) -> Block {
  Block { cause, cuboid: column(rect, from, to) }
}

// Only a door's leaf can be taken away. Its frame stays.
pub fn Block.is_removed(self, doors_off: [Size]) -> Bool {
  @cause is :leaf(door) and doors_off.has(door)
}

pub fn blocks_of(home: Home) -> List<Block> {
  var blocks = walls(floors(home)).map(wall => Block(:wall, wall, -extent, extent))
  for index, room in home.rooms {
    blocks.push(Block(:ceiling(index), room.rect(), room.height, extent))
  }

  for opening in home.openings() {
    height = home.doors[opening.door].height
    blocks.push(Block(:lintel(opening.door), opening.rect, height, extent))
    if home.leaf(opening.door) is some(leaf) {
      blocks.push(Block(:leaf(opening.door), leaf, -extent, height))
    }
  }

  for index, obstacle in home.obstacles {
    blocks.push(Block(:obstacle(index), obstacle.rect(), -extent, obstacle.height))
  }

  blocks
}

// Walls aren't drawn one by one, so none can be forgotten or leave a crack at a corner. They're
// whatever isn't a room or a doorway.
fn walls(open: [Rect]) -> List<Rect> {
  claim every x in -extent..extent {
    every y in -extent..extent { is_covered(result, x, y) != is_covered(open, x, y) }
  }

  world.without(open)
}

pub fn floors(home: Home) -> List<Rect> {
  home.rooms.map(room => room.rect()) + home.openings().map(opening => opening.rect)
}

pub fn Cause.describe(self, home: Home) -> Text {
  match self {
    :wall => "the wall"
    :ceiling(room) => "the ceiling of {home.room_name(room)}"
    :lintel(door) => "the top of the frame of {home.door_name(door)}"
    :leaf(door) => home.door_name(door)
    :obstacle(index) => home.obstacle_name(index)
  }
}
