// The home as the search sees it.
import ../rules/blocks { Block, blocks_of, extent, mm_per_cm }
import ../rules/home { Home }
import ../rules/levels { Tile, footing, whole_surface }
import ../rules/sofa { Shape }

// The sofa is to keep `margin` millimeters from every block. It stands at `level`, unless there's a
// `floor` for it to be lifted over.
pub data Space {
  blocks: List<Block>,
  shape: Shape,
  level: Int = 0,
  floor: List<Tile>? = none,
  margin: Int = 0,
}

pub fn Space.for_lifting(home: Home, shape: Shape, doors_off: [Size]) -> Space {
  level = home.rooms[home.start].level
  Space { blocks: standing_blocks(home, doors_off), shape, level, floor: whole_surface(home) }
}

// Whether there's a second level, a door or an obstacle.
pub fn Space.has_cause_to_lift(self) -> Bool {
  @blocks.any(it => {
    it.cause is :leaf(_) | :obstacle(_)
      or (it.cause.is_underfoot() and it.cuboid.high.z != @level * mm_per_cm)
  })
}

// For a sofa that stays on one floor. A lower floor is as good as a wall, since the sofa would have
// to be held over it.
pub fn Space.on_level(home: Home, shape: Shape, doors_off: [Size], level: Int) -> Space {
  var blocks = standing_blocks(home, doors_off)
  blocks.retain(it => not it.cause.is_underfoot() or it.cuboid.high.z > level * mm_per_cm)
  for tile in whole_surface(home) {
    if tile.level < level { blocks.push(Block(:wall, tile.rect, -extent, extent)) }
  }

  Space { blocks, shape, level }
}

// The search never goes under a door or an obstacle, so these reach all the way down.
fn standing_blocks(home: Home, doors_off: [Size]) -> List<Block> {
  var blocks = blocks_of(home)
  blocks.retain(it => not it.is_removed(doors_off) and it.cause is not :obstacle(_))
  for edit block in blocks {
    if block.cause is :leaf(_) { block.cuboid.low.z = -extent * mm_per_cm }
  }

  for index, obstacle in home.obstacles {
    for Tile { rect, level } in footing(home, obstacle) {
      blocks.push(Block(:obstacle(index), rect, -extent, level + obstacle.height))
    }
  }

  blocks
}
