// The home as the search sees it.
import ../rules/blocks { Block, blocks_of, extent, mm_per_cm }
import ../rules/home { Home }
import ../rules/levels { Tile, footing, whole_surface }
import ../rules/sofa { Shape }

// The sofa either stays at one level, or may be lifted while it's within reach of this floor.
pub type Mode = along_floor | lifting(floor: List<Tile>)

// The sofa is to keep `margin` millimeters from every block. It stands at `level`, unless it's
// lifted.
pub data Space { blocks: List<Block>, shape: Shape, mode: Mode, level: Int, margin: Int = 0 }

pub fn Space.may_lift(self) -> Bool { @mode is :lifting(_) }

pub fn Space.for_lifting(home: Home, shape: Shape, doors_off: [Size]) -> Space {
  (blocks, level) = (standing_blocks(home, doors_off), home.rooms[home.start].level)
  Space { blocks, shape, mode: :lifting(whole_surface(home)), level }
}

// Whether there's a second level, a door or an obstacle.
pub fn Space.has_cause_to_lift(self) -> Bool {
  @blocks.any(it => {
    it.cause is :leaf(_) | :obstacle(_)
      or (it.cause.is_underfoot() and it.cuboid.high.z != @level * mm_per_cm)
  })
}

// For a sofa that stays on one floor. A lower floor is as good as a wall, since the sofa would have
// to be held over it.
pub fn Space.on_level(home: Home, shape: Shape, doors_off: [Size], level: Int) -> Space {
  var blocks = standing_blocks(home, doors_off)
  blocks.retain(it => not it.cause.is_underfoot() or it.cuboid.high.z > level * mm_per_cm)
  for tile in whole_surface(home) {
    if tile.level < level { blocks.push(Block(:wall, tile.rect, -extent, extent)) }
  }

  Space { blocks, shape, mode: :along_floor, level }
}

// The search never goes under a door or an obstacle, so these reach all the way down.
fn standing_blocks(home: Home, doors_off: [Size]) -> List<Block> {
  var blocks = blocks_of(home)
  blocks.retain(it => not it.is_removed(doors_off) and it.cause is not :obstacle(_))
  for edit block in blocks {
    if block.cause is :leaf(_) { block.cuboid.low.z = -extent * mm_per_cm }
  }

  for index, obstacle in home.obstacles {
    for Tile { rect, level } in footing(home, obstacle) {
      blocks.push(Block(:obstacle(index), rect, -extent, level + obstacle.height))
    }
  }

  blocks
}
