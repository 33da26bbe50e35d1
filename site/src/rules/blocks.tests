import random
import ../search/plain_model { Air }
import ./drawn { drawn_home_or_house, drawn_sofa }
import ./fixtures { two_rooms }
import ./home { Area, Stairs }

fn has_middle_of(block: Block, x: Int, y: Int, z: Int) -> Bool {
  (low, high) = (block.cuboid.low, block.cuboid.high)
  low.x < x * 10 + 5 < high.x and low.y < y * 10 + 5 < high.y and low.z < z * 10 + 5 < high.z
}

// What's solid in the middle of this cubic centimeter.
fn causes_at(home: Home, x: Int, y: Int, z: Int) -> List<Cause> {
  blocks_of(home).filter(block => has_middle_of(block, x, y, z)).map(block => block.cause)
}

test "each block begins at the very centimeter that was measured" {
  home = two_rooms(80, hinge: :near)
  expect causes_at(home, 0, 0, 249) == []
  expect causes_at(home, 0, 0, 250) == [Cause.ceiling(0)]
  expect causes_at(home, -1, 0, 0) == [Cause.wall]
  expect causes_at(home, 255, 109, 199) == []
  expect causes_at(home, 255, 109, 200) == [Cause.lintel(0)]
  expect causes_at(home, 255, 110, 0) == [Cause.wall]
  expect causes_at(home, 339, 33, 199) == [Cause.leaf(0)]
  expect causes_at(home, 339, 34, 199) == []
  expect causes_at(home, 340, 33, 199) == []
}

test "an obstacle is solid up to its own height" {
  var home = two_rooms(80)
  home.obstacles.push(Area { name: "Radiator", x: 10, y: 0, width: 60, depth: 12, height: 70 })
  expect causes_at(home, 69, 11, 69) == [Cause.obstacle(0)]
  expect causes_at(home, 69, 11, 70) == []
}

test "a ceiling, a doorway and a door are measured from their own floors" {
  var home = two_rooms(80, hinge: :near)
  home.rooms[1].level = -37
  expect causes_at(home, 400, 0, -38) == [Cause.floor(1)]
  expect causes_at(home, 400, 0, each(-37, 212)) == []
  expect causes_at(home, 400, 0, 213) == [Cause.ceiling(1)]
  expect causes_at(home, 255, 50, -1) == [Cause.threshold(0)]
  expect causes_at(home, 255, 50, 200) == [Cause.lintel(0)]
  expect causes_at(home, 339, 33, 0) == [Cause.leaf(0)]
  expect causes_at(home, 339, 33, -1) == []
}

test "a banister and the ceiling climb with the steps" {
  var home = two_rooms(80)
  home.rooms[1].stairs = Stairs { up: :east, steps: 11, rise: 18 }
  home.obstacles.push(Area { name: "Banister", x: 260, y: 0, width: 330, depth: 5, height: 70 })
  (x, tread) = each((260, 18), (289, 18), (290, 36), (589, 198))
  expect causes_at(home, x, 0, tread - 1) == [Cause.floor(1)]
  expect causes_at(home, x, 0, tread + each(0, 69)) == [Cause.obstacle(0)]
  expect causes_at(home, x, 0, tread + 70) == [] and causes_at(home, x, 0, tread + 249) == []
  expect causes_at(home, x, 0, tread + 250) == [Cause.ceiling(1)]
}

test "the plain model finds air in the same places, next to the edges of blocks" (seed: u32) {
  var rng = random.new(seed)
  sofa = drawn_sofa(edit rng)
  home = drawn_home_or_house(edit rng, sofa)
  (air, blocks) = (Air(home, []), blocks_of(home))
  corners = blocks.flat_map(block => [block.cuboid.low, block.cuboid.high])
  for _ in 0..300 {
    x = corners[rng.below(corners.size)].x / 10 - rng.below(2)
    y = corners[rng.below(corners.size)].y / 10 - rng.below(2)
    z = (corners[rng.below(corners.size)].z / 10 - rng.below(2)).clamp(-5000, 5000)
    if max(x.abs(), y.abs()) > 5000 { continue }
    expect air.has((F64(x) + 0.5, F64(y) + 0.5, F64(z) + 0.5))
      != blocks.any(it => has_middle_of(it, x, y, z))
  }
}
