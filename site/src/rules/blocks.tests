import ./fixtures { two_rooms }
import ./home { Area }

// What's solid in the middle of this cubic centimeter.
fn causes_at(home: Home, x: Int, y: Int, z: Int) -> List<Cause> {
  found = blocks_of(home).filter(block => {
    (low, high) = (block.cuboid.low, block.cuboid.high)
    low.x < x * 10 + 5 < high.x and low.y < y * 10 + 5 < high.y and low.z < z * 10 + 5 < high.z
  })

  found.map(block => block.cause)
}

test "each block begins at the very centimeter that was measured" {
  home = two_rooms(80, hinge: :near)
  expect causes_at(home, 0, 0, 249) == []
  expect causes_at(home, 0, 0, 250) == [Cause.ceiling(0)]
  expect causes_at(home, -1, 0, 0) == [Cause.wall]
  expect causes_at(home, 255, 109, 199) == []
  expect causes_at(home, 255, 109, 200) == [Cause.lintel(0)]
  expect causes_at(home, 255, 110, 0) == [Cause.wall]
  expect causes_at(home, 339, 33, 199) == [Cause.leaf(0)]
  expect causes_at(home, 339, 34, 199) == []
  expect causes_at(home, 340, 33, 199) == []
}

test "an obstacle is solid up to its own height" {
  var home = two_rooms(80)
  home.obstacles.push(Area { name: "Radiator", x: 10, y: 0, width: 60, depth: 12, height: 70 })
  expect causes_at(home, 69, 11, 69) == [Cause.obstacle(0)]
  expect causes_at(home, 69, 11, 70) == []
}
