const post = Cuboid { low: Point { x: 0, y: 0, z: 0 }, high: Point { x: 10, y: 10, z: 10 } }
const east = Point { x: 1, y: 0, z: 0 }
const west = Point { x: -1, y: 0, z: 0 }

fn at(x: Int, y: Int) -> Point { Point { x, y, z: 5 } }

test "a millimeter is a gap, and touching isn't" {
  expect is_separated([at(-5, 5), at(-1, 5)], post, [east, west])
  expect not is_separated([at(-5, 5), at(0, 5)], post, [east, west])
}

test "corners on both sides of a post aren't clear of it, though none is in it" {
  expect not is_separated([at(-5, 5), at(15, 5)], post, [east, west])
}

test "a slanting gap is found only by a slanting direction" {
  corners = [at(-6, 5), at(5, -6)]
  expect not is_separated(corners, post, [east, west])
  expect is_separated(corners, post, [east, Point { x: 1, y: 1, z: 0 }])
}
