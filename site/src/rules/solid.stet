// The one test that decides whether the sofa touches something. It works in whole millimeters, so
// that it's exact.

// x runs east, y runs south and z runs up. A Point also serves as a direction.
pub data Point { x: Int, y: Int, z: Int }

// A box that's square to the walls. Its faces count as part of it.
pub data Cuboid { low: Point, high: Point }

pub spec fn is_in_any(cuboids: [Cuboid], point: Point) -> Bool {
  any it in cuboids {
    it.low.x <= point.x <= it.high.x
      and it.low.y <= point.y <= it.high.y
      and it.low.z <= point.z <= it.high.z
  }
}

pub fn Cuboid.has(self, point: Point) -> Bool {
  @low.x <= point.x <= @high.x and @low.y <= point.y <= @high.y and @low.z <= point.z <= @high.z
}

pub fn Cuboid.grown(self, by: Int) -> Cuboid {
  Cuboid {
    low: Point { x: @low.x - by, y: @low.y - by, z: @low.z - by },
    high: Point { x: @high.x + by, y: @high.y + by, z: @high.z + by },
  }
}

// They may touch, but neither reaches into the other.
pub spec fn is_beside(one: Cuboid, other: Cuboid) -> Bool {
  one.high.x <= other.low.x
    or other.high.x <= one.low.x
    or one.high.y <= other.low.y
    or other.high.y <= one.low.y
    or one.high.z <= other.low.z
    or other.high.z <= one.low.z
}

pub fn Cuboid.reaches_into(self, other: Cuboid) -> Bool {
  claim result != is_beside(self, other)

  (@low.x < other.high.x and other.low.x < @high.x)
    and (@low.y < other.high.y and other.low.y < @high.y)
    and (@low.z < other.high.z and other.low.z < @high.z)
}

spec fn along(direction: Point, point: Point) -> Int {
  direction.x * point.x + direction.y * point.y + direction.z * point.z
}

spec fn start_along(direction: Point, cuboid: Cuboid) -> Int {
  min(direction.x * cuboid.low.x, direction.x * cuboid.high.x)
    + min(direction.y * cuboid.low.y, direction.y * cuboid.high.y)
    + min(direction.z * cuboid.low.z, direction.z * cuboid.high.z)
}

spec fn is_short_of(direction: Point, corners: [Point], cuboid: Cuboid) -> Bool {
  every corner in corners { along(direction, corner) < start_along(direction, cuboid) }
}

// A flat sheet could be slipped between the corners and the cuboid.
pub spec fn is_apart(corners: [Point], cuboid: Cuboid) -> Bool {
  any direction: Point { is_short_of(direction, corners, cuboid) }
}

pub fn Point.dot(self, other: Point) -> Int { @x * other.x + @y * other.y + @z * other.z }

// How far along the direction the cuboid begins.
pub fn Cuboid.start(self, direction: Point) -> Int {
  min(direction.x * @low.x, direction.x * @high.x)
    + min(direction.y * @low.y, direction.y * @high.y)
    + min(direction.z * @low.z, direction.z * @high.z)
}

// The directions are only suggestions. Poor ones can miss a gap, but can't invent one.
pub fn is_separated(corners: [Point], cuboid: Cuboid, directions: [Point]) -> Bool {
  claim if result { is_apart(corners, cuboid) }
  claim result == any direction in directions { is_short_of(direction, corners, cuboid) }

  for direction in directions {
    start = cuboid.start(direction)
    if corners.all(corner => direction.dot(corner) < start) { return true }
  }

  false
}

// A weighted average of corners, which is the point (x / weight, y / weight, z / weight).
spec data Blend { x: Int, y: Int, z: Int, weight: Int }

spec fn blend(corners: [Point], weights: [Size], count: Int) -> Blend {
  if count <= 0 or count > corners.size or count > weights.size {
    return Blend { x: 0, y: 0, z: 0, weight: 0 }
  }

  rest = blend(corners, weights, count - 1)
  (corner, weight) = (corners[count - 1], weights[count - 1])
  Blend {
    x: rest.x + weight * corner.x,
    y: rest.y + weight * corner.y,
    z: rest.z + weight * corner.z,
    weight: rest.weight + weight,
  }
}

spec fn is_inside(point: Blend, cuboid: Cuboid) -> Bool {
  point.weight > 0
    and cuboid.low.x * point.weight <= point.x <= cuboid.high.x * point.weight
    and cuboid.low.y * point.weight <= point.y <= cuboid.high.y * point.weight
    and cuboid.low.z * point.weight <= point.z <= cuboid.high.z * point.weight
}

// This is why testing corners is enough. Given a box's corners before and after a step, every point
// of the box, at every instant of the step, is a blend of them, and no blend is in the cuboid.
pub proof fn nothing_between_touches(corners: [Point], weights: [Size], cuboid: Cuboid) {
  require is_apart(corners, cuboid) and weights.size == corners.size
  claim not is_inside(blend(corners, weights, corners.size), cuboid)

  point = blend(corners, weights, corners.size)
  prove every direction: Point {
    if is_short_of(direction, corners, cuboid) { not is_inside(point, cuboid) }
  } by {
    blends_stay_short(direction, corners, weights, corners.size, start_along(direction, cuboid))
    inside_is_past_the_start(direction, point, cuboid)
  }
}

pub proof fn is_apart_from_any_part(corners: [Point], whole: Cuboid, part: Cuboid) {
  require is_apart(corners, whole)
  require whole.low.x <= part.low.x <= part.high.x <= whole.high.x
  require whole.low.y <= part.low.y <= part.high.y <= whole.high.y
  require whole.low.z <= part.low.z <= part.high.z <= whole.high.z
  claim is_apart(corners, part)
}

proof fn blends_stay_short(
  direction: Point,
  corners: [Point],
  weights: [Size],
  count: Int,
  limit: Int,
) {
  require 0 <= count <= corners.size and weights.size == corners.size
  require every corner in corners { along(direction, corner) < limit }

  spec point = blend(corners, weights, count)
  claim direction.x * point.x + direction.y * point.y + direction.z * point.z
    <= (limit - 1) * point.weight

  if count > 0 {
    blends_stay_short(direction, corners, weights, count - 1, limit)
    mul_monotonic(along(direction, corners[count - 1]), limit - 1, weights[count - 1])
  }
}

proof fn inside_is_past_the_start(direction: Point, point: Blend, cuboid: Cuboid) {
  claim if is_inside(point, cuboid) {
    direction.x * point.x + direction.y * point.y + direction.z * point.z
      >= start_along(direction, cuboid) * point.weight
  }

  if is_inside(point, cuboid) {
    least_is_at_an_end(direction.x, cuboid.low.x, cuboid.high.x, point.x, point.weight)
    least_is_at_an_end(direction.y, cuboid.low.y, cuboid.high.y, point.y, point.weight)
    least_is_at_an_end(direction.z, cuboid.low.z, cuboid.high.z, point.z, point.weight)
  }
}

proof fn least_is_at_an_end(factor: Int, low: Int, high: Int, value: Int, weight: Int) {
  require weight > 0 and low * weight <= value <= high * weight
  claim factor * value >= min(factor * low, factor * high) * weight
}
