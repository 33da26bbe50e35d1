import ./solid { Cuboid, Point }

// A point or a direction that needn't be whole. It has the same axes as a Point.
pub data Vector { x: F64, y: F64, z: F64 }

pub fn Vector.new(x: F64, y: F64, z: F64) -> Vector { Vector { x, y, z } }
pub fn Vector.at(point: Point) -> Vector { Vector(F64(point.x), F64(point.y), F64(point.z)) }

pub fn Vector.plus(self, other: Vector) -> Vector {
  Vector(@x + other.x, @y + other.y, @z + other.z)
}

pub fn Vector.minus(self, other: Vector) -> Vector {
  Vector(@x - other.x, @y - other.y, @z - other.z)
}

pub fn Vector.times(self, factor: F64) -> Vector { Vector(@x * factor, @y * factor, @z * factor) }
pub fn Vector.dot(self, other: Vector) -> F64 { @x * other.x + @y * other.y + @z * other.z }
pub fn Vector.length(self) -> F64 { @dot(self).sqrt() }

pub fn Vector.cross(self, other: Vector) -> Vector {
  Vector(@y * other.z - @z * other.y, @z * other.x - @x * other.z, @x * other.y - @y * other.x)
}

pub fn Vector.toward(self, other: Vector, share: F64) -> Vector {
  @plus(other.minus(self).times(share))
}

pub fn Vector.clamped(self, low: Vector, high: Vector) -> Vector {
  Vector(@x.clamp(low.x, high.x), @y.clamp(low.y, high.y), @z.clamp(low.z, high.z))
}

pub fn Vector.least(self, other: Vector) -> Vector {
  Vector(min(@x, other.x), min(@y, other.y), min(@z, other.z))
}

pub fn Vector.most(self, other: Vector) -> Vector {
  Vector(max(@x, other.x), max(@y, other.y), max(@z, other.z))
}

pub fn Vector.rounded(self) -> Point { Point { x: whole(@x), y: whole(@y), z: whole(@z) } }

// A sine or a cosine can leave a number that should be whole this far from it.
const noise = 0.000001

pub fn Vector.rounded_down(self) -> Point {
  Vector((@x + noise).floor(), (@y + noise).floor(), (@z + noise).floor()).rounded()
}

pub fn Vector.rounded_up(self) -> Point {
  Vector((@x - noise).ceil(), (@y - noise).ceil(), (@z - noise).ceil()).rounded()
}

pub fn whole(number: F64) -> Int { number.round().to_int() else panic("a length is finite") }

// Where something is, and which ways its own three axes point.
pub data Frame {
  origin: Vector = Vector(0.0, 0.0, 0.0),
  x: Vector = Vector(1.0, 0.0, 0.0),
  y: Vector = Vector(0.0, 1.0, 0.0),
  z: Vector = Vector(0.0, 0.0, 1.0),
}

pub fn Frame.axes(self) -> List<Vector> { [@x, @y, @z] }

// Converts from the frame's own coordinates to the home's.
pub fn Frame.place(self, local: Vector) -> Vector {
  @origin.plus(@x.times(local.x)).plus(@y.times(local.y)).plus(@z.times(local.z))
}

// Converts from the home's coordinates to the frame's own.
pub fn Frame.local(self, point: Vector) -> Vector {
  offset = point.minus(@origin)
  Vector(offset.dot(@x), offset.dot(@y), offset.dot(@z))
}

// Part of the way to another frame, with every point moving in a straight line.
pub fn Frame.toward(self, other: Frame, share: F64) -> Frame {
  Frame {
    origin: @origin.toward(other.origin, share),
    x: @x.toward(other.x, share),
    y: @y.toward(other.y, share),
    z: @z.toward(other.z, share),
  }
}

// Bits 0, 1 and 2 of a corner's position in the list say whether its x, y and z are the high ones.
pub fn corners_of(cuboid: Cuboid) -> List<Vector> {
  claim result.size == 8

  (low, high) = (Vector.at(cuboid.low), Vector.at(cuboid.high))
  var corners = List<Vector>()
  for z in [low.z, high.z] {
    for y in [low.y, high.y] {
      for x in [low.x, high.x] { corners.push(Vector(x, y, z)) }
    }
  }

  corners
}
