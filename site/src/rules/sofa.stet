// A sofa's measurements, and the shape that they make.
import json { Json }
import ./blocks { mm_per_cm }
import ./home { Area }
import ./pose { Pose }
import ./rect { Rect }
import ./solid { Cuboid, Point, is_in_any }
import ./vector { Frame, Vector, corners_of }

// The sofa is checked as if it were this many millimeters larger all round. That covers rounding
// its corners, and the slight arc that a corner follows during a step.
const padding = 2

pub const largest_measure = 400

pub type Measure = Int where 1 <= it <= largest_measure

// These are in centimeters. `height` and `arm_height` are from the floor, with the legs on.
pub data Sofa {
  length: Measure,
  depth: Measure,
  height: Measure,
  height_without_legs: Measure,
  arm_height: Measure,
  back_thickness: Measure,
}

Sofa is Json

pub type Legs = on | off

pub fn Sofa.leg_height(self) -> Int { @height - @height_without_legs }

// Says why these can't be the measurements of a sofa, if they can't.
pub fn Sofa.problem(self) -> Text? {
  if @leg_height() < 0 { return "It can't be taller without its legs than with them." }
  if @arm_height > @height { return "The arms can't be higher than the whole sofa." }
  if @arm_height <= @leg_height() { return "The arms have to be higher than the legs." }
  if @back_thickness > @depth { return "The back can't be thicker than the sofa is deep." }
  none
}

// A sofa as it's carried, in millimeters from its middle: a base as high as the arms, with the back
// standing on it. The hollow between the two is what lets it hook round a door frame. x runs along
// it, y from back to front and z up. The space between the legs counts as solid.
pub data Shape { base: Cuboid, back: Cuboid, leg_height: Int }

// Whether a point is within `margin` millimeters of the sofa as it was measured. This uses none of
// the page's code or constants, so that a slip there can't change what's claimed.
spec fn is_near(sofa: Sofa, legs: Legs, point: Point, margin: Int) -> Bool {
  lost = if legs == :off { sofa.height - sofa.height_without_legs } else { 0 }
  (top, arms) = (10 * (sofa.height - lost), 10 * (sofa.arm_height - lost))
  (from_back, from_bottom) = (point.y + 5 * sofa.depth, point.z + top / 2)
  point.x.abs() <= 5 * sofa.length + margin
    and -margin <= from_back <= 10 * sofa.depth + margin
    and -margin <= from_bottom <= top + margin
    and (from_bottom <= arms + margin or from_back <= 10 * sofa.back_thickness + margin)
}

// The parts are just the sofa, and the pieces are just the sofa with 2 mm all round.
pub spec fn stands_for(shape: Shape, sofa: Sofa, legs: Legs) -> Bool {
  opaque
  (every point: Point {
    is_in_any([shape.base, shape.back], point) == is_near(sofa, legs, point, 0)
  })
    and if shape.pieces() returns pieces {
      every point: Point { is_in_any(pieces, point) == is_near(sofa, legs, point, 2) }
    }
}

pub fn Sofa.shape(self, legs: Legs) -> Shape? {
  claim if result is some(shape) { stands_for(shape, self, legs) }
  claim (result is not none)
    == (0 <= @height - @height_without_legs < @arm_height <= @height and @back_thickness <= @depth)

  if @problem() is not none { return none }
  height = if legs == :on { @height } else { @height_without_legs }
  (x, y, z) = (@length * mm_per_cm / 2, @depth * mm_per_cm / 2, height * mm_per_cm / 2)
  low = Point { x: -x, y: -y, z: -z }
  Shape {
    base: Cuboid { low, high: Point { x, y, z: z - (@height - @arm_height) * mm_per_cm } },
    back: Cuboid { low, high: Point { x, y: @back_thickness * mm_per_cm - y, z } },
    leg_height: (height - @height_without_legs) * mm_per_cm,
  }
}

pub fn Shape.parts(self) -> List<Cuboid> { [@base, @back] }

pub fn Shape.padded_parts(self) -> List<Cuboid> { @parts().map(part => part.grown(padding)) }

pub fn Shape.frame(self, pose: Pose) -> Frame {
  frame = pose.attitude.frame()
  var lowest = 0.0
  for corner in @parts().flat_map(corners_of) { lowest = min(lowest, frame.place(corner).z) }
  (x, y, z) = (F64(pose.x * mm_per_cm), F64(pose.y * mm_per_cm), F64(pose.z * mm_per_cm))
  Frame { ..frame, origin: Vector(x, y, z - lowest) }
}

// The padded boxes that are checked. A step is checked by wrapping a box's two positions in one
// convex outline, which would bulge at the sofa's waist as it turns. So each part is cut in two
// there.
pub fn Shape.pieces(self) -> List<Cuboid> {
  var pieces = List<Cuboid>()
  for part in @padded_parts() {
    Cuboid { low, high } = part
    pieces.push(Cuboid { low, high: Point { ..high, x: padding } })
    pieces.push(Cuboid { low: Point { ..low, x: -padding }, high })
  }

  pieces
}

pub fn Shape.corners(self, piece: Cuboid, pose: Pose) -> List<Point> {
  // A piece with no corners would be clear of everything.
  claim result.size == 8

  // Rounding comes before the move, so that the outline is the same wherever the sofa is.
  frame = @frame(Pose { ..pose, x: 0, y: 0, z: 0 })
  corners_of(piece).map(corner => {
    point = frame.place(corner).rounded()
    Point {
      x: point.x + pose.x * mm_per_cm,
      y: point.y + pose.y * mm_per_cm,
      z: point.z + pose.z * mm_per_cm,
    }
  })
}

// The square centimeter of the plan that a point of the sofa is over, and its level, rounded up.
pub fn Shape.locate(self, point: Point, pose: Pose) -> Point {
  at = @frame(Pose { attitude: pose.attitude, x: 0, y: 0 })
    .place(Vector.at(point))
    .times(1.0 / F64(mm_per_cm))

  // A point on the line between two squares goes to the one that's nearer the sofa's middle. So a
  // sofa that only touches the side of a step isn't over it.
  square = at.times(0.99999).rounded_down()
  Point { x: pose.x + square.x, y: pose.y + square.y, z: pose.z + at.rounded_up().z }
}

// A box that holds the sofa all through a step. It has no padding underneath, nor at the sides
// unless the sofa rotates, so it can tell touching a floor from going into it.
pub fn Shape.envelope(self, from: Pose, to: Pose) -> Cuboid {
  claim result.low.z == 10 * min(from.z, to.z)

  (before, after) = (@frame(from), @frame(to))
  var low = before.origin, high = before.origin
  for corner in @parts().flat_map(corners_of) {
    for at in [before.place(corner), after.place(corner)] {
      low = low.least(at)
      high = high.most(at)
    }
  }

  box = Cuboid { low: low.rounded_down(), high: high.rounded_up() }.grown(
    if from.attitude == to.attitude { 0 } else { padding }
  )
  Cuboid { ..box, low: Point { ..box.low, z: min(from.z, to.z) * mm_per_cm } }
}

// The whole centimeters of floor that the sofa is over.
pub fn Shape.footprint(self, pose: Pose) -> Rect {
  var footprint = Rect.between((pose.x, pose.y), (pose.x, pose.y))
  for corner in @pieces().flat_map(piece => @corners(piece, pose)) {
    (x, y) = (corner.x.floor_div(mm_per_cm), corner.y.floor_div(mm_per_cm))
    footprint = footprint.joined(Rect.between((x, y), (x + 1, y + 1)))
  }

  footprint
}

pub spec fn has_corners_in(room: Area, shape: Shape, pose: Pose) -> Bool {
  opaque
  every piece in shape.pieces() {
    every corner in shape.corners(piece, pose) {
      10 * room.x <= corner.x < 10 * (room.x + room.width)
        and 10 * room.y <= corner.y < 10 * (room.y + room.depth)
    }
  }
}

pub fn Shape.is_inside(self, room: Area, pose: Pose) -> Bool {
  claim result == has_corners_in(room, self, pose)

  @pieces().all(piece => {
    @corners(piece, pose)
      .all(it => room.rect().has(it.x.floor_div(mm_per_cm), it.y.floor_div(mm_per_cm)))
  })
}
