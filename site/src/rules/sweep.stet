// The space that the sofa passes through in one step, and what's in it.
import ./blocks { Block }
import ./pose { Attitude, Pose, Rotation }
import ./sofa { Shape }
import ./solid { Cuboid, Point, is_apart, is_beside, is_separated }
import ./vector { Frame, Vector }

// A direction is a vector of about this length, rounded.
pub const direction_length = 4096

pub fn swept_corners(shape: Shape, piece: Cuboid, from: Pose, to: Pose) -> List<Point> {
  shape.corners(piece, from) + shape.corners(piece, to)
}

// No piece of the sofa touches the block at any instant of the step. Or else it's a floor or a
// step, and the sofa does no more than touch it.
pub spec fn misses(shape: Shape, from: Pose, to: Pose, block: Block) -> Bool {
  (every piece in shape.pieces() {
    is_apart(shape.corners(piece, from) + shape.corners(piece, to), block.cuboid)
  })
    or (block.cause is :floor(_) | :threshold(_)
      and is_beside(shape.envelope(from, to), block.cuboid))
}

// Everything that the step might run into.
pub fn obstructions(blocks: [Block], shape: Shape, from: Pose, to: Pose) -> List<Block> {
  claim every block in blocks { result.has(block) or misses(shape, from, to, block) }

  axes = axes_to_try(from, to)
  directions = axes.flat_map(axis => [axis, Point { x: -axis.x, y: -axis.y, z: -axis.z }])
  outlines = shape.pieces().map(piece => swept_corners(shape, piece, from, to))
  envelope = shape.envelope(from, to)
  blocks.filter(block => {
    (not block.cause.is_underfoot() or envelope.reaches_into(block.cuboid))
      and not outlines.all(corners => is_separated(corners, block.cuboid, directions))
  })
}

// Corners are rounded, so a hairline gap may show along a rotation's axes and not along the sofa's
// own. It has to be able to go straight up or down to any level at which it could rotate.
fn axes_to_try(from: Pose, to: Pose) -> List<Point> {
  own = likely_axes(from.attitude, to.attitude)
  if from.z == to.z or from != Pose { ..to, z: from.z } { return own }
  nearby = Rotation.all.flat_map(it => [1, -1].filter_map(way => from.attitude.rotated(it, way)))
  own + nearby.flat_map(attitude => likely_axes(from.attitude, attitude))
}

// If two boxes are apart, the gap shows along an axis of one of them, or at right angles to an axis
// of each. The home's own axes come first, since they settle most blocks.
pub fn likely_axes(from: Attitude, to: Attitude) -> List<Point> {
  (square, before, after) = (Frame {}, from.frame(), to.frame())
  var axes = List<Point>()
  for frame in [square, before, after, before.toward(after, 0.5)] {
    for axis in frame.axes() { add_axis(edit axes, axis) }
    for axis in frame.axes() {
      for other in square.axes() { add_axis(edit axes, axis.cross(other)) }
    }
  }

  axes
}

fn add_axis(edit axes: List<Point>, vector: Vector) {
  if vector.length() < 0.001 { return }
  scaled = vector.times(F64(direction_length) / vector.length())
  if not axes.has(scaled.rounded()) and not axes.has(scaled.times(-1.0).rounded()) {
    axes.push(scaled.rounded())
  }
}
