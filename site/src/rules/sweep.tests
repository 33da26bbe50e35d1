// The proofs take a step's corners as given, since they come from sines and cosines. This checks
// that they, and the padding, really do enclose the sofa as it swings along its true arc.
import random
import ../search/plain_model { skin_during }
import ./drawn { drawn_attitude, drawn_sofa }
import ./pose { Rotation }
import ./sofa { Legs, Sofa }

// Its corners follow the widest arcs.
const largest = Sofa {
  length: 400,
  depth: 400,
  height: 400,
  height_without_legs: 400,
  arm_height: 400,
  back_thickness: 400,
}

fn reach(points: [Vector], way: Vector) -> F64 {
  var farthest = -F64.infinity()
  for point in points { farthest = max(farthest, point.dot(way)) }
  farthest / way.length()
}

test "the outline that's checked reaches past the swinging sofa, along each axis that's tried" (
  seed: u32,
  legs: Legs,
  rotation: Rotation,
) {
  set_time_limit(120s)
  var rng = random.new(seed)
  sofa = if rng.chance(0.3) { largest } else { drawn_sofa(edit rng) }
  shape = sofa.shape(legs) else panic("the sofa is possible")
  from = Pose {
    x: rng.below(8000) - 3000,
    y: rng.below(8000) - 3000,
    z: rng.below(5000) - 2000,
    attitude: drawn_attitude(edit rng),
  }

  slid = if rng.chance(0.5) {
    from
  } else {
    from.slid(rng.below(7) - 3, rng.below(7) - 3).raised(rng.below(7) - 3)
  }

  to = slid.rotated(rotation, 2 * rng.below(2) - 1) else slid
  outline = shape.pieces().flat_map(piece => swept_corners(shape, piece, from, to)).map(Vector.at)
  skin = [0.0, 0.25, 0.5, 0.75, 1.0]
    .flat_map(share => skin_during(sofa, legs, from, to, share))
    .map(((x, y, z)) => Vector(x, y, z).times(10.0))
  Cuboid { low, high } = shape.envelope(from, to)
  expect skin.all(it => it.clamped(Vector.at(low), Vector.at(high)).minus(it).length() < 0.00001)
  for axis in likely_axes(from.attitude, to.attitude) {
    for way in [Vector.at(axis), Vector.at(axis).times(-1.0)] {
      // The padding is 3.5 mm at a corner, and rounding can add 0.9.
      expect 0.0 < reach(outline, way) - reach(skin, way) < 4.4
    }
  }
}
