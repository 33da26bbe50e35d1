import ../rules/fixtures { loveseat, with_legs }
import ../rules/pose { Pose }
import ../rules/sofa { Legs, Measure, Sofa }
import ../rules/vector { Vector, corners_of }
import ./bricks { camera_at, faces_of }

fn holds(outer: Cuboid, inner: Cuboid) -> Bool {
  corners_of(inner).all(it => it.clamped(Vector.at(outer.low), Vector.at(outer.high)) == it)
}

test "nothing is drawn outside the shape that's checked" (
  length: Measure,
  depths: (Measure, Measure),
  heights: (Measure, Measure, Measure),
  legs: Legs,
) {
  sorted = [heights.0, heights.1, heights.2].sorted()
  sofa = Sofa {
    length,
    depth: max(depths.0, depths.1),
    back_thickness: min(depths.0, depths.1),
    height: sorted[2],
    arm_height: sorted[1],
    height_without_legs: sorted[2] - sorted[0] + 1,
  }

  shape = sofa.shape(legs) else panic("it's a possible sofa")
  for (_, part) in upholstery(shape) { expect holds(shape.base, part) or holds(shape.back, part) }
}

test "from above, the legs are painted before the arms that hide them" {
  shape = with_legs(loveseat)
  faces = faces_of(sofa_bricks(shape, shape.frame(Pose { x: 0, y: 0 })), camera_at(0.0, 90.0))
  last_leg = faces.find_last_where(face => face.material == :wood) else panic("it has legs")
  expect faces[last_leg..].any(face => face.material == :fabric)
}
