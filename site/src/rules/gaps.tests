import random
import ../search/plain_model { Air, distance_from, skin_during }
import ./blocks { blocks_of }
import ./drawn { drawn_attitude, drawn_home, drawn_sofa }
import ./sofa { Legs }
import ./sweep { obstructions }

test "a gap is the distance to its spot, and the plain model finds nothing nearer" (
  seed: u32,
  legs: Legs,
) {
  set_time_limit(120s)
  var rng = random.new(seed)
  sofa = drawn_sofa(edit rng)
  home = drawn_home(edit rng, sofa)
  (air, blocks) = (Air(home, []), blocks_of(home))
  shape = sofa.shape(legs) else panic("the sofa is possible")
  for room in home.rooms {
    (x, y) = room.rect().middle()
    pose = Pose { x: x + rng.below(10), y: y - rng.below(10), attitude: drawn_attitude(edit rng) }
    if not obstructions(blocks, shape, pose, pose).is_empty() { continue }
    Gap { millimeters, cause, spot } = gap_at(blocks, shape, pose)
    expect blocks.any(
      it => it.cause == cause
        and spot.clamped(Vector.at(it.cuboid.low), Vector.at(it.cuboid.high)) == spot
    )

    // A gap is rounded to the nearest millimeter.
    centimeters = distance_from(sofa, legs, pose, (spot.x / 10.0, spot.y / 10.0, spot.z / 10.0))
    expect (10.0 * centimeters - F64(millimeters)).abs() < 0.55
    for at in skin_during(sofa, legs, pose, pose, 0.0) {
      ways = Frame {}.axes() + [Vector(rng.normal(), rng.normal(), rng.normal())]
      for way in ways {
        for sign in [-1.0, 1.0] {
          reach = way.times(sign * (centimeters - 0.01) / way.length())

          // The floor isn't a gap.
          expect air.has((at.0 + reach.x, at.1 + reach.y, max(0.0, at.2 + reach.z)))
        }
      }
    }
  }
}
