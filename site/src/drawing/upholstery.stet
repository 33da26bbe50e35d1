// Dresses a sofa's shape with arms, cushions and legs, all of which stay inside that shape.
import ../rules/sofa { Shape }
import ../rules/solid { Cuboid, Point }
import ../rules/vector { Frame }
import ./bricks { Brick, Material }

// These are in millimeters.
const usual_cushion = 600
const widest_arm = 160
const widest_leg = 60

fn spanning(x: (Int, Int), y: (Int, Int), z: (Int, Int)) -> Cuboid {
  Cuboid { low: Point { x: x.0, y: y.0, z: z.0 }, high: Point { x: x.1, y: y.1, z: z.1 } }
}

fn upholstery(shape: Shape) -> List<(Material, Cuboid)> {
  Cuboid { low, high } = shape.base
  (back, top, underside) = (shape.back.high.y, shape.back.high.z, low.z + shape.leg_height)
  inner = high.x - min(widest_arm, high.x / 4)
  (deck, seat) =
    (underside + (high.z - underside) * 2 / 5, underside + (high.z - underside) * 7 / 10)
  padding = (low.y + back) / 2
  var parts: List<(Material, Cuboid)> = [
    (:fabric, spanning((low.x, high.x), (low.y, padding), (underside, top))),
    (:fabric, spanning((-inner, inner), (padding, high.y), (underside, deck))),
  ]

  for arm in [(low.x, -inner), (inner, high.x)] {
    parts.push((:fabric, spanning(arm, (padding, back), (underside, top))))
    parts.push((:fabric, spanning(arm, (back, high.y), (underside, high.z))))
  }

  count = max(1, (2 * inner + usual_cushion / 2) / usual_cushion)
  for i in 0..count {
    place = (2 * inner * i / count - inner, 2 * inner * (i + 1) / count - inner)
    parts.push((:cushion, spanning(place, (padding, high.y), (deck, seat))))
    parts.push((:cushion, spanning(place, (padding, back), (seat, top))))
  }

  parts + legs(shape).map(leg => (Material.wood, leg))
}

fn legs(shape: Shape) -> List<Cuboid> {
  if shape.leg_height == 0 { return [] }
  Cuboid { low, high } = shape.base
  size = min(widest_leg, min(high.x, high.y))
  var found = List<Cuboid>()
  for x in [low.x, high.x - size] {
    for y in [low.y, high.y - size] {
      found.push(spanning((x, x + size), (y, y + size), (low.z, low.z + shape.leg_height)))
    }
  }

  found
}

pub fn sofa_bricks(shape: Shape, frame: Frame) -> List<Brick> {
  upholstery(shape).map(((material, cuboid)) => Brick(material, cuboid, frame: frame))
}
