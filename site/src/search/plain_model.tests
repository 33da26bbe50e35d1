// A second opinion on routes, which shares no geometry with the page. It swings the sofa along true
// arcs, and asks of points all over its edges and faces whether they're in open air.
import ../rules/home { Home }
import ../rules/pose { Pose }
import ../rules/sofa { Legs, Sofa }

type Spot = (F64, F64, F64)

// Points on the sofa in centimeters from its middle, most closely spaced along its edges.
fn skin(sofa: Sofa, legs: Legs) -> List<Spot> {
  (length, depth) = (F64(sofa.length), F64(sofa.depth))
  height = F64(if legs == :on { sofa.height } else { sofa.height_without_legs })
  (arm, back) = (height - F64(sofa.height - sofa.arm_height), F64(sofa.back_thickness))
  profile = [(0.0, 0.0), (depth, 0.0), (depth, arm), (back, arm), (back, height), (0.0, height)]
  var spots = List<Spot>()
  for i, (y, z) in profile {
    (next_y, next_z) = profile[(i + 1) % 6]
    for across in 0..8 {
      slices = if across == 0 { 40 } else { 4 }
      for slice in 0..=slices {
        share = F64(across) / 8.0
        spots.push(
          (
            length * (F64(slice) / F64(slices) - 0.5),
            y + (next_y - y) * share - depth / 2.0,
            z + (next_z - z) * share - height / 2.0,
          )
        )
      }
    }
  }

  spots
}

fn mix(from: Int, to: Int, share: F64) -> F64 { F64(from) + F64(to - from) * share }

fn cos_and_sin(from: Int, to: Int, share: F64) -> (F64, F64) {
  radians = (3.0 * mix(from, from + (to - from + 60).floor_mod(120) - 60, share)).to_radians()
  (radians.cos(), radians.sin())
}

fn carried(spots: [Spot], from: Pose, to: Pose, share: F64) -> List<Spot> {
  roll = cos_and_sin(from.attitude.roll, to.attitude.roll, share)
  tip = cos_and_sin(from.attitude.tip, to.attitude.tip, share)
  turn = cos_and_sin(from.attitude.turn, to.attitude.turn, share)
  var lowest = 0.0, turned = List<Spot>()
  for (x, y, z) in spots {
    (side, up) = (y * roll.0 - z * roll.1, y * roll.1 + z * roll.0)
    (ahead, height) = (x * tip.0 - up * tip.1, x * tip.1 + up * tip.0)
    turned.push((ahead * turn.0 - side * turn.1, ahead * turn.1 + side * turn.0, height))
    lowest = min(lowest, height)
  }

  turned.map(
    ((x, y, z)) => (x + mix(from.x, to.x, share), y + mix(from.y, to.y, share), z - lowest)
  )
}

pub fn stays_in_open_air(
  home: Home,
  sofa: Sofa,
  legs: Legs,
  doors_off: [Size],
  poses: [Pose],
) -> Bool {
  open = home.rooms.map(room => (room.rect(), room.height))
    + home.openings().map(opening => (opening.rect, home.doors[opening.door].height))
  var solid = home.obstacles.map(obstacle => (obstacle.rect(), obstacle.height))
  for index, door in home.doors {
    if home.leaf(index) is some(leaf) and not doors_off.has(index) {
      solid.push((leaf, door.height))
    }
  }

  spots = skin(sofa, legs)
  for i in 1..poses.size {
    for (x, y, z) in [0.5, 1.0].flat_map(share => carried(spots, poses[i - 1], poses[i], share)) {
      (column, row) = (x.floor().to_int_clamped(), y.floor().to_int_clamped())
      if not open.any(((rect, height)) => rect.has(column, row) and z < F64(height)) {
        return false
      }

      if solid.any(((rect, height)) => rect.has(column, row) and z < F64(height)) { return false }
    }
  }

  true
}
