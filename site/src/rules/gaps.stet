// Measures how near the sofa comes to anything but a floor or a step.
import ./blocks { Block, Cause }
import ./pose { Pose }
import ./sofa { Shape }
import ./solid { Cuboid }
import ./vector { Frame, Vector, corners_of, whole }

// `spot` is the point of the block that's nearest to the sofa.
pub data Gap { millimeters: Int, cause: Cause, spot: Vector }

pub fn Gap.width(self) -> Text { "{@millimeters / 10}.{@millimeters % 10} cm" }

data Contact { distance: F64, spot: Vector }

pub fn gap_at(blocks: [Block], shape: Shape, pose: Pose) -> Gap {
  gap_in(blocks, shape, shape.frame(pose))
}

pub fn gap_in(blocks: [Block], shape: Shape, frame: Frame) -> Gap {
  claim result.cause is not :floor(_) | :threshold(_)

  var nearest = Contact { distance: F64.infinity(), spot: frame.origin }, cause = Cause.wall
  for part in shape.parts() {
    corners = corners_of(part).map(corner => frame.place(corner))
    for block in blocks {
      if block.cause.is_underfoot() { continue }
      if least_distance(corners, block.cuboid) >= nearest.distance { continue }
      for contact in contacts(frame, part, corners, block.cuboid) {
        if contact.distance >= nearest.distance { continue }
        nearest = contact
        cause = block.cause
      }
    }
  }

  Gap { millimeters: whole(nearest.distance), cause, spot: nearest.spot }
}

// A quick low estimate, which spares measuring the blocks that are far away.
pub fn least_distance(corners: [Vector], cuboid: Cuboid) -> F64 {
  var low = corners[0], high = corners[0]
  for corner in corners {
    low = low.least(corner)
    high = high.most(corner)
  }

  spot = nearest_in(cuboid, low)
  spot.minus(spot.clamped(low, high)).length()
}

// Two boxes are nearest either on an edge of the first, or at a corner of the second.
fn contacts(frame: Frame, part: Cuboid, corners: [Vector], block: Cuboid) -> List<Contact> {
  // Unless the part hangs lower than the block, its edges come as near as the block's foot does.
  is_lower = corners.any(it => it.z < F64(block.low.z) - 0.5)
  var found = corners_of(block)[if is_lower { 0 } else { 4 }..].map(spot => {
    Contact { distance: contact_with(part, frame.local(spot)).distance, spot }
  })

  for i in 0..8 {
    for bit in [1, 2, 4] {
      if (i & bit) == 0 {
        found.push(edge_contact(corners[i], corners[i + bit], block))
      }
    }
  }

  found
}

// The distance falls and then rises along an edge, so a ternary search finds its least.
fn edge_contact(start: Vector, end: Vector, block: Cuboid) -> Contact {
  var from = start, to = end
  for _ in 0..28 {
    (near, far) = (from.toward(to, 1.0 / 3.0), from.toward(to, 2.0 / 3.0))
    if contact_with(block, near).distance <= contact_with(block, far).distance {
      to = far
    } else {
      from = near
    }
  }

  contact_with(block, from)
}

fn contact_with(cuboid: Cuboid, point: Vector) -> Contact {
  spot = nearest_in(cuboid, point)
  Contact { distance: spot.minus(point).length(), spot }
}

fn nearest_in(cuboid: Cuboid, point: Vector) -> Vector {
  point.clamped(Vector.at(cuboid.low), Vector.at(cuboid.high))
}
