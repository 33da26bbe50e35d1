// The search sees each solid as its shadows: the stretches of a few axes that it covers. Two solids
// are apart if their shadows are apart on any one axis.
import ../rules/pose { Attitude, Pose }
import ../rules/sofa { Shape }
import ../rules/solid { Cuboid }
import ../rules/sweep { direction_length, likely_axes }
import ../rules/vector { Vector }

// These are in millimeters.
pub data Shadow { low: F64, high: F64 }

// These are the axes that a Route tries. Even so, a slide that's barely clear here can fail there,
// which is what `safe_margin` is for.
pub fn axes_for(from: Attitude, to: Attitude) -> List<Vector> {
  likely_axes(from, to).map(axis => Vector.at(axis).times(1.0 / F64(direction_length)))
}

pub fn Shadow.of_block(cuboid: Cuboid, axis: Vector) -> Shadow {
  (low, high) = (Vector.at(cuboid.low), Vector.at(cuboid.high))
  middle = axis.dot(low.plus(high)) / 2.0
  reach = Vector(axis.x.abs(), axis.y.abs(), axis.z.abs()).dot(high.minus(low)) / 2.0
  Shadow { low: middle - reach, high: middle + reach }
}

// A piece's shadow on each axis, when the sofa is over the origin.
pub fn piece_shadows(
  shape: Shape,
  piece: Cuboid,
  attitude: Attitude,
  axes: [Vector],
) -> List<Shadow> {
  corners = shape.corners(piece, Pose { x: 0, y: 0, attitude }).map(Vector.at)
  axes.map(axis => {
    var shadow = Shadow { low: F64.infinity(), high: -F64.infinity() }
    for corner in corners {
      shadow.low = min(shadow.low, axis.dot(corner))
      shadow.high = max(shadow.high, axis.dot(corner))
    }

    shadow
  })
}

pub fn Shadow.joined(self, other: Shadow) -> Shadow {
  Shadow { low: min(@low, other.low), high: max(@high, other.high) }
}

pub fn Shadow.moved(self, by: F64) -> Shadow { Shadow { low: @low + by, high: @high + by } }
