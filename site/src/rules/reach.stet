// Whether the movers can still get at the sofa, from the floor or step below it.
import ./blocks { mm_per_cm }
import ./home { Home }
import ./levels { Tile, is_surface_of }
import ./measured_home { is_floor, is_over, is_underground }
import ./pose { Pose }
import ./rect { Rect }
import ./sofa { Shape }
import ./solid { Cuboid, Point, is_in_any }
import ./vector { Frame, Vector, corners_of }

// This is in centimeters.
pub const arms_reach = 100

// All through the step, one point of the sofa is within this many centimeters of whichever floor or
// step is straight below it. It's always over one, since it's never in a wall.
pub spec fn stays_within(distance: Int, home: Home, shape: Shape, from: Pose, to: Pose) -> Bool {
  opaque
  any point: Point {
    is_in_any([shape.base, shape.back], point)
      and passes_within(distance, home, shape.locate(point, from), shape.locate(point, to))
  }
}

spec fn passes_within(distance: Int, home: Home, from: Point, to: Point) -> Bool {
  opaque
  every x in min(from.x, to.x)..=max(from.x, to.x) {
    every y in min(from.y, to.y)..=max(from.y, to.y) {
      if is_floor(home, x, y) {
        any level: Int {
          is_underground(home, x, y, level - 1) and max(from.z, to.z) - level <= distance
        }
      }
    }
  }
}

// It's flat, with its middle on a floor that isn't a step.
pub spec fn is_at_rest(home: Home, pose: Pose) -> Bool {
  pose.attitude.tip == 0 and pose.attitude.roll == 0 and any room in home.rooms {
    room.stairs is none and is_over(room, pose.x, pose.y) and room.level == pose.z
  }
}

pub fn is_set_down(home: Home, pose: Pose) -> Bool {
  claim result == is_at_rest(home, pose)

  pose.attitude.stance() == :flat
    and home.rooms.any(
      it => it.stairs is none and it.rect().has(pose.x, pose.y) and it.level == pose.z
    )
}

// The squares of the plan that one point of the sofa may pass over, and the highest that it gets.
pub data Track { squares: Rect, level: Int }

pub fn Track.between(from: Point, to: Point) -> Track {
  ends = Rect.between((from.x, from.y), (to.x, to.y))
  Track {
    squares: Rect { ..ends, right: ends.right + 1, bottom: ends.bottom + 1 },
    level: max(from.z, to.z),
  }
}

pub fn Track.is_within(self, distance: Int, floor: [Tile]) -> Bool {
  floor.all(tile => tile.level >= @level - distance or not tile.rect.overlaps(@squares))
}

// The points are only suggestions. Poor ones can miss a hold, but can't invent one.
pub fn is_within(distance: Int, floor: [Tile], shape: Shape, from: Pose, to: Pose) -> Bool {
  claim every home: Home {
    if result and is_surface_of(floor, home) { stays_within(distance, home, shape, from, to) }
  }

  handholds(shape).any(point => is_held_by(point, distance, floor, shape, from, to))
    or floor.any(tile => {
      shape.parts().any(part => {
        lowest_over(tile.rect, part, [shape.frame(from), shape.frame(to)]) is some(point)
          and is_held_by(point, distance, floor, shape, from, to)
      })
    })
}

fn is_held_by(
  point: Point,
  distance: Int,
  floor: [Tile],
  shape: Shape,
  from: Pose,
  to: Pose,
) -> Bool {
  claim every home: Home {
    if result and is_surface_of(floor, home) { stays_within(distance, home, shape, from, to) }
  }

  if not shape.base.has(point) and not shape.back.has(point) { return false }
  is_path_within(distance, floor, shape.locate(point, from), shape.locate(point, to))
}

fn is_path_within(distance: Int, floor: [Tile], from: Point, to: Point) -> Bool {
  claim every home: Home {
    if result and is_surface_of(floor, home) { passes_within(distance, home, from, to) }
  }

  Track.between(from, to).is_within(distance, floor)
}

// Points all over the underside and the back. However the sofa is held, one of the first two is its
// lowest.
pub fn handholds(shape: Shape) -> List<Point> {
  Cuboid { low, high } = shape.base
  profile = [
    (low.y, low.z),
    (high.y, low.z),
    (low.y, shape.back.high.z),
    (high.y, high.z),
    (0, low.z),
    (low.y, 0),
  ]

  profile.flat_map(((y, z)) => [low.x, high.x, 0, low.x / 2, high.x / 2].map(x => Point {
    x,
    y,
    z,
  }))
}

// The lowest point of a part that's over the rectangle in each of the frames.
fn lowest_over(rect: Rect, part: Cuboid, frames: [Frame]) -> Point? {
  // Keeping a millimeter inside leaves room for rounding.
  (left, top) = (F64(rect.left * mm_per_cm + 1), F64(rect.top * mm_per_cm + 1))
  (right, bottom) = (F64(rect.right * mm_per_cm - 1), F64(rect.bottom * mm_per_cm - 1))
  corners = corners_of(part)
  var found = List<Vector>()
  for face in [[0, 1, 3, 2], [4, 5, 7, 6], [0, 1, 5, 4], [2, 3, 7, 6], [0, 2, 6, 4], [1, 3, 7, 5]] {
    var outline = face.map(i => corners[i])
    for frame in frames {
      outline = clipped(outline, it => frame.place(it).x - left)
      outline = clipped(outline, it => right - frame.place(it).x)
      outline = clipped(outline, it => frame.place(it).y - top)
      outline = clipped(outline, it => bottom - frame.place(it).y)
    }

    found.append(outline)
  }

  found.min_by(it => frames.sum(frame => frame.place(it).z))?.rounded()
}

// The part of a convex outline where `depth` isn't negative.
fn clipped(outline: [Vector], depth: fn(Vector) -> F64) -> List<Vector> {
  var kept = List<Vector>()
  for i, corner in outline {
    next = outline[(i + 1) % outline.size]
    (here, there) = (depth(corner), depth(next))
    if here >= 0.0 { kept.push(corner) }
    if (here >= 0.0) != (there >= 0.0) { kept.push(corner.toward(next, here / (here - there))) }
  }

  kept
}
