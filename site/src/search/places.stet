// Where the sofa can be set down in a room.
import ../rules/blocks { blocks_of }
import ../rules/home { Home }
import ../rules/pose { Attitude, Pose, full_turn, quarter_turn }
import ../rules/rect { Rect }
import ../rules/sofa { Shape }
import ./barriers { Run, Space, free_runs }

// A place has this many millimeters round it if it can, so that it isn't the tightest moment.
const elbow_room = 100

// The positions, edges included, at which the sofa is wholly inside the room.
pub fn positions_inside(room: Rect, shape: Shape, attitude: Attitude) -> Rect {
  footprint = shape.footprint(Pose { x: 0, y: 0, attitude })
  Rect {
    left: room.left - footprint.left,
    top: room.top - footprint.top,
    right: room.right - footprint.right,
    bottom: room.bottom - footprint.bottom,
  }
}

pub fn resting_place(space: Space, room: Rect, attitude: Attitude) -> Pose? {
  roomy = nearest_middle(Space { ..space, margin: elbow_room }, room, attitude)
  if roomy is none { nearest_middle(space, room, attitude) } else { roomy }
}

fn nearest_middle(space: Space, room: Rect, attitude: Attitude) -> Pose? {
  inside = positions_inside(room, space.shape, attitude)
  if inside.left > inside.right { return none }
  barriers = space.barriers(attitude, attitude)
  (middle_x, middle_y) = room.middle()
  var places = List<Pose>()
  for y in inside.top..=inside.bottom {
    for run in free_runs(barriers, y, Run { first: inside.left, last: inside.right }) {
      places.push(Pose { x: run.nearest(middle_x), y, attitude })
    }
  }

  places.min_by(place => (place.x - middle_x).abs() + (place.y - middle_y).abs())
}

// The ways that the sofa can wait in the first room, flat and square to its walls.
pub fn starting_poses(home: Home, shape: Shape) -> List<Pose> {
  var space = Space { blocks: blocks_of(home), shape }
  room = home.rooms[home.start].rect()
  for margin in [elbow_room, 0] {
    space.margin = margin
    var poses = List<Pose>()
    for turn in 0..full_turn by quarter_turn {
      if nearest_middle(space, room, Attitude { turn }) is some(pose) { poses.push(pose) }
    }

    if not poses.is_empty() { return poses }
  }

  []
}
