// Where the sofa can be set down in a room.
import ../rules/home { Home }
import ../rules/pose { Attitude, Pose, full_turn, quarter_turn }
import ../rules/reach { is_set_down }
import ../rules/rect { Rect }
import ../rules/sofa { Shape }
import ./barriers { Run, barriers_in, free_runs }
import ./space { Space }

// A place has this many millimeters round it if it can, so that it isn't the tightest moment.
const elbow_room = 100

// The positions, edges included, at which the sofa is wholly inside the room.
pub fn positions_inside(room: Rect, shape: Shape, attitude: Attitude) -> Rect {
  footprint = shape.footprint(Pose { x: 0, y: 0, attitude })
  Rect {
    left: room.left - footprint.left,
    top: room.top - footprint.top,
    right: room.right - footprint.right,
    bottom: room.bottom - footprint.bottom,
  }
}

pub fn resting_place(space: Space, room: Rect, attitude: Attitude) -> Pose? {
  roomy = nearest_middle(Space { ..space, margin: elbow_room }, room, attitude)
  if roomy is none { nearest_middle(space, room, attitude) } else { roomy }
}

fn nearest_middle(space: Space, room: Rect, attitude: Attitude) -> Pose? {
  inside = positions_inside(room, space.shape, attitude)
  if inside.left > inside.right { return none }
  barriers = barriers_in(space, attitude, attitude)
  (middle_x, middle_y) = room.middle()
  var places = List<Pose>()
  for y in inside.top..=inside.bottom {
    for run in free_runs(barriers, y, Run { first: inside.left, last: inside.right }) {
      places.push(Pose { x: run.nearest(middle_x), y, z: space.level, attitude })
    }
  }

  places.min_by(place => (place.x - middle_x).abs() + (place.y - middle_y).abs())
}

// The levels that the sofa might rest at in a room: its own, and then those of any higher rooms
// that overlap it. Stairs have none.
pub fn resting_levels(home: Home, index: Size) -> List<Int> {
  room = home.rooms[index]
  if room.stairs is not none { return [] }
  var levels: List<Int> = [room.level]
  for other in home.rooms {
    is_platform =
      other.stairs is none and other.level > room.level and other.rect().overlaps(room.rect())
    if is_platform and not levels.has(other.level) { levels.push(other.level) }
  }

  levels
}

// The ways that the sofa can wait in the first room, flat and square to its walls.
pub fn starting_poses(home: Home, shape: Shape) -> List<Pose> {
  for level in resting_levels(home, home.start) {
    poses = square_poses(Space.on_level(home, shape, [], level), home.rooms[home.start].rect())
      .filter(pose => is_set_down(home, pose))
    if not poses.is_empty() { return poses }
  }

  []
}

fn square_poses(take space: Space, room: Rect) -> List<Pose> {
  for margin in [elbow_room, 0] {
    space.margin = margin
    var poses = List<Pose>()
    for turn in 0..full_turn by quarter_turn {
      if nearest_middle(space, room, Attitude { turn }) is some(pose) { poses.push(pose) }
    }

    if not poses.is_empty() { return poses }
  }

  []
}
