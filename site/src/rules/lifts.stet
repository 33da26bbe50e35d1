// When a route has the sofa off the floor, and what it passes over meanwhile.
import ./blocks { Block, Cause, extent }
import ./home { Area, Home }
import ./levels { Tile, level_at, treads, whole_surface }
import ./pose { Pose }
import ./rect { Rect }
import ./sofa { Shape }
import ./sweep { obstructions }

// It's lifted at the pose `from`, and is down again at the pose `to`.
pub data Lift { from: Int, to: Int }

pub fn lifts_in(home: Home, shape: Shape, poses: [Pose]) -> List<Lift> {
  floor = whole_surface(home)
  if floor.all(tile => tile.level == poses[0].z) and poses.all(it => it.z == poses[0].z) {
    return []
  }

  var lifts = List<Lift>(), from: Int? = none
  for i in 1..poses.size {
    if from is none and is_off_floor(floor, shape, poses[i]) { from = i - 1 }
    if from is some(start) and (is_down(home, floor, poses[i]) or i == poses.size - 1) {
      lifts.push(Lift { from: start, to: i })
      from = none
    }
  }

  lifts
}

// It has to be held as soon as its middle is over an edge.
fn is_off_floor(floor: [Tile], shape: Shape, pose: Pose) -> Bool {
  below = level_at(floor, pose.x, pose.y)
  if below is some(level) and level <= pose.z { return level < pose.z }
  footprint = shape.footprint(pose)
  not floor.any(tile => tile.level == pose.z and tile.rect.overlaps(footprint))
}

// Brushing a tread on the way isn't setting it down.
fn is_down(home: Home, floor: [Tile], pose: Pose) -> Bool {
  is_on_stairs = home.rooms.any(it => it.stairs is not none and it.rect().has(pose.x, pose.y))
  level_at(floor, pose.x, pose.y) == pose.z and (not is_on_stairs or is_on_a_room(home, pose))
}

fn is_on_a_room(home: Home, pose: Pose) -> Bool {
  home.rooms.any(it => it.stairs is none and it.level == pose.z and it.rect().has(pose.x, pose.y))
}

// Something that's passed in the step that ends at the pose `at`, as in "over" and "Sill".
pub data Passing { at: Int, way: Text, name: Text }

// The obstacles and stairs that the sofa is carried over, and any floor that's higher or lower than
// both ends of the lift. Each is given once for each time that the sofa is above it.
pub fn passings_in(home: Home, shape: Shape, poses: [Pose], lift: Lift) -> List<Passing> {
  (from, to) = (poses[lift.from].z, poses[lift.to].z)
  var columns = List<Block>()
  for index, obstacle in home.obstacles {
    columns.push(Block(:obstacle(index), obstacle.rect(), -extent, extent))
  }

  for index, room in home.rooms {
    if room.stairs is not none or room.level > max(from, to) or room.level < min(from, to) {
      columns.push(Block(:floor(index), room.rect(), -extent, extent))
    }
  }

  below = poses[lift.from..lift.to + 1].map(
    pose => obstructions(columns, shape, pose, pose).map(it => it.cause)
  )
  var passings = List<Passing>()
  for first, causes in below {
    for cause in causes {
      if first > 0 and below[first - 1].has(cause) { continue }
      count = below[first..].find_where(it => not it.has(cause)) else (below.size - first)
      start = lift.from + first
      if passing_of(home, cause, poses, max(start - 1, lift.from), start + count - 1) is some(it) {
        passings.push(it)
      }
    }
  }

  passings
}

// The sofa is above it from just after the pose `from`, until the pose `to`.
fn passing_of(home: Home, cause: Cause, poses: [Pose], from: Int, to: Int) -> Passing? {
  at = max(from + 1, (from + to + 1) / 2)
  :floor(index) = cause else return Passing { at, way: "over", name: cause.describe(home) }
  (room, name) = (home.rooms[index], home.room_name(index))

  // A room is only named if the sofa's middle is over it. A sofa that's longer than a flight may
  // be held level over all of it, so it's where the middle goes that says which way that is.
  var inside = List<Int>()
  for i in from..=to {
    if room.rect().has(poses[i].x, poses[i].y) { inside.push(i) }
  }

  (first, last) =
    (poses[max(0, (try inside.first()) - 1)], poses[min(poses.size - 1, (try inside.last()) + 1)])
  Passing { at: max(from + 1, inside[inside.size / 2]), way: way_over(room, first, last), name }
}

// The poses are those just before and just after the sofa's middle is in the room.
fn way_over(room: Area, before: Pose, after: Pose) -> Str {
  if room.stairs is none { return "over" }
  climb = step_nearest(room, after) - step_nearest(room, before)
  if climb > 0 { "up" } else if climb < 0 { "down" } else { "over" }
}

// The level of the tread that's beside or below the sofa's middle, or of either end of the flight.
fn step_nearest(room: Area, pose: Pose) -> Int {
  up = room.stairs?.up else return room.level
  spot = Rect { left: pose.x, top: pose.y, right: pose.x + 1, bottom: pose.y + 1 }
  treads(room)
      .last_where(it => (spot.edge(up) - it.rect.edge(up.opposite())) * up.outward() > 0)?.level
    else room.level
}
