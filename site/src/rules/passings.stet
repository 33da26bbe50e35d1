// The doorways, stairs and obstacles that a route goes through or over.
import ./blocks { Block, Cause, extent }
import ./home { Area, Home, Opening }
import ./levels { treads }
import ./lifts { Lift }
import ./pose { Pose }
import ./rect { Rect }
import ./sofa { Shape }
import ./sweep { obstructions }

// Something that's passed in the step that ends at the pose `at`, as in "over" and "Sill".
pub data Passing { at: Int, way: Text, name: Text }

// The doorways between the poses `from` and `to`. Going in and straight back out doesn't count.
pub fn doors_passed(home: Home, poses: [Pose], from: Int, to: Int) -> List<Passing> {
  openings = home.openings()
  var doors = List<Passing>()
  for i in from + 1..=to {
    opening = openings.first_where(it => crosses(home, it, poses[i - 1], poses[i])) else continue
    name = home.door_name(opening.door)
    if doors.last()?.name == name {
      _ = doors.pop()
    } else {
      doors.push(Passing { at: i, way: "through", name })
    }
  }

  doors
}

fn crosses(home: Home, opening: Opening, from: Pose, to: Pose) -> Bool {
  (rect, (x, y)) = (opening.rect, opening.rect.middle())
  if home.doors[opening.door].side.is_horizontal() {
    rect.left <= to.x <= rect.right and (from.y < y) != (to.y < y)
  } else {
    rect.top <= to.y <= rect.bottom and (from.x < x) != (to.x < x)
  }
}

// The obstacles and stairs that the sofa is carried over, and any floor that's higher or lower than
// both ends of the lift. Each is given once for each time that the sofa is above it.
pub fn things_carried_over(home: Home, shape: Shape, poses: [Pose], lift: Lift) -> List<Passing> {
  (from, to) = (poses[lift.from].z, poses[lift.to].z)
  var columns = List<Block>()
  for index, obstacle in home.obstacles {
    columns.push(Block(:obstacle(index), obstacle.rect(), -extent, extent))
  }

  for index, room in home.rooms {
    if room.stairs is not none or room.level > max(from, to) or room.level < min(from, to) {
      columns.push(Block(:floor(index), room.rect(), -extent, extent))
    }
  }

  below = poses[lift.from..lift.to + 1].map(
    pose => obstructions(columns, shape, pose, pose).map(it => it.cause)
  )
  var passings = List<Passing>()
  for first, causes in below {
    for cause in causes {
      if first > 0 and below[first - 1].has(cause) { continue }
      count = below[first..].find_where(it => not it.has(cause)) else (below.size - first)
      start = lift.from + first
      if passing_of(home, cause, poses, max(start - 1, lift.from), start + count - 1) is some(it) {
        passings.push(it)
      }
    }
  }

  passings
}

// The sofa is above it from just after the pose `from`, until the pose `to`.
fn passing_of(home: Home, cause: Cause, poses: [Pose], from: Int, to: Int) -> Passing? {
  at = max(from + 1, (from + to + 1) / 2)
  :floor(index) = cause else return Passing { at, way: "over", name: cause.describe(home) }
  (room, name) = (home.rooms[index], home.room_name(index))

  // A room is only named if the sofa's middle is over it. A sofa that's longer than a flight may
  // be held level over all of it, so it's where the middle goes that says which way that is.
  var inside = List<Int>()
  for i in from..=to {
    if room.rect().has(poses[i].x, poses[i].y) { inside.push(i) }
  }

  (first, last) =
    (poses[max(0, (try inside.first()) - 1)], poses[min(poses.size - 1, (try inside.last()) + 1)])
  Passing { at: max(from + 1, inside[inside.size / 2]), way: way_over(room, first, last), name }
}

// The poses are those just before and just after the sofa's middle is in the room.
fn way_over(room: Area, before: Pose, after: Pose) -> Str {
  if room.stairs is none { return "over" }
  climb = step_nearest(room, after) - step_nearest(room, before)
  if climb > 0 { "up" } else if climb < 0 { "down" } else { "over" }
}

// The level of the tread that's beside or below the sofa's middle, or of either end of the flight.
fn step_nearest(room: Area, pose: Pose) -> Int {
  up = room.stairs?.up else return room.level
  spot = Rect { left: pose.x, top: pose.y, right: pose.x + 1, bottom: pose.y + 1 }
  treads(room)
      .last_where(it => (spot.edge(up) - it.rect.edge(up.opposite())) * up.outward() > 0)?.level
    else room.level
}
