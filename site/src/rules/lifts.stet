// When a route has the sofa off the floor.
import ./home { Home }
import ./levels { Tile, level_at, whole_surface }
import ./pose { Pose }
import ./sofa { Shape }

// It's lifted at the pose `from`, and is down again at the pose `to`.
pub data Lift { from: Int, to: Int }

pub fn lifts_in(home: Home, shape: Shape, poses: [Pose]) -> List<Lift> {
  floor = whole_surface(home)
  if floor.all(tile => tile.level == poses[0].z) and poses.all(it => it.z == poses[0].z) {
    return []
  }

  var lifts = List<Lift>(), from: Int? = none
  for i in 1..poses.size {
    if from is none and is_off_floor(floor, shape, poses[i]) { from = i - 1 }
    if from is some(start) and (is_down(home, floor, poses[i]) or i == poses.size - 1) {
      lifts.push(Lift { from: start, to: i })
      from = none
    }
  }

  lifts
}

// It has to be held as soon as its middle is over an edge.
fn is_off_floor(floor: [Tile], shape: Shape, pose: Pose) -> Bool {
  below = level_at(floor, pose.x, pose.y)
  if below is some(level) and level <= pose.z { return level < pose.z }
  footprint = shape.footprint(pose)
  not floor.any(tile => tile.level == pose.z and tile.rect.overlaps(footprint))
}

// Brushing a tread on the way isn't setting it down.
fn is_down(home: Home, floor: [Tile], pose: Pose) -> Bool {
  is_on_stairs = home.rooms.any(it => it.stairs is not none and it.rect().has(pose.x, pose.y))
  level_at(floor, pose.x, pose.y) == pose.z and (not is_on_stairs or is_on_a_room(home, pose))
}

fn is_on_a_room(home: Home, pose: Pose) -> Bool {
  home.rooms.any(it => it.stairs is none and it.level == pose.z and it.rect().has(pose.x, pose.y))
}
