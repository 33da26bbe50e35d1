// The harms that a typed number could do to a plan, for the claims alone.
import ../rules/home { Area, Home }
import ./items { is_moved, stays_on_plan }
import ./measurements { Objection }
import ./remeasure { are_in_one_wall, room_behind, wall_thickness }

// They overlap, or touch along more than a corner.
spec fn are_one_space(one: Area, other: Area) -> Bool {
  across = min(one.x + one.width, other.x + other.width) - max(one.x, other.x)
  down = min(one.y + one.depth, other.y + other.depth) - max(one.y, other.y)
  across >= 0 and down >= 0 and across + down > 0
}

pub spec fn opens_no_wall(before: Home, after: Home) -> Bool {
  after.rooms.size == before.rooms.size and every i, one in after.rooms {
    every j, other in after.rooms {
      if are_one_space(one, other) { are_one_space(before.rooms[i], before.rooms[j]) }
    }
  }
}

// `measured` is the doorway that the number is for, if any. Its own wall may change, since even a
// new position can lead it to another room.
pub spec fn thins_no_other_wall(before: Home, after: Home, measured: Size?) -> Bool {
  opaque
  every door, _ in before.doors {
    if wall_thickness(before, door) is some(was) and wall_thickness(after, door) is some(now) {
      now >= was or (measured is some(own) and are_in_one_wall(before, own, door))
    }
  }
}

// A doorway that has no room behind it, before or after, leads nowhere and not elsewhere.
pub spec fn leads_no_doorway_elsewhere(before: Home, after: Home) -> Bool {
  opaque
  after.doors.size == before.doors.size and every door, doorway in before.doors {
    after.doors[door].room == doorway.room
      and if room_behind(before, door) is some(was) and room_behind(after, door) is some(now) {
        now == was
      }
  }
}

spec fn travel(before: Home, after: Home, room: Size) -> (Int, Int) {
  was = before.rooms.get(room) else return (0, 0)
  now = after.rooms.get(room) else return (0, 0)
  (now.x - was.x, now.y - was.y)
}

// Two rooms that touch go the same way. So do two that share a doorway, except that its wall may
// change, so long as they still share it. `own` are the rooms that the number is for.
pub spec fn shifts_no_other_rooms(before: Home, after: Home, own: [Size]) -> Bool {
  opaque
  (every i, one in before.rooms {
    every j, other in before.rooms {
      if are_one_space(one, other) and not own.has(i) and not own.has(j) {
        travel(before, after, i) == travel(before, after, j)
      }
    }
  }) and every index, door in before.doors {
    if room_behind(before, index) is some(behind) and not own.has(door.room) and not own.has(behind) {
      (one, other) = (travel(before, after, door.room), travel(before, after, behind))
      room_behind(after, index) is not none
        and if door.side is :north | :south { one.0 == other.0 } else { one.1 == other.1 }
    }
  }
}

// One room is to be this much wider and deeper, or less if the number is negative.
pub spec data Growth { room: Size, wider: Int, deeper: Int }

pub spec fn growth_to(room: Area, home: Home, index: Size) -> Growth {
  was = home.rooms.get(index) else room
  Growth { room: index, wider: room.width - was.width, deeper: room.depth - was.depth }
}

// How far east and south another room has to go, to stay as far from the walls that move.
pub spec fn way_to_make(home: Home, growth: Growth, other: Area) -> (Int, Int) {
  room = home.rooms.get(growth.room) else return (0, 0)
  (
    if other.x >= room.x + room.width { growth.wider } else { 0 },
    if other.y >= room.y + room.depth { growth.deeper } else { 0 },
  )
}

// `after` has the room at its new size, and the others either making way or where they were.
pub spec fn is_resized(before: Home, after: Home, growth: Growth, makes_way: Bool) -> Bool {
  after.doors == before.doors
    and after.rooms.size == before.rooms.size
    and every i, was in before.rooms {
      (east, south) = if makes_way { way_to_make(before, growth, was) } else { (0, 0) }
      (wider, deeper) = if i == growth.room { (growth.wider, growth.deeper) } else { (0, 0) }
      now = after.rooms[i]
      now.x == was.x + east
        and now.y == was.y + south
        and now.width == was.width + wider
        and now.depth == was.depth + deeper
    }
}

// No wall is opened or thinned if the room is resized alone, or else if the others make way. They
// take their obstacles along, so for that none may be too near the edge of the plan.
pub spec fn is_harmless(home: Home, growth: Growth) -> Bool {
  opaque
  can_move = every obstacle in home.obstacles {
    stays_on_plan(obstacle, (growth.wider, growth.deeper))
  }

  any after: Home {
    (is_resized(home, after, growth, false) or (can_move and is_resized(home, after, growth, true)))
      and opens_no_wall(home, after)
      and thins_no_other_wall(home, after, none)
  }
}

pub spec fn is_true_of(objection: Objection, home: Home, growth: Growth) -> Bool {
  opaque
  match objection {
    :off_the_plan => any other in home.rooms {
      not stays_on_plan(other, way_to_make(home, growth, other))
    }
    :thins_another_wall => any after: Home {
      (is_resized(home, after, growth, false) or is_resized(home, after, growth, true))
        and not thins_no_other_wall(home, after, none)
    }
    :rooms_in_the_way => any after: Home {
      is_resized(home, after, growth, false) and not opens_no_wall(home, after)
    }
    :obstacle_off_the_plan => any obstacle in home.obstacles {
      not stays_on_plan(obstacle, (growth.wider, growth.deeper))
    }
    :not_in_range | :no_wall | :no_stairs => false
  }
}

// Where the obstacles are makes no difference, so one layout stands for all that are like it.
pub proof fn does_the_same_harm(home: Home, layout: Home, growth: Growth, makes_way: Bool) {
  require is_resized(home, layout, growth, makes_way)
  claim every after: Home {
    if is_resized(home, after, growth, makes_way)
        and opens_no_wall(home, after)
        and thins_no_other_wall(home, after, none) {
      opens_no_wall(home, layout) and thins_no_other_wall(home, layout, none)
    }
  } by {
    prove every door, _ in home.doors {
      wall_thickness(after, door) == wall_thickness(layout, door)
    } by {
      has_the_same_wall(after, layout, door)
    }
  }
}

proof fn has_the_same_wall(one: Home, other: Home, door: Size) {
  require door < one.doors.size and one.doors == other.doors and one.rooms.size == other.rooms.size
  require every i, room in one.rooms { is_moved(room, other.rooms[i], (0, 0)) }
  claim wall_thickness(one, door) == wall_thickness(other, door)
}
