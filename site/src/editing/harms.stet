// The harms that a typed number could do to a plan, for the claims alone.
import ../rules/home { Area, Door, Home }
import ../rules/measured_home { is_moved, stays_on_plan }
import ./harm_checks { Subject }
import ./objections { Objection }
import ./obstacles { holder_of }
import ./openings { are_in_one_wall, room_behind, wall_thickness }
import ./ways { Way }

// They overlap, or touch along more than a corner.
spec fn are_one_space(one: Area, other: Area) -> Bool {
  across = min(one.x + one.width, other.x + other.width) - max(one.x, other.x)
  down = min(one.y + one.depth, other.y + other.depth) - max(one.y, other.y)
  across >= 0 and down >= 0 and across + down > 0
}

pub spec fn opens_no_wall(before: Home, after: Home) -> Bool {
  after.rooms.size == before.rooms.size and every i, one in after.rooms {
    every j, other in after.rooms {
      if are_one_space(one, other) { are_one_space(before.rooms[i], before.rooms[j]) }
    }
  }
}

// `measured` is the doorway that the number is for, if any. Its own wall may change, since even a
// new position can lead it to another room.
pub spec fn thins_no_other_wall(before: Home, after: Home, measured: Size?) -> Bool {
  opaque
  every door, _ in before.doors {
    if wall_thickness(before, door) is some(was) and wall_thickness(after, door) is some(now) {
      now >= was or (measured is some(own) and are_in_one_wall(before, own, door))
    }
  }
}

// A doorway that has no room behind it, before or after, leads nowhere and not elsewhere.
pub spec fn leads_no_doorway_elsewhere(before: Home, after: Home) -> Bool {
  opaque
  every door, _ in before.doors {
    if room_behind(before, door) is some(was) and room_behind(after, door) is some(now) {
      now == was
    }
  }
}

spec fn travel(before: Home, after: Home, room: Size) -> (Int, Int) {
  was = before.rooms.get(room) else return (0, 0)
  now = after.rooms.get(room) else return (0, 0)
  (now.x - was.x, now.y - was.y)
}

// Two rooms that touch go the same way. So do two that share a doorway, except that its wall may
// change, so long as they still share it. `own` are the rooms that the number is for.
pub spec fn shifts_no_other_rooms(before: Home, after: Home, own: [Size]) -> Bool {
  opaque
  (every i, one in before.rooms {
    every j, other in before.rooms {
      if are_one_space(one, other) and not own.has(i) and not own.has(j) {
        travel(before, after, i) == travel(before, after, j)
      }
    }
  })
    and every index, door in before.doors {
      if room_behind(before, index) is some(behind)
          and not own.has(door.room)
          and not own.has(behind) {
        (one, other) = (travel(before, after, door.room), travel(before, after, behind))
        room_behind(after, index) is not none
          and if door.side is :north | :south { one.0 == other.0 } else { one.1 == other.1 }
      }
    }
}

pub spec fn does_no_harm(before: Home, after: Home, subject: Subject) -> Bool {
  opens_no_wall(before, after) and leads_no_doorway_elsewhere(before, after) and match subject {
    :room(index) =>
      thins_no_other_wall(before, after, none) and shifts_no_other_rooms(before, after, [index])
    :wall(index) => thins_no_other_wall(before, after, index)
      and before.doors.get(index) is some(door)
      and room_behind(before, index) is some(behind)
      and shifts_no_other_rooms(before, after, [door.room, behind])
  }
}

// One room is to be this much wider and deeper, or less if the number is negative.
pub spec data Growth { room: Size, wider: Int, deeper: Int }

pub spec fn is_new_size(room: Area, home: Home, index: Size) -> Bool {
  home.rooms.get(index) is some(was) and room.x == was.x and room.y == was.y
}

pub spec fn growth_to(room: Area, home: Home, index: Size) -> Growth {
  was = home.rooms.get(index) else room
  Growth { room: index, wider: room.width - was.width, deeper: room.depth - was.depth }
}

// How far east and south the two walls go.
spec fn travel_of_walls(growth: Growth, way: Way) -> (Int, Int) {
  if way.moves_near_side { (-growth.wider, -growth.deeper) } else { (growth.wider, growth.deeper) }
}

// How far east and south another room has to go, to stay as far from the walls that move.
pub spec fn way_to_make(home: Home, growth: Growth, way: Way, other: Area) -> (Int, Int) {
  room = home.rooms.get(growth.room) else return (0, 0)
  (is_beyond_across, is_beyond_down) = if way.moves_near_side {
    (other.x + other.width <= room.x, other.y + other.depth <= room.y)
  } else {
    (other.x >= room.x + room.width, other.y >= room.y + room.depth)
  }

  (east, south) = if way.moves_others { travel_of_walls(growth, way) } else { (0, 0) }
  (if is_beyond_across { east } else { 0 }, if is_beyond_down { south } else { 0 })
}

// `after` has the room at its new size, and the others either making way or where they were. Each
// doorway is where it was along its wall.
pub spec fn is_resized(before: Home, after: Home, growth: Growth, way: Way) -> Bool {
  (at_left, at_top) = if way.moves_near_side { (growth.wider, growth.deeper) } else { (0, 0) }
  after.rooms.size == before.rooms.size
    and after.doors.size == before.doors.size
    and (every i, was in before.rooms {
      now = after.rooms[i]
      if i == growth.room {
        now.x == was.x - at_left
          and now.y == was.y - at_top
          and now.width == was.width + growth.wider
          and now.depth == was.depth + growth.deeper
      } else {
        is_moved(was, now, way_to_make(before, growth, way, was))
      }
    })
    and every i, was in before.doors {
      (now, added) = (after.doors[i], if was.side is :north | :south { at_left } else { at_top })
      now == Door { ..was, offset: now.offset }
        and now.offset == was.offset + if was.room == growth.room { added } else { 0 }
    }
}

// Rooms and doorways that move take their obstacles along, so none may be too near the plan's edge.
pub spec fn can_follow(home: Home, growth: Growth, way: Way) -> Bool {
  every obstacle in home.obstacles {
    if way.moves_others or holder_of(obstacle, home) is some(:door(_)) {
      stays_on_plan(obstacle, travel_of_walls(growth, way))
    }
  }
}

pub spec fn is_harmless(home: Home, growth: Growth) -> Bool {
  any way: Way { is_harmless_by(home, growth, way) }
}

pub spec fn is_harmless_by(home: Home, growth: Growth, way: Way) -> Bool {
  opaque
  can_follow(home, growth, way) and any after: Home {
    is_resized(home, after, growth, way) and does_no_harm(home, after, :room(growth.room))
  }
}

// Each is a harm of moving the room's right or bottom wall.
pub spec fn is_true_of(objection: Objection, home: Home, growth: Growth) -> Bool {
  opaque
  match objection {
    :off_the_plan => any other in home.rooms {
      not stays_on_plan(other, way_to_make(home, growth, :far_with_others, other))
    }
    :obstacle_off_the_plan => not can_follow(home, growth, :far_alone)
    :thins_another_wall => any after: Home {
      is_usual(home, after, growth) and not thins_no_other_wall(home, after, none)
    }
    :leads_elsewhere => any after: Home {
      is_usual(home, after, growth) and not leads_no_doorway_elsewhere(home, after)
    }
    :shifts_other_rooms => any after: Home {
      is_usual(home, after, growth) and not shifts_no_other_rooms(home, after, [growth.room])
    }
    :rooms_in_the_way => any after: Home {
      is_resized(home, after, growth, :far_alone) and not opens_no_wall(home, after)
    }
    :not_in_range | :no_wall | :no_stairs => false
  }
}

spec fn is_usual(home: Home, after: Home, growth: Growth) -> Bool {
  is_resized(home, after, growth, :far_with_others) or is_resized(home, after, growth, :far_alone)
}

// There's a layout for one way, unless it couldn't be drawn or some obstacle couldn't follow.
pub spec fn is_outcome_of(layout: Home?, home: Home, growth: Growth, way: Way) -> Bool {
  match layout {
    some(after) => is_resized(home, after, growth, way)
    none => not can_follow(home, growth, way)
      or every after: Home { not is_resized(home, after, growth, way) }
  }
}

pub proof fn rules_out(home: Home, layout: Home?, growth: Growth, way: Way) {
  require is_outcome_of(layout, home, growth, way)
  require if layout is some(after) { not does_no_harm(home, after, :room(growth.room)) }
  claim not is_harmless_by(home, growth, way)

  if layout is some(after) { does_the_same_harm(home, after, growth, way) }
}

// Where the obstacles are makes no difference, so one layout stands for all that are like it.
proof fn does_the_same_harm(home: Home, layout: Home, growth: Growth, way: Way) {
  require is_resized(home, layout, growth, way)
  claim every after: Home {
    if is_resized(home, after, growth, way) and does_no_harm(home, after, :room(growth.room)) {
      does_no_harm(home, layout, :room(growth.room))
    }
  } by {
    prove every door, _ in home.doors {
      wall_thickness(after, door) == wall_thickness(layout, door)
        and room_behind(after, door) == room_behind(layout, door)
    } by {
      has_the_same_wall(after, layout, door)
    }
  }
}

proof fn has_the_same_wall(one: Home, other: Home, door: Size) {
  require door < one.doors.size and one.doors == other.doors and one.rooms.size == other.rooms.size
  require every i, room in one.rooms { is_moved(room, other.rooms[i], (0, 0)) }
  claim wall_thickness(one, door) == wall_thickness(other, door)
  claim room_behind(one, door) == room_behind(other, door)
}
