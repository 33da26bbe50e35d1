// Takes a new width or depth for a room.
import ../rules/home { Area, Home, Offset }
import ../rules/measured_home { is_moved, stays_on_plan }
import ../rules/rect { Side }
import ./harm_checks { reason_against }
import ./harms {
  can_follow, does_no_harm, growth_to, is_harmless, is_new_size, is_outcome_of, is_resized,
  is_true_of, rules_out, way_to_make,
}
import ./objections { Objection }
import ./obstacles { with_obstacles_from }
import ./preference { best_of }
import ./ways { Way, push }

pub fn remeasured(home: Home, index: Size, room: Area) -> Home fails Objection {
  proved require is_new_size(room, home, index)
  spec growth = growth_to(room, home, index)
  claim if fails objection {
    not is_harmless(home, growth) and is_true_of(objection, home, growth)
  }

  claim if succeeds {
    does_no_harm(home, result, :room(index))
      and result.rooms[index] == Area { ..room, x: result.rooms[index].x, y: result.rooms[index].y }
  }

  pushed = resized(home, index, room, :far_with_others)
  alone = resized(home, index, room, :far_alone)
  pushed_back = resized(home, index, room, :near_with_others)
  alone_back = resized(home, index, room, :near_alone)
  (usual, others) = (those_of(pushed, alone), those_of(pushed_back, alone_back))
  if best_of(home, usual, others, :room(index)) is some(best) { return best }

  proof {
    rules_out(home, pushed, growth, :far_with_others)
    rules_out(home, alone, growth, :far_alone)
    rules_out(home, pushed_back, growth, :near_with_others)
    rules_out(home, alone_back, growth, :near_alone)
  }

  prove not is_harmless(home, growth)

  // This reason names a room, but `pushed` is also none if only an obstacle would go off the plan.
  // So it takes the layout that has no obstacles to tell which it was.
  if laid_out(home, index, room, :far_with_others) is none { fail Objection.off_the_plan }
  if alone is none { fail Objection.obstacle_off_the_plan }
  fail reason_against(home, usual, :room(index))
}

fn those_of(one: Home?, other: Home?) -> List<Home> { [one, other].filter_map(it => it) }

// The home after one way, unless that would take something off the plan.
fn resized(home: Home, index: Size, room: Area, way: Way) -> Home? {
  proved require is_new_size(room, home, index)
  claim is_outcome_of(result, home, growth_to(room, home, index), way)
  claim if result is some(after) {
    after.rooms[index] == Area { ..room, x: after.rooms[index].x, y: after.rooms[index].y }
  }

  claim if result is none and way == :far_alone {
    not can_follow(home, growth_to(room, home, index), way)
  }

  with_obstacles_from(home, try laid_out(home, index, room, way))
}

// The rooms and doorways for one room's new size. Its doorways stay where they are along its walls,
// so this is none if one would then begin before its wall does, or a room would be off the plan.
fn laid_out(home: Home, index: Size, room: Area, way: Way) -> Home? {
  proved require is_new_size(room, home, index)
  spec growth = growth_to(room, home, index)
  claim match result {
    some(after) => is_resized(home, after, growth, way)
      and after.rooms[index] == Area { ..room, x: after.rooms[index].x, y: after.rooms[index].y }
    none => way != :far_alone and every after: Home { not is_resized(home, after, growth, way) }
  }

  claim if result is none and way == :far_with_others {
    any other in home.rooms {
      not stays_on_plan(other, way_to_make(home, growth, way, other))
    }
  }

  (wider, deeper) = (room.width - home.rooms[index].width, room.depth - home.rooms[index].depth)
  (across, down) = if way.moves_near_side {
    (Side.west, Side.north)
  } else {
    (Side.east, Side.south)
  }

  // Each push would take the obstacles along, and give up if one went off the plan. They're left
  // out, since `resized` places them just once, when the room has its new size.
  var after = Home { ..home, obstacles: [] }
  if way.moves_others {
    after = try push(try push(copy after, index, across, wider), index, down, deeper)
  }

  // The prover is slow to see this for both walls at once.
  prove after.doors == home.doors
    and after.rooms.size == home.rooms.size
    and every i, other in home.rooms {
      is_moved(other, after.rooms[i], way_to_make(home, growth, way, other))
    }

  after.rooms[index] = room
  if not way.moves_near_side { return after }
  after.rooms[index] = try room.moved(-wider, -deeper)
  for i, door in home.doors {
    if door.room != index { continue }
    after.doors[i].offset =
      try Offset.of(door.offset + if door.side.is_horizontal() { wider } else { deeper })
  }

  after
}
