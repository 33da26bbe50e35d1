// Typing a room's size shouldn't knock it through into the next room, thicken the wall between them
// or rearrange the rest of the home. So there are several ways to take it, and one that does no
// harm is chosen. If some wall has to change, a thicker one is the safer mistake.
import ../rules/home { Area, Home, Offset }
import ../rules/measured_home { is_moved, stays_on_plan, wall_between }
import ../rules/rect { Side }
import ./harm_checks { Subject, reason_against }
import ./harms {
  can_follow, does_no_harm, growth_to, is_harmless, is_new_size, is_outcome_of, is_resized,
  is_true_of, rules_out, way_to_make,
}
import ./objections { Objection }
import ./obstacles { with_obstacles_from }
import ./openings { Thickness, room_behind, wall_thickness }
import ./placing { with_rooms_moved }
import ./preference { best_of, first_choice, joins }

// Which of a room's walls move for its new size, and whether the rooms beyond them move along.
pub table Way        | moves_top_left: Bool | moves_others: Bool {
  push_bottom_right  | false                | true
  alone_bottom_right | false                | false
  push_top_left      | true                 | true
  alone_top_left     | true                 | false
}

pub fn remeasured(home: Home, index: Size, room: Area) -> Home fails Objection {
  proved require is_new_size(room, home, index)
  spec growth = growth_to(room, home, index)
  claim if fails objection {
    not is_harmless(home, growth) and is_true_of(objection, home, growth)
  }

  claim if succeeds {
    does_no_harm(home, result, :room(index))
      and result.rooms[index] == Area { ..room, x: result.rooms[index].x, y: result.rooms[index].y }
  }

  pushed = resized(home, index, room, :push_bottom_right)
  alone = resized(home, index, room, :alone_bottom_right)
  pushed_back = resized(home, index, room, :push_top_left)
  alone_back = resized(home, index, room, :alone_top_left)
  (subject, usual) = (Subject.room(index), those_of(pushed, alone))
  first = first_choice(home, usual, subject)
  layouts = usual + those_of(pushed_back, alone_back)
  if best_of(home, layouts, first, subject) is some(best) { return best }

  proof {
    rules_out(home, pushed, growth, :push_bottom_right)
    rules_out(home, alone, growth, :alone_bottom_right)
    rules_out(home, pushed_back, growth, :push_top_left)
    rules_out(home, alone_back, growth, :alone_top_left)
  }

  prove not is_harmless(home, growth)

  if laid_out(home, index, room, :push_bottom_right) is none { fail Objection.off_the_plan }
  if alone is none { fail Objection.obstacle_off_the_plan }
  fail reason_against(home, usual, subject)
}

fn those_of(one: Home?, other: Home?) -> List<Home> { [one, other].filter_map(it => it) }

// The home after one way, unless that would take something off the plan.
fn resized(home: Home, index: Size, room: Area, way: Way) -> Home? {
  proved require is_new_size(room, home, index)
  claim is_outcome_of(result, home, growth_to(room, home, index), way)
  claim if result is some(after) {
    after.rooms[index] == Area { ..room, x: after.rooms[index].x, y: after.rooms[index].y }
  }

  claim if result is none and way == :alone_bottom_right {
    not can_follow(home, growth_to(room, home, index), way)
  }

  with_obstacles_from(home, try laid_out(home, index, room, way))
}

// The rooms and doorways for one room's new size. Its doorways stay where they are along its walls,
// so this is none if one would then begin before its wall does, or a room would be off the plan.
fn laid_out(home: Home, index: Size, room: Area, way: Way) -> Home? {
  proved require is_new_size(room, home, index)
  spec growth = growth_to(room, home, index)
  claim match result {
    some(after) => is_resized(home, after, growth, way)
      and after.rooms[index] == Area { ..room, x: after.rooms[index].x, y: after.rooms[index].y }
    none => way != :alone_bottom_right
      and every after: Home { not is_resized(home, after, growth, way) }
  }

  claim if result is none and way == :push_bottom_right {
    any other in home.rooms {
      not stays_on_plan(other, way_to_make(home, growth, way, other))
    }
  }

  (wider, deeper) = (room.width - home.rooms[index].width, room.depth - home.rooms[index].depth)
  (across, down) = if way.moves_top_left {
    (Side.west, Side.north)
  } else {
    (Side.east, Side.south)
  }

  var after = Home { ..home, obstacles: [] }
  if way.moves_others {
    after = try push(try push(copy after, index, across, wider), index, down, deeper)
  }

  // The prover is slow to see this for both walls at once.
  prove after.doors == home.doors
    and after.rooms.size == home.rooms.size
    and every i, other in home.rooms {
      is_moved(other, after.rooms[i], way_to_make(home, growth, way, other))
    }

  after.rooms[index] = room
  if not way.moves_top_left { return after }
  after.rooms[index] = try room.moved(-wider, -deeper)
  for i, door in home.doors {
    if door.room != index { continue }
    after.doors[i].offset =
      try Offset.of(door.offset + if door.side.is_horizontal() { wider } else { deeper })
  }

  after
}

// Sets the thickness of the wall that a doorway goes through.
pub fn with_wall_thickness(home: Home, index: Size, thickness: Thickness) -> Home fails Objection {
  claim if succeeds {
    wall_thickness(result, index) == thickness and does_no_harm(home, result, :wall(index))
  }

  door = home.doors[index]
  behind = room_behind(home, index) else fail Objection.no_wall
  by = thickness - (wall_thickness(home, index) else panic("a doorway that's cut has a wall"))
  var usual: List<Home> = [push(home, door.room, door.side, by) else fail Objection.off_the_plan]
  if moved_out(home, [behind], door.side, by) is some(alone) { usual.push(alone) }
  usual.retain(it => has_thickness(home, it, index, thickness))
  if usual.is_empty() { fail Objection.rooms_in_the_way }
  subject = Subject.wall(index)
  first = first_choice(home, usual, subject) else fail Objection.thins_another_wall

  // If that would rearrange the home, the wall's near side can move in place of its far side.
  back = door.side.opposite()
  others = [push(home, behind, back, by), moved_out(home, [door.room], back, by)]
    .filter_map(it => it)
    .filter(it => has_thickness(home, it, index, thickness))
  best_of(home, usual + others, first, subject) else fail reason_against(home, [first], subject)
}

// The doorway's wall is that thick, and no rooms have been joined or parted for it.
fn has_thickness(before: Home, after: Home, door: Size, thickness: Thickness) -> Bool {
  joins(after) == joins(before) and wall_thickness(after, door) == thickness
}

// Moves the rooms that lie beyond one wall further out, or further in if `by` is negative.
fn push(home: Home, room: Size, side: Side, by: Int) -> Home? {
  moved_out(home, rooms_beyond(home, room, side), side, by)
}

fn rooms_beyond(home: Home, room: Size, side: Side) -> List<Size> {
  claim every i, other in home.rooms {
    result.has(i) == (wall_between(home.rooms[room], side, other) >= 0)
  }

  wall = home.rooms[room].rect().edge(side)
  var beyond = List<Size>()
  for index, other in home.rooms {
    if (other.rect().edge(side.opposite()) - wall) * side.outward() >= 0 { beyond.push(index) }
  }

  beyond
}

fn moved_out(home: Home, rooms: [Size], side: Side, by: Int) -> Home? {
  if side.is_horizontal() {
    with_rooms_moved(home, rooms, 0, by * side.outward())
  } else {
    with_rooms_moved(home, rooms, by * side.outward(), 0)
  }
}
