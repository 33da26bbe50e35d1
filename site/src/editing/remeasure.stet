// Typing a room's size shouldn't knock it through into the next room, or thicken the wall between
// them. So the rooms beyond its far wall move along with that wall, unless that does more harm
// elsewhere. If some wall has to change, a thicker one is the safer mistake.
import ../rules/home { Area, Home, is_blind, thickest_wall }
import ../rules/measured_home { leads_to, wall_between }
import ../rules/rect { Rect, Side }
import ./items { is_moved, resize_room, stays_on_plan, with_rooms_moved }
import ./measurements { Objection }

// They overlap, or touch along more than a corner.
spec fn are_one_space(one: Area, other: Area) -> Bool {
  across = min(one.x + one.width, other.x + other.width) - max(one.x, other.x)
  down = min(one.y + one.depth, other.y + other.depth) - max(one.y, other.y)
  across >= 0 and down >= 0 and across + down > 0
}

pub spec fn opens_no_wall(before: Home, after: Home) -> Bool {
  after.rooms.size == before.rooms.size and every i, one in after.rooms {
    every j, other in after.rooms {
      if are_one_space(one, other) { are_one_space(before.rooms[i], before.rooms[j]) }
    }
  }
}

// `measured` is the doorway that the number is for, if any. Its own wall may change, since even a
// new position can lead it to another room.
pub spec fn thins_no_other_wall(before: Home, after: Home, measured: Size?) -> Bool {
  opaque
  every door, _ in before.doors {
    if wall_thickness(before, door) is some(was) and wall_thickness(after, door) is some(now) {
      now >= was or (measured is some(own) and are_in_one_wall(before, own, door))
    }
  }
}

// One room is to be this much wider and deeper, or less if the number is negative.
pub spec data Growth { room: Size, wider: Int, deeper: Int }

// How far east and south another room has to go, to stay as far from the walls that move.
spec fn way_to_make(home: Home, growth: Growth, other: Area) -> (Int, Int) {
  room = home.rooms.get(growth.room) else return (0, 0)
  (
    if other.x >= room.x + room.width { growth.wider } else { 0 },
    if other.y >= room.y + room.depth { growth.deeper } else { 0 },
  )
}

// `after` has the room at its new size, and the others either making way or where they were.
spec fn is_resized(before: Home, after: Home, growth: Growth, makes_way: Bool) -> Bool {
  after.doors == before.doors
    and after.rooms.size == before.rooms.size
    and every i, was in before.rooms {
      (east, south) = if makes_way { way_to_make(before, growth, was) } else { (0, 0) }
      (wider, deeper) = if i == growth.room { (growth.wider, growth.deeper) } else { (0, 0) }
      now = after.rooms[i]
      now.x == was.x + east
        and now.y == was.y + south
        and now.width == was.width + wider
        and now.depth == was.depth + deeper
    }
}

// No wall is opened or thinned if the room is resized alone, or else if the others make way. They
// take their obstacles along, so for that none may be too near the edge of the plan.
pub spec fn is_harmless(home: Home, growth: Growth) -> Bool {
  opaque
  can_move = every obstacle in home.obstacles {
    stays_on_plan(obstacle, (growth.wider, growth.deeper))
  }

  any after: Home {
    (is_resized(home, after, growth, false) or (can_move and is_resized(home, after, growth, true)))
      and opens_no_wall(home, after)
      and thins_no_other_wall(home, after, none)
  }
}

pub spec fn is_true_of(objection: Objection, home: Home, growth: Growth) -> Bool {
  opaque
  match objection {
    :off_the_plan => any other in home.rooms {
      not stays_on_plan(other, way_to_make(home, growth, other))
    }
    :thins_another_wall => any after: Home {
      (is_resized(home, after, growth, false) or is_resized(home, after, growth, true))
        and not thins_no_other_wall(home, after, none)
    }
    :rooms_in_the_way => any after: Home {
      is_resized(home, after, growth, false) and not opens_no_wall(home, after)
    }
    :not_in_range | :no_wall => false
  }
}

pub fn remeasured(home: Home, index: Size, room: Area) -> Home fails Objection {
  proved require index < home.rooms.size
    and room.x == home.rooms[index].x
    and room.y == home.rooms[index].y
  spec was = home.rooms[index]
  spec growth = Growth {
    room: index,
    wider: room.width - was.width,
    deeper: room.depth - was.depth,
  }

  claim if fails objection {
    not is_harmless(home, growth) and is_true_of(objection, home, growth)
  }

  claim if succeeds {
    opens_no_wall(home, result)
      and thins_no_other_wall(home, result, none)
      and result.rooms[index] == room
  }

  var layouts = List<Home>()
  if with_way_made(home, index, room) is some(pushed) { layouts.push(pushed) }
  layouts.push(home)
  for edit layout in layouts { resize_room(edit layout, home, index, room) }
  if least_changed(home, layouts, none) is some(best) { return best }

  proof {
    alone = layouts[layouts.size - 1]
    prove is_resized(home, alone, growth, false)
    does_the_same_harm(home, alone, growth, false)
    if layouts.size == 2 {
      prove is_resized(home, layouts[0], growth, true)
      does_the_same_harm(home, layouts[0], growth, true)
    }
  }

  prove not is_harmless(home, growth)

  // The rooms may also have been held back by an obstacle at the edge of the plan.
  if with_way_made(Home { ..home, obstacles: [] }, index, room) is none {
    fail Objection.off_the_plan
  }

  if layouts.any(it => thins_a_wall(home, it, none)) { fail Objection.thins_another_wall }
  fail Objection.rooms_in_the_way
}

// Moves the other rooms for one's new size.
fn with_way_made(home: Home, index: Size, room: Area) -> Home? {
  spec was = home.rooms[index]
  spec growth = Growth {
    room: index,
    wider: room.width - was.width,
    deeper: room.depth - was.depth,
  }

  claim match result {
    some(after) => after.doors == home.doors
      and after.rooms.size == home.rooms.size
      and every i, other in home.rooms {
        is_moved(other, after.rooms[i], way_to_make(home, growth, other))
      }
    none => (any other in home.rooms { not stays_on_plan(other, way_to_make(home, growth, other)) })
      or any obstacle in home.obstacles {
        not stays_on_plan(obstacle, (growth.wider, growth.deeper))
      }
  }

  before = home.rooms[index]
  wider = try push(home, index, :east, room.width - before.width)
  push(wider, index, :south, room.depth - before.depth)
}

proof fn does_the_same_harm(home: Home, layout: Home, growth: Growth, makes_way: Bool) {
  require is_resized(home, layout, growth, makes_way)
  claim every after: Home {
    if is_resized(home, after, growth, makes_way)
        and opens_no_wall(home, after)
        and thins_no_other_wall(home, after, none) {
      opens_no_wall(home, layout) and thins_no_other_wall(home, layout, none)
    }
  } by {
    prove every door, _ in home.doors {
      wall_thickness(after, door) == wall_thickness(layout, door)
    } by {
      has_the_same_wall(after, layout, door)
    }
  }
}

proof fn has_the_same_wall(one: Home, other: Home, door: Size) {
  require door < one.doors.size and one.doors == other.doors and one.rooms.size == other.rooms.size
  require every i, room in one.rooms { is_moved(room, other.rooms[i], (0, 0)) }
  claim wall_thickness(one, door) == wall_thickness(other, door)
}

pub type Thickness = Int where 1 <= it <= thickest_wall, "Enter a whole number from 1 to 80."

// Sets the thickness of the wall that a doorway goes through.
pub fn with_wall_thickness(home: Home, index: Size, thickness: Thickness) -> Home fails Objection {
  door = home.doors[index]
  behind = home.opening(index)?.beyond else fail Objection.no_wall
  by = thickness - (wall_thickness(home, index) else panic("a doorway that's cut has a wall"))
  var layouts: List<Home> = [push(home, door.room, door.side, by) else fail Objection.off_the_plan]
  if moved_out(home, [behind], door.side, by) is some(alone) { layouts.push(alone) }
  layouts.retain(it => joins(it) == joins(home) and wall_thickness(it, index) == thickness)
  if layouts.is_empty() { fail Objection.rooms_in_the_way }
  least_changed(home, layouts, index) else fail Objection.thins_another_wall
}

pub fn wall_thickness(home: Home, door: Size) -> Thickness? {
  require door < home.doors.size
  spec doorway = home.doors[door]
  claim never panics
  claim match result {
    some(thickness) => any beyond in home.rooms {
      leads_to(home, doorway, beyond)
        and thickness == wall_between(home.rooms[doorway.room], doorway.side, beyond)
    }
    none => is_blind(home, doorway)
  }

  (hole, side) = ((try home.opening(door)).rect, home.doors[door].side)
  Thickness.of(if side.is_horizontal() { hole.depth() } else { hole.width() })
}

// Whether two doorways go through the same line of wall, so that they have one thickness.
fn are_in_one_wall(home: Home, one: Size, other: Size) -> Bool {
  faces_of_wall(home, one) == faces_of_wall(home, other)
}

fn faces_of_wall(home: Home, door: Size) -> Rect? {
  (hole, side) = ((try home.opening(door)).rect, home.doors[door].side)
  Rect.on_wall(side, (0, 0), (hole.edge(side), hole.edge(side.opposite())))
}

// Moves the rooms that lie beyond one wall further out, or further in if `by` is negative.
fn push(home: Home, room: Size, side: Side, by: Int) -> Home? {
  moved_out(home, rooms_beyond(home, room, side), side, by)
}

fn rooms_beyond(home: Home, room: Size, side: Side) -> List<Size> {
  claim every i, other in home.rooms {
    result.has(i) == (wall_between(home.rooms[room], side, other) >= 0)
  }

  wall = home.rooms[room].rect().edge(side)
  var beyond = List<Size>()
  for index, other in home.rooms {
    if (other.rect().edge(side.opposite()) - wall) * side.outward() >= 0 { beyond.push(index) }
  }

  beyond
}

fn moved_out(home: Home, rooms: [Size], side: Side, by: Int) -> Home? {
  if side.is_horizontal() {
    with_rooms_moved(home, rooms, 0, by * side.outward())
  } else {
    with_rooms_moved(home, rooms, by * side.outward(), 0)
  }
}

// Of the layouts that keep the walls, the first that parts the fewest rooms and then changes the
// fewest doorways.
fn least_changed(home: Home, layouts: [Home], measured: Size?) -> Home? {
  layouts
    .filter(it => not thins_a_wall(home, it, measured) and not opens_a_wall(home, it))
    .min_by(it => (-joins(it).sum(row => row.count(is_open => is_open)), walls_changed(home, it)))
}

fn thins_a_wall(before: Home, after: Home, measured: Size?) -> Bool {
  require after.doors.size == before.doors.size
  claim result != thins_no_other_wall(before, after, measured)

  for door, _ in before.doors {
    if measured is some(own) and are_in_one_wall(before, own, door) { continue }
    was = wall_thickness(before, door) else continue
    if wall_thickness(after, door) is some(now) and now < was { return true }
  }

  false
}

fn opens_a_wall(before: Home, after: Home) -> Bool {
  require after.rooms.size == before.rooms.size
  claim result != opens_no_wall(before, after)

  for i, one in after.rooms {
    for j, other in after.rooms {
      was_open = before.rooms[i].rect().adjoins(before.rooms[j].rect())
      if one.rect().adjoins(other.rect()) and not was_open { return true }
    }
  }

  false
}

fn walls_changed(before: Home, after: Home) -> Int {
  before.openings().count(it => wall_thickness(after, it.door) != wall_thickness(before, it.door))
}

// For each pair of rooms, whether there's no wall between them.
fn joins(home: Home) -> List<List<Bool>> {
  home.rooms.map(one => home.rooms.map(other => one.rect().adjoins(other.rect())))
}
