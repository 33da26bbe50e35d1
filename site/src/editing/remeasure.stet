// Typing a room's size shouldn't knock it through into the next room, or thicken the wall between
// them. So the rooms beyond its far wall move along with that wall, unless that does more harm
// elsewhere. If some wall has to change, a thicker one is the safer mistake.
import ../rules/home { Area, Home, is_blind, thickest_wall }
import ../rules/measured_home { leads_to, wall_between }
import ../rules/rect { Rect, Side }
import ./harms {
  does_the_same_harm, growth_to, is_harmless, is_resized, is_true_of, opens_no_wall,
  thins_no_other_wall, way_to_make,
}
import ./items { is_moved, stays_on_plan, with_rooms_moved }
import ./measurements { Objection }
import ./obstacles { with_obstacles_from }

pub fn remeasured(home: Home, index: Size, room: Area) -> Home fails Objection {
  proved require index < home.rooms.size
    and room.x == home.rooms[index].x
    and room.y == home.rooms[index].y
  spec growth = growth_to(room, home, index)
  claim if fails objection {
    not is_harmless(home, growth) and is_true_of(objection, home, growth)
  }

  claim if succeeds {
    opens_no_wall(home, result)
      and thins_no_other_wall(home, result, none)
      and result.rooms[index] == room
  }

  var layouts = List<Home>()
  pushed = with_way_made(Home { ..home, obstacles: [] }, index, room)
  if pushed is some(layout) { layouts.push(layout) }
  layouts.push(home)
  for edit layout in layouts { layout.rooms[index] = room }
  layouts = layouts.filter_map(it => with_obstacles_from(home, it))
  if least_changed(home, layouts, none) is some(best) { return best }

  proof {
    alone = layouts[layouts.size - 1]
    prove is_resized(home, alone, growth, false)
    does_the_same_harm(home, alone, growth, false)
    if layouts.size == 2 {
      prove is_resized(home, layouts[0], growth, true)
      does_the_same_harm(home, layouts[0], growth, true)
    }
  }

  prove not is_harmless(home, growth)

  if pushed is none { fail Objection.off_the_plan }
  if layouts.is_empty() { fail Objection.obstacle_off_the_plan }
  if layouts.any(it => thins_a_wall(home, it, none)) { fail Objection.thins_another_wall }
  fail Objection.rooms_in_the_way
}

// Moves the other rooms for one's new size.
fn with_way_made(home: Home, index: Size, room: Area) -> Home? {
  spec growth = growth_to(room, home, index)
  claim match result {
    some(after) => after.doors == home.doors
      and after.rooms.size == home.rooms.size
      and every i, other in home.rooms {
        is_moved(other, after.rooms[i], way_to_make(home, growth, other))
      }
    none => (any other in home.rooms { not stays_on_plan(other, way_to_make(home, growth, other)) })
      or any obstacle in home.obstacles {
        not stays_on_plan(obstacle, (growth.wider, growth.deeper))
      }
  }

  before = home.rooms[index]
  wider = try push(home, index, :east, room.width - before.width)
  push(wider, index, :south, room.depth - before.depth)
}

pub type Thickness = Int where 1 <= it <= thickest_wall, "Enter a whole number from 1 to 80."

// Sets the thickness of the wall that a doorway goes through.
pub fn with_wall_thickness(home: Home, index: Size, thickness: Thickness) -> Home fails Objection {
  door = home.doors[index]
  behind = home.opening(index)?.beyond else fail Objection.no_wall
  by = thickness - (wall_thickness(home, index) else panic("a doorway that's cut has a wall"))
  var layouts: List<Home> = [push(home, door.room, door.side, by) else fail Objection.off_the_plan]
  if moved_out(home, [behind], door.side, by) is some(alone) { layouts.push(alone) }
  layouts.retain(it => joins(it) == joins(home) and wall_thickness(it, index) == thickness)
  if layouts.is_empty() { fail Objection.rooms_in_the_way }
  least_changed(home, layouts, index) else fail Objection.thins_another_wall
}

pub fn wall_thickness(home: Home, door: Size) -> Thickness? {
  require door < home.doors.size
  spec doorway = home.doors[door]
  claim never panics
  claim match result {
    some(thickness) => any beyond in home.rooms {
      leads_to(home, doorway, beyond)
        and thickness == wall_between(home.rooms[doorway.room], doorway.side, beyond)
    }
    none => is_blind(home, doorway)
  }

  (hole, side) = ((try home.opening(door)).rect, home.doors[door].side)
  Thickness.of(if side.is_horizontal() { hole.depth() } else { hole.width() })
}

pub fn room_behind(home: Home, door: Size) -> Size? { home.opening(door)?.beyond }

// Whether two doorways go through the same line of wall, so that they have one thickness.
pub fn are_in_one_wall(home: Home, one: Size, other: Size) -> Bool {
  faces_of_wall(home, one) == faces_of_wall(home, other)
}

fn faces_of_wall(home: Home, door: Size) -> Rect? {
  (hole, side) = ((try home.opening(door)).rect, home.doors[door].side)
  Rect.on_wall(side, (0, 0), (hole.edge(side), hole.edge(side.opposite())))
}

// Moves the rooms that lie beyond one wall further out, or further in if `by` is negative.
fn push(home: Home, room: Size, side: Side, by: Int) -> Home? {
  moved_out(home, rooms_beyond(home, room, side), side, by)
}

fn rooms_beyond(home: Home, room: Size, side: Side) -> List<Size> {
  claim every i, other in home.rooms {
    result.has(i) == (wall_between(home.rooms[room], side, other) >= 0)
  }

  wall = home.rooms[room].rect().edge(side)
  var beyond = List<Size>()
  for index, other in home.rooms {
    if (other.rect().edge(side.opposite()) - wall) * side.outward() >= 0 { beyond.push(index) }
  }

  beyond
}

fn moved_out(home: Home, rooms: [Size], side: Side, by: Int) -> Home? {
  if side.is_horizontal() {
    with_rooms_moved(home, rooms, 0, by * side.outward())
  } else {
    with_rooms_moved(home, rooms, by * side.outward(), 0)
  }
}

// Of the layouts that keep the walls, the first that parts the fewest rooms and then changes the
// fewest doorways.
fn least_changed(home: Home, layouts: [Home], measured: Size?) -> Home? {
  layouts
    .filter(it => not thins_a_wall(home, it, measured) and not opens_a_wall(home, it))
    .min_by(it => (-joins(it).sum(row => row.count(is_open => is_open)), walls_changed(home, it)))
}

fn thins_a_wall(before: Home, after: Home, measured: Size?) -> Bool {
  require after.doors.size == before.doors.size
  claim result != thins_no_other_wall(before, after, measured)

  for door, _ in before.doors {
    if measured is some(own) and are_in_one_wall(before, own, door) { continue }
    was = wall_thickness(before, door) else continue
    if wall_thickness(after, door) is some(now) and now < was { return true }
  }

  false
}

fn opens_a_wall(before: Home, after: Home) -> Bool {
  require after.rooms.size == before.rooms.size
  claim result != opens_no_wall(before, after)

  for i, one in after.rooms {
    for j, other in after.rooms {
      was_open = before.rooms[i].rect().adjoins(before.rooms[j].rect())
      if one.rect().adjoins(other.rect()) and not was_open { return true }
    }
  }

  false
}

fn walls_changed(before: Home, after: Home) -> Int {
  before.openings().count(it => wall_thickness(after, it.door) != wall_thickness(before, it.door))
}

// For each pair of rooms, whether there's no wall between them.
fn joins(home: Home) -> List<List<Bool>> {
  home.rooms.map(one => home.rooms.map(other => one.rect().adjoins(other.rect())))
}
