// Checks whether a new layout of the rooms does harm. harms.stet says the same for the claims, and
// has to stay apart from this.
import ../rules/home { Home }
import ./harms {
  leads_no_doorway_elsewhere, opens_no_wall, shifts_no_other_rooms, thins_no_other_wall,
}
import ./objections { Objection }
import ./openings { are_in_one_wall, room_behind, wall_thickness }

// What a size was typed for: a room, or the wall of a doorway. It's no harm to change that.
pub type Subject = room(Size) | wall(door: Size)

// The room that's resized, or the two that the wall is between.
fn Subject.own_rooms(self, home: Home) -> List<Size> {
  match self {
    :room(index) => [index]
    :wall(door) => [home.doors[door].room, room_behind(home, door) else panic("it has a wall")]
  }
}

pub fn keeps_walls(before: Home, after: Home, subject: Subject) -> Bool {
  not thins_a_wall(before, after, subject) and not opens_a_wall(before, after)
}

pub fn rearranges(before: Home, after: Home, subject: Subject) -> Bool {
  leads_elsewhere(before, after) or shifts_other_rooms(before, after, subject.own_rooms(before))
}

// For a layout that doesn't rearrange the other rooms, whether one of a wall's own two rooms has
// slid past a neighbor. That isn't a harm, but it's the last resort.
pub fn slides_own_room(before: Home, after: Home, subject: Subject) -> Bool {
  subject is :wall(_) and shifts_other_rooms(before, after, [])
}

// Why none of these layouts will do.
pub fn reason_against(home: Home, layouts: [Home], subject: Subject) -> Objection {
  own = subject.own_rooms(home)
  if layouts.any(it => thins_a_wall(home, it, subject)) { return :thins_another_wall }
  if layouts.any(it => leads_elsewhere(home, it)) { return :leads_elsewhere }
  if layouts.any(it => shifts_other_rooms(home, it, own)) { return :shifts_other_rooms }
  :rooms_in_the_way
}

fn thins_a_wall(before: Home, after: Home, subject: Subject) -> Bool {
  require after.doors.size == before.doors.size
  spec measured = if subject is :wall(door) { some(door) } else { none }
  claim result != thins_no_other_wall(before, after, measured)

  for door, _ in before.doors {
    if subject is :wall(own) and are_in_one_wall(before, own, door) { continue }
    was = wall_thickness(before, door) else continue
    if wall_thickness(after, door) is some(now) and now < was { return true }
  }

  false
}

fn opens_a_wall(before: Home, after: Home) -> Bool {
  require after.rooms.size == before.rooms.size
  claim result != opens_no_wall(before, after)

  for i, one in after.rooms {
    for j, other in after.rooms {
      was_open = before.rooms[i].rect().adjoins(before.rooms[j].rect())
      if one.rect().adjoins(other.rect()) and not was_open { return true }
    }
  }

  false
}

pub fn leads_elsewhere(before: Home, after: Home) -> Bool {
  require after.doors.size == before.doors.size
  claim result != leads_no_doorway_elsewhere(before, after)

  for door, _ in before.doors {
    was = room_behind(before, door) else continue
    if room_behind(after, door) is some(now) and now != was { return true }
  }

  false
}

// Those in `own` may move as they like.
fn shifts_other_rooms(before: Home, after: Home, own: [Size]) -> Bool {
  require after.rooms.size == before.rooms.size and after.doors.size == before.doors.size
  claim result != shifts_no_other_rooms(before, after, own)

  for i, one in before.rooms {
    for j, other in before.rooms {
      if own.has(i) or own.has(j) or not one.rect().adjoins(other.rect()) { continue }
      if shift_between(before, after, i, j) != (0, 0) { return true }
    }
  }

  for index, door in before.doors {
    behind = room_behind(before, index) else continue
    if own.has(door.room) or own.has(behind) { continue }
    (east, south) = shift_between(before, after, door.room, behind)
    along = if door.side.is_horizontal() { east } else { south }
    if along != 0 or room_behind(after, index) is none { return true }
  }

  false
}

// How much further east and south one room has gone than another.
fn shift_between(before: Home, after: Home, one: Size, other: Size) -> (Int, Int) {
  (
    (after.rooms[one].x - before.rooms[one].x) - (after.rooms[other].x - before.rooms[other].x),
    (after.rooms[one].y - before.rooms[one].y) - (after.rooms[other].y - before.rooms[other].y),
  )
}
