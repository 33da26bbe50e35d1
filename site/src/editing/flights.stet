// Making a room stairs, and how rooms at different levels meet.
import ../rules/home { Area, Home, Stairs, usual_wall }
import ../rules/levels { top_level, treads }
import ../rules/rect { Rect, Side }

const usual_steps = 13
const usual_rise = 18

// `up` is none to make it an ordinary room again.
pub fn with_stairs(take home: Home, room: Size, up: Side?) -> Home {
  was = home.rooms[room].stairs else Stairs { up: :north, steps: usual_steps, rise: usual_rise }
  home.rooms[room].stairs = up.map(side => Stairs { ..was, up: side })
  home
}

// The level at which a room meets what's on one side of it, along this stretch of its wall. Stairs
// are met at their own level at the foot, and elsewhere at the highest tread along the stretch.
pub fn level_beside(room: Area, side: Side, along: (Int, Int)) -> Int {
  stairs = room.stairs else return room.level
  if side == stairs.up { return top_level(room) }
  if side == stairs.up.opposite() { return room.level }
  treads(room).last_where(it => do_meet(it.rect.span(side), along))?.level else room.level
}

fn do_meet(one: (Int, Int), other: (Int, Int)) -> Bool { max(one.0, other.0) < min(one.1, other.1) }

// The level of the floor that a new room would share the longest wall with, if there's any.
pub fn level_next_to(home: Home, rect: Rect) -> Int? {
  var longest = 0, level: Int? = none
  for room in home.rooms {
    for side in Side.all {
      (mine, theirs) = (rect.span(side), room.rect().span(side))
      along = (max(mine.0, theirs.0), min(mine.1, theirs.1))
      wall = (rect.edge(side.opposite()) - room.rect().edge(side)) * side.outward()
      if 0 <= wall <= usual_wall and along.1 - along.0 > longest {
        longest = along.1 - along.0
        level = level_beside(room, side, along)
      }
    }
  }

  level
}

// The rooms that are open to the top of some stairs, or through a doorway there, and aren't at the
// level that they reach. Each comes with the level that it's at.
pub fn mismatches_at_top(home: Home, index: Size) -> List<(Size, Int)> {
  flight = home.rooms[index]
  up = flight.stairs?.up else return []
  top = flight.rect().edge(up)
  just_beyond = Rect.on_wall(up, flight.rect().span(up), (top, top + up.outward()))
  var found = List<(Size, Int)>()
  for other, room in home.rooms {
    way = room.rect().shared(just_beyond)
      else (doorway_between(home, index, up, other) else continue)
    level = level_beside(room, up.opposite(), way.span(up))
    if level != top_level(flight) { found.push((other, level)) }
  }

  found
}

// A doorway in this side of one room that leads to the other, whichever of them it belongs to.
fn doorway_between(home: Home, room: Size, side: Side, other: Size) -> Rect? {
  for index, door in home.doors {
    beyond = if door.room == room and door.side == side {
      other
    } else if door.room == other and door.side == side.opposite() {
      room
    } else {
      continue
    }

    if home.opening(index) is some(opening) and opening.beyond == beyond { return opening.rect }
  }

  none
}
