// Finding, placing and removing the things on a plan.
import ../rules/home { Area, Door, Home, Level, longest, usual_wall }
import ../rules/measured_home { is_moved, stays_on_plan }
import ../rules/rect { Rect }
import ./flights { level_next_to }
import ./obstacles { holder_of, with_obstacles_from }
import ./openings { doorway_through }

pub type Item = room(Size) | door(Size) | obstacle(Size)

// Those that are drawn on top come last.
pub fn all_items(home: Home) -> List<Item> {
  var items = List<Item>()
  for index, _ in home.rooms { items.push(:room(index)) }
  for index, _ in home.obstacles { items.push(:obstacle(index)) }
  for index, _ in home.doors { items.push(:door(index)) }
  items
}

pub fn Item.id(self) -> Text {
  match self {
    :room(index) => "room {index}"
    :door(index) => "door {index}"
    :obstacle(index) => "obstacle {index}"
  }
}

pub fn Item.name(self, home: Home) -> Text {
  match self {
    :room(index) => home.room_name(index)
    :door(index) => home.door_name(index)
    :obstacle(index) => home.obstacle_name(index)
  }
}

pub fn Item.rect(self, home: Home) -> Rect {
  match self {
    :room(index) => home.rooms[index].rect()
    :obstacle(index) => home.obstacles[index].rect()
    :door(index) => home.opening(index)?.rect else doorway_through(home, index, usual_wall)
  }
}

// `slack` makes thin things easier to hit.
pub fn item_at(home: Home, x: Int, y: Int, slack: Int) -> Item? {
  all_items(home)
    .last_where(item => item.rect(home).grown(if item is :room(_) { 0 } else { slack }).has(x, y))
}

// A room that's drawn next to another starts level with it. This is none if that's out of range.
pub fn with_room(take home: Home, rect: Rect) -> (Home, Item)? {
  index = home.rooms.size
  level = try Level.of(level_next_to(home, rect) else 0)
  room = Area { name: "Room {index + 1}", x: 0, y: 0, width: 1, depth: 1, height: 240, level }
  home.rooms.push(try room.placed_at(rect))
  (home, :room(index))
}

pub fn with_obstacle(take home: Home, rect: Rect) -> (Home, Item)? {
  index = home.obstacles.size
  obstacle = Area { name: "Obstacle {index + 1}", x: 0, y: 0, width: 1, depth: 1, height: 90 }
  home.obstacles.push(try obstacle.placed_at(rect))
  (home, :obstacle(index))
}

// A room's doorways stay where they are on the plan while its walls are stretched.
pub fn stretched(home: Home, item: Item, rect: Rect) -> Home? {
  before = item.rect(home)
  var after = home
  match item {
    :door(_) => none
    :obstacle(index) => {
      after.obstacles[index] = try home.obstacles[index].placed_at(rect)
      after
    }
    :room(index) => {
      after.rooms[index] = try home.rooms[index].placed_at(rect)
      for i, door in home.doors {
        offset = door.offset + before.span(door.side).0 - rect.span(door.side).0
        if door.room == index { after.doors[i].offset = offset.clamp(0, longest) }
      }

      with_obstacles_from(home, after)
    }
  }
}

// Rooms take their doorways and obstacles with them.
pub fn with_rooms_moved(home: Home, rooms: [Size], east: Int, south: Int) -> Home? {
  claim if result is some(after) {
    after.doors == home.doors
      and after.rooms.size == home.rooms.size
      and every i, room in home.rooms {
        is_moved(room, after.rooms[i], if rooms.has(i) { (east, south) } else { (0, 0) })
      }
  }

  claim if result is none {
    (any i in rooms {
      i < home.rooms.size and not stays_on_plan(home.rooms[i], (east, south))
    }) or any obstacle in home.obstacles { not stays_on_plan(obstacle, (east, south)) }
  }

  var moved = home
  for index in rooms {
    moved.rooms[index] = try home.rooms[index].moved(east, south)
  }

  with_obstacles_from(home, moved)
}

pub fn renamed(take home: Home, item: Item, name: Str) -> Home {
  match item {
    :room(index) => home.rooms[index].name = name
    :door(index) => home.doors[index].name = name
    :obstacle(index) => home.obstacles[index].name = name
  }

  home
}

// There has to be a room to go from and one to go to.
pub fn Item.can_remove(self, home: Home) -> Bool { self is not :room(_) or home.rooms.size > 2 }

pub fn without(take home: Home, item: Item) -> Home {
  match item {
    :room(index) => return without_room(home, index)
    :door(index) => {
      home.obstacles = home.obstacles.filter(it => holder_of(it, home) != item)
      _ = home.doors.remove(index)
    }
    :obstacle(index) => _ = home.obstacles.remove(index)
  }

  home
}

// The doorways that lead into or out of a room go with it, and an obstacle goes with whichever it
// stands in.
fn Item.goes_with(self, gone: Item, home: Home) -> Bool {
  match (self, gone) {
    (:door(index), :room(room)) =>
      home.doors[index].room == room or home.opening(index)?.beyond == room
    (:obstacle(index), :room(_) | :door(_)) =>
      holder_of(home.obstacles[index], home) is some(holder) and holder.goes_with(gone, home)
    else => self == gone
  }
}

fn without_room(home: Home, gone: Size) -> Home {
  var rooms = home.rooms, doors = List<Door>(), obstacles = List<Area>()
  _ = rooms.remove(gone)
  for index, door in home.doors {
    if Item.door(index).goes_with(:room(gone), home) { continue }
    doors.push(Door { ..door, room: renumbered(door.room, gone) })
  }

  for index, obstacle in home.obstacles {
    if not Item.obstacle(index).goes_with(:room(gone), home) { obstacles.push(obstacle) }
  }

  Home {
    rooms,
    doors,
    obstacles,
    start: renumbered(home.start, gone),
    goal: renumbered(home.goal, gone),
  }
}

// A room's position once another has gone. The one that's gone gives way to a neighbor in the list.
fn renumbered(room: Size, gone: Size) -> Size {
  if room >= gone and room > 0 { room - 1 } else { room }
}

// An item is only a position in a list, so it changes when an earlier one is removed. This is none
// if it's removed too.
pub fn Item.after_removing(self, gone: Item, home: Home) -> Item? {
  kept = all_items(home).filter(item => not item.goes_with(gone, home))
  all_items(without(home, gone))[try kept.find(self)]
}

// Finds an item again after a change that wasn't made here, by its place or else by its name.
pub fn Item.counterpart(self, before: Home, after: Home) -> Item? {
  alike = all_items(after).filter(other => @is_same_kind(other))
  in_place = alike.filter(other => other.rect(after) == @rect(before))
  namesake = alike.first_where(other => other.name(after) == @name(before))
  if in_place.size == 1 { in_place[0] } else { namesake else try in_place.first() }
}

fn Item.is_same_kind(self, other: Item) -> Bool {
  (self, other) is (:room(_), :room(_)) | (:door(_), :door(_)) | (:obstacle(_), :obstacle(_))
}
