// Adding, stretching and moving rooms and obstacles.
import ../rules/home { Area, Home, Level, longest }
import ../rules/measured_home { is_moved, stays_on_plan }
import ../rules/rect { Rect }
import ./flights { level_next_to }
import ./items { Item }
import ./obstacles { with_obstacles_from }

// A room that's drawn next to another starts level with it. This is none if that's out of range.
pub fn with_room(take home: Home, rect: Rect) -> (Home, Item)? {
  index = home.rooms.size
  level = try Level.of(level_next_to(home, rect) else 0)
  room = Area { name: "Room {index + 1}", x: 0, y: 0, width: 1, depth: 1, height: 240, level }
  home.rooms.push(try room.placed_at(rect))
  (home, :room(index))
}

pub fn with_obstacle(take home: Home, rect: Rect) -> (Home, Item)? {
  index = home.obstacles.size
  obstacle = Area { name: "Obstacle {index + 1}", x: 0, y: 0, width: 1, depth: 1, height: 90 }
  home.obstacles.push(try obstacle.placed_at(rect))
  (home, :obstacle(index))
}

// A room's doorways stay where they are on the plan while its walls are stretched.
pub fn stretched(home: Home, item: Item, rect: Rect) -> Home? {
  before = item.rect(home)
  var after = home
  match item {
    :door(_) => none
    :obstacle(index) => {
      after.obstacles[index] = try home.obstacles[index].placed_at(rect)
      after
    }
    :room(index) => {
      after.rooms[index] = try home.rooms[index].placed_at(rect)
      for i, door in home.doors {
        offset = door.offset + before.span(door.side).0 - rect.span(door.side).0
        if door.room == index { after.doors[i].offset = offset.clamp(0, longest) }
      }

      with_obstacles_from(home, after)
    }
  }
}

// Rooms take their doorways and obstacles with them.
pub fn with_rooms_moved(home: Home, rooms: [Size], east: Int, south: Int) -> Home? {
  claim if result is some(after) {
    after.doors == home.doors
      and after.rooms.size == home.rooms.size
      and every i, room in home.rooms {
        is_moved(room, after.rooms[i], if rooms.has(i) { (east, south) } else { (0, 0) })
      }
  }

  claim if result is none {
    (any i in rooms {
      i < home.rooms.size and not stays_on_plan(home.rooms[i], (east, south))
    }) or any obstacle in home.obstacles { not stays_on_plan(obstacle, (east, south)) }
  }

  var moved = home
  for index in rooms {
    moved.rooms[index] = try home.rooms[index].moved(east, south)
  }

  with_obstacles_from(home, moved)
}
