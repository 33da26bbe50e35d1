// Removing a thing from the plan, with all that goes with it.
import ../rules/home { Area, Door, Home }
import ./items { Item, all_items }
import ./obstacles { holder_of }

// There has to be a room to go from and one to go to.
pub fn can_remove(home: Home, item: Item) -> Bool { item is not :room(_) or home.rooms.size > 2 }

pub fn without(home: Home, gone: Item) -> Home {
  var rooms = List<Area>(), doors = List<Door>(), obstacles = List<Area>()
  for item in items_left(home, gone) {
    match item {
      :room(index) => rooms.push(home.rooms[index])
      :door(index) => {
        door = home.doors[index]
        doors.push(Door { ..door, room: renumbered(door.room, gone) })
      }
      :obstacle(index) => obstacles.push(home.obstacles[index])
    }
  }

  (start, goal) = (renumbered(home.start, gone), renumbered(home.goal, gone))
  Home { rooms, doors, obstacles, start, goal }
}

// An item is only a position in a list, so it changes when an earlier one is removed. This is none
// if it's removed too.
pub fn after_removing(item: Item, gone: Item, home: Home) -> Item? {
  all_items(without(home, gone))[try items_left(home, gone).find(item)]
}

fn items_left(home: Home, gone: Item) -> List<Item> {
  all_items(home).filter(item => not goes_with(item, gone, home))
}

// The doorways that lead into or out of a room go with it, and an obstacle goes with whichever it
// stands in.
fn goes_with(item: Item, gone: Item, home: Home) -> Bool {
  match (item, gone) {
    (:door(index), :room(room)) =>
      home.doors[index].room == room or home.opening(index)?.beyond == room
    (:obstacle(index), :room(_) | :door(_)) =>
      holder_of(home.obstacles[index], home) is some(holder) and goes_with(holder, gone, home)
    else => item == gone
  }
}

// A room's position once something has gone. One that's gone gives way to a neighbor in the list.
fn renumbered(room: Size, gone: Item) -> Size {
  if gone is :room(index) and room >= index and room > 0 { room - 1 } else { room }
}
