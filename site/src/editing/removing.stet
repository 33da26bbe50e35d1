// Removing a thing from the plan, with all that goes with it.
import ../rules/home { Home }
import ./items { Item, all_items }
import ./obstacles { holder_of }

// There has to be a room to go from and one to go to.
pub fn can_remove(home: Home, item: Item) -> Bool { item is not :room(_) or home.rooms.size > 2 }

pub fn without(home: Home, gone: Item) -> Home {
  var doors = those_left(home.doors, index => goes_with(:door(index), gone, home))
  for edit door in doors { door.room = renumbered(door.room, gone) }
  Home {
    rooms: those_left(home.rooms, index => goes_with(:room(index), gone, home)),
    doors,
    obstacles: those_left(home.obstacles, index => goes_with(:obstacle(index), gone, home)),
    start: renumbered(home.start, gone),
    goal: renumbered(home.goal, gone),
  }
}

fn those_left<T: Copy>(things: [T], goes: fn(Size) -> Bool) -> List<T> {
  var left: List<T> = things
  for index in reverse 0..things.size {
    if goes(index) { _ = left.remove(index) }
  }

  left
}

// An item is only a position in a list, so it changes when an earlier one is removed. This is none
// if it's removed too.
pub fn after_removing(item: Item, gone: Item, home: Home) -> Item? {
  kept = all_items(home).filter(it => not goes_with(it, gone, home))
  position = try kept.find(item)
  index = kept[..position].count(it => it.is_same_kind(item))
  match item {
    :room(_) => :room(index)
    :door(_) => :door(index)
    :obstacle(_) => :obstacle(index)
  }
}

// The doorways that lead into or out of a room go with it, and an obstacle goes with whichever it
// stands in.
fn goes_with(item: Item, gone: Item, home: Home) -> Bool {
  match (item, gone) {
    (:door(index), :room(room)) =>
      home.doors[index].room == room or home.opening(index)?.beyond == room
    (:obstacle(index), :room(_) | :door(_)) =>
      holder_of(home.obstacles[index], home) is some(holder) and goes_with(holder, gone, home)
    else => item == gone
  }
}

// A room's position once something has gone. One that's gone gives way to a neighbor in the list.
fn renumbered(room: Size, gone: Item) -> Size {
  if gone is :room(index) and room >= index and room > 0 { room - 1 } else { room }
}
