// What a drag on the plan would do, if it ended where it is now.
import ../rules/home { Home }
import ../rules/rect { Rect, Side }
import ./doorways { with_doorway, with_doorway_at }
import ./items { Item, item_at }
import ./placing { stretched, with_obstacle, with_room, with_rooms_moved }
import ./snapping { nudge, snapped_edge }

const smallest_room = 30

pub table Tool | label: Str | hint: Str {
  select       | "Select"   | "Drag a thing to move it, or its corner to resize it"
  room         | "Room"     | "Drag out a room. Push it into another to join them, as for a bend in a hall"
  doorway      | "Doorway"  | "Click a wall between two rooms"
  obstacle     | "Obstacle" | "Drag out a radiator, a post or anything else that stays put"
}

pub type Grip = draw(Tool) | body(Item) | corner(item: Item, across: Side, down: Side)

// `slack` is how many centimeters the pointer may be off by.
pub data Drag { grip: Grip, from: (Int, Int), to: (Int, Int), slack: Int }

pub fn Drag.begin(home: Home, tool: Tool, selected: Item?, spot: (Int, Int), slack: Int) -> Drag? {
  grip = if tool != :select {
    Grip.draw(tool)
  } else if selected is some(item) and corner_at(home, item, spot, slack) is some(corner) {
    corner
  } else {
    Grip.body(try item_at(home, spot.0, spot.1, slack))
  }

  Drag { grip, from: spot, to: spot, slack }
}

fn corner_at(home: Home, item: Item, spot: (Int, Int), slack: Int) -> Grip? {
  if item is :door(_) { return none }
  rect = item.rect(home)
  across: Side = if spot.0 < rect.middle().0 { :west } else { :east }
  down: Side = if spot.1 < rect.middle().1 { :north } else { :south }

  // The middle of a small obstacle is near its corners too, and has to be left for moving it.
  distance = max((rect.edge(across) - spot.0).abs(), (rect.edge(down) - spot.1).abs())
  from_middle = max((rect.middle().0 - spot.0).abs(), (rect.middle().1 - spot.1).abs())
  if distance <= slack and distance < from_middle { :corner(item, across, down) } else { none }
}

// The home as it would be, and the item to select in it.
pub fn Drag.result(self, home: Home) -> (Home, Item)? {
  match @grip {
    :draw(tool) => @drawn(home, tool)
    :body(item) => (try @moved(home, item), item)
    :corner(item, across, down) => (try @resized(home, item, across, down), item)
  }
}

// A slight wobble along one axis is ignored, so that it doesn't spoil what was measured along it.
fn Drag.travel(self) -> (Int, Int) {
  (east, south) = (@to.0 - @from.0, @to.1 - @from.1)
  (if east.abs() * 2 > @slack { east } else { 0 }, if south.abs() * 2 > @slack { south } else { 0 })
}

fn Drag.drawn(self, home: Home, tool: Tool) -> (Home, Item)? {
  rect = Rect.between(@from, @to)
  match tool {
    :select => none
    :room => with_room(home, try snapped_room(rect, Side.all, other_rooms(home, none)))
    :doorway => with_doorway(home, @to.0, @to.1, @slack)
    :obstacle => with_obstacle(home, rect)
  }
}

fn Drag.moved(self, home: Home, item: Item) -> Home? {
  (east, south) = @travel()
  if east == 0 and south == 0 { return home }
  rect = item.rect(home).moved(east, south)
  match item {
    :obstacle(_) => stretched(home, item, rect)
    :door(index) => {
      door = home.doors[index]
      with_doorway_at(
        home,
        index,
        door.offset + if door.side.is_horizontal() { east } else { south },
      )
    }
    :room(index) => {
      others = other_rooms(home, index)
      across = if east == 0 { 0 } else { east + nudge(rect, :east, others) }
      down = if south == 0 { 0 } else { south + nudge(rect, :south, others) }
      with_rooms_moved(home, [index], across, down)
    }
  }
}

fn Drag.resized(self, home: Home, item: Item, across: Side, down: Side) -> Home? {
  (east, south) = @travel()
  var rect = item.rect(home), sides = List<Side>()
  for (side, by) in [(across, east), (down, south)] {
    rect = with_edge(rect, side, rect.edge(side) + by)
    if by != 0 { sides.push(side) }
  }

  if item is :room(index) {
    rect = try snapped_room(rect, sides, other_rooms(home, index))
  }

  stretched(home, item, rect)
}

fn snapped_room(rect: Rect, sides: [Side], others: [Rect]) -> Rect? {
  var snapped = rect
  for side in sides {
    snapped = with_edge(snapped, side, snapped_edge(rect, side, others))
  }

  if min(snapped.width(), snapped.depth()) < smallest_room { none } else { snapped }
}

fn with_edge(rect: Rect, side: Side, edge: Int) -> Rect {
  match side {
    :north => Rect { ..rect, top: edge }
    :east => Rect { ..rect, right: edge }
    :south => Rect { ..rect, bottom: edge }
    :west => Rect { ..rect, left: edge }
  }
}

fn other_rooms(home: Home, except: Size?) -> List<Rect> {
  var rects = home.rooms.map(room => room.rect())
  if except is some(index) { _ = rects.remove(index) }
  rects
}
