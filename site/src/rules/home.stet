// A home as someone has measured it. Every length here is in centimeters.
import json { Json }
import ./labels { label, labels_differ }
import ./measured_home {
  could_join, has_doorways_apart, is_in_door, is_in_doorway, leads_to, share_no_floor, wall_between,
}
import ./rect { Rect, Side }
import ./swing { is_shut }

pub const usual_wall = 12

// Rooms that are further apart than this can't have a doorway between them.
pub const thickest_wall = 80
pub const leaf_thickness = 4

pub const farthest = 3000
pub const longest = 2000
pub const highest_level = 2000
pub const most_steps = 30
pub const highest_rise = 40

pub type Position = Int where -farthest <= it <= farthest
pub type Length = Int where 1 <= it <= longest
pub type Offset = Int where 0 <= it <= longest
pub type Level = Int where -highest_level <= it <= highest_level
pub type Steps = Int where 1 <= it <= most_steps
pub type Rise = Int where 1 <= it <= highest_rise

// A straight flight that fills its room, and goes up to the side `up`.
pub data Stairs { up: Side, steps: Steps, rise: Rise }

// A room measured from wall to wall and up to its ceiling, or an obstacle that stands on the floor.
// The height of either is from the floor under each part of it. Only a room's `level` and `stairs`
// count.
pub data Area {
  name: Text,
  x: Position,
  y: Position,
  width: Length,
  depth: Length,
  height: Length,
  level: Level = 0,
  stairs: Stairs? = none,
}

pub fn Area.rect(self) -> Rect {
  Rect { left: @x, top: @y, right: @x + @width, bottom: @y + @depth }
}

// This is none if the rectangle is empty, too large or off the edge of the plan.
pub fn Area.placed_at(self, rect: Rect) -> Area? {
  Area {
    ..self,
    x: try Position.of(rect.left),
    y: try Position.of(rect.top),
    width: try Length.of(rect.width()),
    depth: try Length.of(rect.depth()),
  }
}

pub fn Area.moved(self, east: Int, south: Int) -> Area? { @placed_at(@rect().moved(east, south)) }

// Which end of the doorway a door hangs from. The near end is the northern or western one.
pub type Hinge = near | far

// A doorway in one wall of a room. `hinge` is none if no door hangs in it.
pub data Door {
  name: Text,
  room: Size,
  side: Side,
  offset: Offset,
  width: Length,
  height: Length,
  hinge: Hinge? = none,
  opens_inward: Bool = false,
}

// Rooms that touch or overlap are one open space, and all that lies between the others is wall.
// The sofa is to go from the room `start` to the room `goal`.
pub data Home {
  rooms: List<Area>,
  doors: List<Door> = [],
  obstacles: List<Area> = [],
  start: Size,
  goal: Size,
} where start < rooms.size and goal < rooms.size and every door in doors { door.room < rooms.size }

Stairs is Json
Area is Json
Hinge is Json
Door is Json
Home is Json

// The hole that a doorway makes in its wall, and the room that it leads to.
pub data Opening { door: Size, beyond: Size, rect: Rect }

pub spec fn is_cut_right(home: Home, opening: Opening) -> Bool {
  door = home.doors.get(opening.door) else return false
  beyond = home.rooms.get(opening.beyond) else return false
  leads_to(home, door, beyond) and every x: Int {
    every y: Int { opening.rect.has(x, y) == is_in_doorway(home, door, x, y) }
  }
}

// Of rooms that are just as near, a doorway is said to lead to the first.
pub spec fn is_first_behind(home: Home, door: Door, index: Size) -> Bool {
  home.rooms.get(index) is some(room)
    and leads_to(home, door, room)
    and every earlier in 0..index { not leads_to(home, door, home.rooms[earlier]) }
}

pub spec fn is_blind(home: Home, door: Door) -> Bool {
  every room in home.rooms { not leads_to(home, door, room) }
}

// This is none unless there's a room on both sides of the whole width of the doorway.
pub fn Home.opening(self, index: Size) -> Opening? {
  claim match result {
    some(opening) => opening.door == index and is_cut_right(self, opening)
    none => is_blind(self, @doors[index])
  }

  claim if result is some(opening) { is_first_behind(self, @doors[index], opening.beyond) }

  door = @doors[index]
  (room, side) = (@rooms[door.room].rect(), door.side)
  beyond = try @room_beyond(door)
  through = (room.edge(side), @rooms[beyond].rect().edge(side.opposite()))
  Opening { door: index, beyond, rect: Rect.on_wall(side, door.span(room), through) }
}

pub fn Home.openings(self) -> List<Opening> {
  claim every opening in result { is_cut_right(self, opening) }
  claim every index, door in @doors {
    (any opening in result { opening.door == index }) or is_blind(self, door)
  }

  var openings = List<Opening>()
  for index, _ in @doors {
    if @opening(index) is some(opening) { openings.push(opening) }
  }

  openings
}

// Two doorways that share some floor, if there are any.
pub fn Home.overlapping_doors(self) -> (Size, Size)? {
  claim if result is none { has_doorways_apart(self) }

  for later, _ in @doors {
    for earlier in 0..later {
      if @do_doorways_overlap(earlier, later) { return (earlier, later) }
    }
  }

  none
}

fn Home.do_doorways_overlap(self, one: Size, other: Size) -> Bool {
  claim result or share_no_floor(self, @doors[one], @doors[other])

  (@opening(one), @opening(other)) is (some(first), some(second))
    and first.rect.overlaps(second.rect)
}

// Where the doorway begins and ends, along the wall of its room.
pub fn Door.span(self, room: Rect) -> (Int, Int) {
  from = room.span(@side).0 + @offset
  (from, from + @width)
}

// The nearest room that lies behind all of the doorway.
fn Home.room_beyond(self, door: Door) -> Size? {
  claim match result {
    some(index) => is_first_behind(self, door, index)
    none => every other in @rooms { not could_join(@rooms[door.room], door, other) }
  }

  (room, side) = (@rooms[door.room].rect(), door.side)
  spec own = @rooms[door.room]
  along = door.span(room)
  if along.1 > room.span(side).1 { return none }
  var nearest: Size? = none, least = thickest_wall + 1
  for index, other in @rooms {
    invariant match nearest {
      some(it) => it < index
        and could_join(own, door, @rooms[it])
        and least == wall_between(own, side, @rooms[it])
        and every i in 0..it {
          if could_join(own, door, @rooms[i]) { least < wall_between(own, side, @rooms[i]) }
        }
      none => least == 81
    }

    invariant every i in 0..index {
      if could_join(own, door, @rooms[i]) { least <= wall_between(own, side, @rooms[i]) }
    }

    (from, to) = other.rect().span(side)
    thickness = (other.rect().edge(side.opposite()) - room.edge(side)) * side.outward()
    if 0 < thickness < least and from <= along.0 and along.1 <= to {
      nearest = index
      least = thickness
    }
  }

  nearest
}

// Where a door is while it's on. It stands open, at a right angle to its wall and inside its frame.
// If it can't, it fills its doorway.
pub fn Home.leaf(self, index: Size) -> Rect? {
  claim every x: Int {
    every y: Int {
      is_in_door(self, @doors[index], x, y) == (result is some(leaf) and leaf.has(x, y))
    }
  }

  door = @doors[index]
  hinge = try door.hinge
  hole = (try @opening(index)).rect
  if is_shut(self, index) { return hole }
  (from, to) = hole.span(door.side)
  along = if hinge == :near { (from, from + leaf_thickness) } else { (to - leaf_thickness, to) }
  face = hole.edge(door.swing())
  Rect.on_wall(door.side, along, (face, face + door.width * door.swing().outward()))
}

// The way that a door points when it's open.
pub fn Door.swing(self) -> Side {
  if @opens_inward { @side.opposite() } else { @side }
}

pub fn Home.room_at(self, x: Int, y: Int) -> Size? {
  @rooms.find_last_where(room => room.rect().has(x, y))
}

pub fn Home.bounds(self) -> Rect {
  var bounds = @rooms[0].rect()
  for room in @rooms { bounds = bounds.joined(room.rect()) }
  bounds
}

pub fn Home.room_name(self, index: Size) -> Text { label(@rooms.map(it => it.name), index, "Room") }
pub fn Home.door_name(self, index: Size) -> Text { label(@doors.map(it => it.name), index, "Door") }

pub fn Home.obstacle_name(self, index: Size) -> Text {
  label(@obstacles.map(it => it.name), index, "Obstacle")
}

pub proof fn no_two_doors_read_alike(home: Home, one: Size, other: Size) {
  require one < other < home.doors.size
  claim if home.door_name(one) returns first and home.door_name(other) returns second {
    first != second
  }

  // This is true of any list of names.
  labels_differ(home.doors.map(it => it.name), one, other, "Door")
}
