// Sofas and homes that are drawn at random.
import random { Rng }
import ./home { Area, Door, Hinge, Home, Stairs }
import ./levels { top_level }
import ./pose { Attitude }
import ./rect { Side }
import ./sofa { Sofa }

fn pick(edit rng: Rng, low: Int, high: Int) -> Int { low + rng.below(max(high - low, 0) + 1) }

// Anything from a chair to a wardrobe. Some have no legs, and some are plain boxes.
pub fn drawn_sofa(edit rng: Rng) -> Sofa {
  (depth, height) = (pick(edit rng, 30, 100), pick(edit rng, 30, 100))
  legs = max(0, pick(edit rng, -5, 15))
  Sofa {
    length: pick(edit rng, 40, 220),
    depth,
    height,
    height_without_legs: height - legs,
    arm_height: min(height, pick(edit rng, legs + 1, height + 15)),
    back_thickness: pick(edit rng, 1, depth / 2),
  }
}

// It's often in one of the stances, and often tilted between them.
pub fn drawn_attitude(edit rng: Rng) -> Attitude {
  Attitude {
    turn: rng.below(120),
    tip: if rng.chance(0.3) { 0 } else { pick(edit rng, -40, 40).clamp(-30, 30) },
    roll: pick(edit rng, -15, 45).clamp(0, 30),
  }
}

// A chain of rooms that wanders any way, with about as much room as the sofa needs. It may double
// back so that rooms overlap.
pub fn drawn_home(edit rng: Rng, sofa: Sofa) -> Home {
  var home = Home { rooms: [drawn_room(edit rng, sofa)], start: 0, goal: 0 }
  for _ in 0..pick(edit rng, 1, 3) { add_room(edit rng, edit home, sofa) }
  for room in copy home.rooms {
    if rng.chance(0.5) { home.obstacles.push(drawn_obstacle(edit rng, room)) }
  }

  if rng.chance(0.5) { home.goal = home.rooms.size - 1 } else { home.start = home.rooms.size - 1 }
  home
}

// The same, with its rooms at all sorts of levels. Those on the way are often stairs, which mostly
// lead on from the room before.
pub fn drawn_house(edit rng: Rng, sofa: Sofa) -> Home {
  var home = drawn_home(edit rng, sofa), level = pick(edit rng, -1000, 1000)
  for index in 0..home.rooms.size {
    var room = home.rooms[index]
    room.level = level + if rng.chance(0.5) { 0 } else { pick(edit rng, -40, 40) }
    room.height += rng.below(60)
    if 0 < index < home.rooms.size - 1 and rng.chance(0.7) {
      up = Side.all[rng.below(4)]
      room.stairs = Stairs { up, steps: pick(edit rng, 1, 9), rise: pick(edit rng, 1, 20) }
    }

    level = if rng.chance(0.7) { top_level(room) } else { room.level }
    home.rooms[index] = room
  }

  home
}

// Half of these are all at level 0.
pub fn drawn_home_or_house(edit rng: Rng, sofa: Sofa) -> Home {
  if rng.chance(0.5) { drawn_home(edit rng, sofa) } else { drawn_house(edit rng, sofa) }
}

// A porch, a hall with a pipe in it, and a room that's through the hall's side.
pub fn drawn_cramped_home(edit rng: Rng) -> Home {
  across = pick(edit rng, 95, 130)
  (porch_height, hall_height) = (pick(edit rng, 170, 240), pick(edit rng, 170, 240))
  wall = pick(edit rng, 5, 30)
  rooms: List<Area> = [
    Area { name: "Porch", x: -200, y: -20, width: 190, depth: 150, height: porch_height },
    Area { name: "Hall", x: 0, y: 0, width: 240, depth: across, height: hall_height },
    Area { name: "Den", x: 40, y: across + wall, width: 220, depth: 200, height: 230 },
  ]

  width = pick(edit rng, 70, 90)
  front = Door { name: "Front", room: 1, side: :west, offset: 4, width, height: 200, hinge: :near }
  inner = Door {
    name: "Inner",
    room: 1,
    side: :south,
    offset: 120,
    width: pick(edit rng, 66, 86),
    height: pick(edit rng, 150, 200),
    hinge: :far,
    opens_inward: rng.below(2) == 0,
  }

  pipe = Area { name: "Pipe", x: pick(edit rng, 20, 200), y: 0, width: 6, depth: 6, height: 90 }
  Home { rooms, doors: [front, inner], obstacles: [pipe], start: 0, goal: 2 }
}

fn drawn_room(edit rng: Rng, sofa: Sofa) -> Area {
  girth = max(sofa.depth, sofa.height)
  reach = max(sofa.length, girth)
  (long, short) = (reach + pick(edit rng, 20, 90), girth + pick(edit rng, 15, 90))
  (width, depth) = if rng.chance(0.5) { (long, short) } else { (short, long) }
  (x, y) = (pick(edit rng, -1500, 1500), pick(edit rng, -1500, 1500))
  Area { name: "", x, y, width, depth, height: reach + pick(edit rng, -5, 60) }
}

fn drawn_obstacle(edit rng: Rng, room: Area) -> Area {
  Area {
    name: "",
    x: room.x + pick(edit rng, -5, room.width),
    y: room.y + if rng.chance(0.5) { -3 } else { pick(edit rng, 0, room.depth) },
    width: pick(edit rng, 1, 20),
    depth: pick(edit rng, 1, 20),
    height: pick(edit rng, 1, room.height),
  }
}

// The new room either touches the last one, or has a doorway that belongs to either of them.
fn add_room(edit rng: Rng, edit home: Home, sofa: Sofa) {
  (index, side) = (home.rooms.size, Side.all[rng.below(4)])
  last = copy home.rooms[index - 1]
  (wall, shift) = (max(0, pick(edit rng, -6, 30)), pick(edit rng, -15, 15))
  var room = Area { ..drawn_room(edit rng, sofa), x: last.x + shift, y: last.y + shift }
  match side {
    :north => room.y = last.y - wall - room.depth
    :east => room.x = last.x + last.width + wall
    :south => room.y = last.y + last.depth + wall
    :west => room.x = last.x - wall - room.width
  }

  home.rooms.push(room)
  if wall == 0 { return }
  (here, there) = (last.rect().span(side), room.rect().span(side))
  (from, to) = (max(here.0, there.0), min(here.1, there.1))
  needed = [sofa.depth, sofa.depth + 20, sofa.height][rng.below(3)]
  width = min(to - from, needed + pick(edit rng, -2, 8))
  (owner, facing) = if rng.chance(0.5) { (index - 1, side) } else { (index, side.opposite()) }
  hinges: List<Hinge?> = [none, :near, :far]
  home.doors.push(Door {
    name: "",
    room: owner,
    side: facing,
    offset: pick(edit rng, from, to - width) - home.rooms[owner].rect().span(side).0,
    width,
    height: pick(edit rng, sofa.height, room.height + 10),
    hinge: hinges[rng.below(3)],
    opens_inward: rng.chance(0.5),
  })
}
