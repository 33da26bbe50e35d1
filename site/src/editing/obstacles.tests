import random { Rng }
import ../rules/drawn { drawn_home }
import ../rules/examples { HomeExample }
import ../rules/fixtures { loveseat, two_rooms }
import ../rules/home_and_sofa { Project }
import ./doorways { with_doorway_at }
import ./drag { Drag, Grip }
import ./measurements { AreaPart, Measurement }
import ./objections { Objection }
import ./openings { wall_thickness }
import ./placing { stretched }
import ./removing { after_removing, without }

fn example_or_drawn(edit rng: Rng) -> Home {
  if rng.chance(0.5) { return drawn_home(edit rng, loveseat) }
  HomeExample.all[rng.below(HomeExample.all.size)].home()
}

// Anything that can be typed, dragged or pressed to move a room or a doorway. This is none if it's
// refused.
fn edited(edit rng: Rng, home: Home) -> Home? {
  (room, door) = (rng.below(home.rooms.size), rng.below(home.doors.size))
  (across, down) = ([Side.east, Side.west][rng.below(2)], [Side.north, Side.south][rng.below(2)])
  grips: List<Grip> = [:body(:room(room)), :body(:door(door)), :corner(:room(room), across, down)]
  numbers: List<(Measurement, Int)> = [
    (:room(room, :width), 80 + rng.below(500)),
    (:room(room, :depth), 80 + rng.below(500)),
    (:door(door, :width), 40 + rng.below(80)),
    (:door(door, :offset), rng.below(200)),
    (:door(door, :wall), 1 + rng.below(80)),
  ]

  if rng.chance(0.1) { return with_doorway_at(home, door, home.doors[door].offset) }
  if rng.chance(0.4) {
    to = (rng.below(121) - 60, rng.below(121) - 60)
    return Drag { grip: grips[rng.below(3)], from: (0, 0), to, slack: 0 }.result(home)?.0
  }

  (measurement, number) = numbers[rng.below(numbers.size)]
  changed = measurement.set_to(number, Project { home, sofa: loveseat }) catch _ { return none }
  changed.home
}

// Where the first obstacle begins and ends along a doorway, and how far into the wall it begins.
fn place_in(home: Home, index: Size) -> (Int, Int, Int) {
  (door, it) = (home.doors[index], home.obstacles[0])
  room = home.rooms[door.room]
  (along, length) = if door.side is :north | :south {
    (it.x - room.x, it.width)
  } else {
    (it.y - room.y, it.depth)
  }

  into = match door.side {
    :north => room.y - (it.y + it.depth)
    :east => it.x - (room.x + room.width)
    :south => it.y - (room.y + room.depth)
    :west => room.x - (it.x + it.width)
  }

  (along - door.offset, along + length - door.offset, into)
}

// Under half of it is in rooms, and none is in another doorway.
fn is_only_in(home: Home, door: Size) -> Bool {
  it = home.obstacles[0].rect()
  2 * home.rooms.sum(room => room.rect().area_shared(it)) < it.width() * it.depth()
    and List
      .filled_by(home.doors.size, i => i)
      .all(other => other == door or not Item.door(other).rect(home).grown(80).overlaps(it))
}

test "whatever moves a doorway, an obstacle keeps its place in it" {
  var rng = random.new(each(0..2000)), home = example_or_drawn(edit rng)
  if home.openings().is_empty() { return }
  opening = home.openings()[rng.below(home.openings().size)]
  (door, hole) = (opening.door, opening.rect)
  (width, depth) = (1 + rng.below(min(hole.width(), 30)), 1 + rng.below(min(hole.depth(), 30)))
  (x, y) = (
    hole.left + rng.below(hole.width() - width + 1),
    hole.top + rng.below(hole.depth() - depth + 1),
  )
  home.obstacles = [Area { name: "Post", x, y, width, depth, height: 90 }]

  // It may have no room behind it for a while.
  for _ in 0..4 {
    if not is_only_in(home, door) { return }
    (from, to, into) = place_in(home, door)
    home = edited(edit rng, home) else continue
    (gap, thickness) = (home.doors[door].width, wall_thickness(home, door) else 80)
    now = place_in(home, door)

    // A doorway that becomes too small to have it there pushes it no further than it has to.
    pushed = max(0, to - gap)
    expect (now.0, now.1) == (from - pushed, to - pushed)
    expect if into < thickness { now.2 == into } else { now.2 < thickness }
  }
}

fn cottage_with(x: Int, width: Int) -> Home {
  post = Area { name: "Post", x, y: 72, width, depth: 20, height: 185 }
  Home { ..HomeExample.cottage.home(), obstacles: [post] }
}

// Stable door's wall runs from x = 290 to 330.
test "an obstacle that's in both a room and a doorway goes with the one that has most of it" {
  (x, y) = each((274, 72), (276, 102), (314, 102), (316, 72))
  expect with_doorway_at(cottage_with(x, 30), 0, 100)?.obstacles[0].y == y
}

test "an obstacle is removed with its doorway, and with a room that takes that doorway along" {
  home = cottage_with(295, 30)
  (gone, is_kept) = each<(Item, Bool)>(
    (:door(0), false),
    (:room(0), false),
    (:room(1), false),
    (:door(1), true),
    (:room(2), true),
  )
  expect without(home, gone).obstacles.is_empty() != is_kept
  expect (after_removing(Item.obstacle(0), gone, home) is none) != is_kept
}

test "a doorway isn't moved if its obstacle would go off the plan" {
  var home = two_rooms(100)
  for edit room in home.rooms { room.y = 2950 }
  home.obstacles = [Area { name: "Post", x: 252, y: 2990, width: 5, depth: 5, height: 90 }]
  (offset, before) = (Measurement.door(0, :offset), Project { home, sofa: loveseat })
  expect offset.set_to(40, before).home.obstacles[0].y == 3000
  expect offset.set_to(41, before) fails Objection.obstacle_off_the_plan
}

// Whether a rectangle is all floor, a square centimeter at a time.
fn is_all_floor(floors: [Rect], rect: Rect) -> Bool {
  for x in rect.left..rect.right {
    for y in rect.top..rect.bottom {
      if not floors.any(it => it.has(x, y)) { return false }
    }
  }

  true
}

test "a typed size keeps an obstacle's back to its wall, and puts in a wall only what has no space" {
  set_time_limit(120s)
  var rng = random.new(each(0..1000)), home = example_or_drawn(edit rng)
  floors = home.rooms.map(it => it.rect()) + home.openings().map(it => it.rect)

  // It's often against a wall, and may stand in two rooms or a doorway.
  (spot, width, depth) = (floors[rng.below(floors.size)], 1 + rng.below(20), 1 + rng.below(20))
  (x, y) = (rng.below(3 * spot.width()) - spot.width(), rng.below(3 * spot.depth()) - spot.depth())
  over = if rng.chance(0.3) { 10 } else { 0 }
  obstacle = Area {
    name: "",
    x: spot.left + min(max(x, -over), spot.width() - width + over),
    y: spot.top + min(max(y, -over), spot.depth() - depth + over),
    width,
    depth,
    height: 90,
  }

  if not is_all_floor(floors, obstacle.rect()) { return }
  (part, way) = if rng.chance(0.5) {
    (AreaPart.width, Side.north)
  } else {
    (AreaPart.depth, Side.east)
  }

  (from, to) = obstacle.rect().span(way)
  lanes = (obstacle.rect().edge(way), obstacle.rect().edge(way.opposite()))
  var low = from, high = to
  while is_all_floor(floors, Rect.on_wall(way, (low - 1, low), lanes)) { low -= 1 }
  while is_all_floor(floors, Rect.on_wall(way, (high, high + 1), lanes)) { high += 1 }

  // One that's drawn with its end in a wall comes out of it. With only a corner in one, it would
  // be its side that's in the wall as much as its end.
  sunk = if rng.chance(0.3) { rng.below(to - from) } else { 0 }
  back = if from == low { (from - sunk, from) } else { (to, to + sunk) }
  is_sunk = floors.all(it => not it.overlaps(Rect.on_wall(way, back, lanes)))
  drawn = if is_sunk { (min(from, back.0), max(to, back.1)) } else { (from, to) }
  home.obstacles = [obstacle]
  home = stretched(home, :obstacle(0), Rect.on_wall(way, drawn, lanes)) else panic("it's in range")

  length = 1 + rng.below([30, 200, 2000][rng.below(3)])
  typed = Measurement.obstacle(0, part).set_to(length, Project { home, sofa: loveseat })
  start = if from == low {
    low
  } else if to == high {
    high - length
  } else {
    min(from, high - length)
  }

  expect typed.home.obstacles[0].rect()
    == Rect.on_wall(way, (max(start, -3000), max(start, -3000) + length), lanes)
}

test "a radiator that was drawn from inside the wall grows along it, past the side of a doorway" {
  home = HomeExample.apartment.home()
  radiator = Area { name: "Radiator", x: 520, y: 315, width: 20, depth: 17, height: 70 }
  (width, x) = each((90, 520), (300, 412))
  expect with_length(radiator, home, :width, width) == Area { ..radiator, x, width }
}

test "an obstacle that's wholly in a wall, or at the edge of the plan, takes any size" {
  var home = two_rooms(100)
  buried = Area { name: "Pipe", x: 20, y: 150, width: 10, depth: 10, height: 90 }
  expect with_length(buried, home, :depth, 60) == Area { ..buried, depth: 60 }
  home.rooms[0].y = -3000
  expect with_length(Area { ..buried, y: -2860 }, home, :depth, 2000).y == -3000
}
