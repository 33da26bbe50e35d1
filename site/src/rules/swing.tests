import random
import ../search/plain_model
import ./drawn { drawn_home_or_house, drawn_sofa }
import ./examples { HomeExample }
import ./fixtures { empty_rooms }
import ./home { Area, Door, Hinge, Length, Stairs }

fn with_post(x: Int, y: Int, height: Length = 100) -> Home {
  Home { ..empty_rooms, obstacles: [Area { name: "Post", x, y, width: 10, depth: 10, height }] }
}

test "an obstacle stops a door if it reaches into the quarter circle, and not if it touches" {
  // 54, 72 and 90 are the sides of a right triangle.
  (right, below, stops) = each(
    (63, 63, true),
    (64, 64, false),
    (54, 71, true),
    (54, 72, false),
    (89, 0, true),
    (90, 0, false),
    (30, -9, true),
    (30, -10, false),
    (-9, 30, true),
    (-10, 30, false),
  )

  expect in_way_of_door(with_post(312 + right, 105 + below, height: each(1, 100)), 0)
    == if stops { some(Cause.obstacle(0)) } else { none }
}

test "the quarter circle is at the hinges, on the side that the door opens to" {
  posts = [(390, 105), (390, 185), (212, 105), (212, 185)]
  (hinge, opens_inward, stopped_by) =
    each((Hinge.near, false, 0), (Hinge.far, false, 1), (Hinge.near, true, 2), (Hinge.far, true, 3))
  for i, (x, y) in posts {
    var home = with_post(x, y)
    home.doors[0] = Door { ..home.doors[0], hinge, opens_inward }
    expect is_shut(home, 0) == (i == stopped_by)
  }
}

test "a wall stops a door, unless the room beyond is one space with the door's" {
  var home = empty_rooms
  home.rooms[1].width = 90
  expect in_way_of_door(home, 0) is none
  home.rooms[1].width = 89
  expect in_way_of_door(home, 0) == Cause.wall
  home.rooms.push(Area { ..home.rooms[1], x: 401 })
  expect in_way_of_door(home, 0) is none
}

test "a ceiling stops a door that's higher" {
  var home = empty_rooms
  home.rooms[0].height = 100
  home.rooms[1].height = 203
  expect in_way_of_door(home, 0) is none
  home.rooms[1].height = 202
  expect in_way_of_door(home, 0) == Cause.ceiling(1)
}

test "a door's swing is measured from its doorway's floor" {
  var home = with_post(320, 110, height: 37)
  home.rooms[1].level = -37
  expect in_way_of_door(home, 0) is none
  home.obstacles[0].height = 38
  expect in_way_of_door(home, 0) == Cause.obstacle(0)
  home = empty_rooms
  home.rooms[1].level = -38
  expect in_way_of_door(home, 0) == Cause.ceiling(1)
}

test "a higher floor or a step stops a door, and a lower one doesn't" {
  var home = empty_rooms
  home.rooms[1].width = 89
  home.rooms.push(Area { ..home.rooms[1], x: 401, level: each(-18, 0, 1) })
  if each(true, false) {
    home.rooms[2].stairs = Stairs { up: :east, steps: 3, rise: 18 }
  }

  is_higher = home.rooms[2].level > if home.rooms[2].stairs is none { 0 } else { -18 }
  expect in_way_of_door(home, 0) == if is_higher { some(Cause.floor(2)) } else { none }
}

test "a door may swing through another doorway, and its door, if it clears the top of the frame" {
  var home = empty_rooms
  home.rooms[1].width = 80
  home.rooms.push(Area { ..home.rooms[1], x: 404, width: 200 })
  home.doors.push(Door { ..home.doors[0], room: 1, offset: 15, opens_inward: true })
  expect in_way_of_door(home, 0) is none
  home.doors[1].height = 202
  expect in_way_of_door(home, 0) == Cause.lintel(1)
}

test "a doorway with no door, or no room behind it, has no door to shut" {
  var home = with_post(320, 110)
  if each(true, false) { home.doors[0].hinge = none } else { home.doors[0].offset = 0 }
  expect not is_shut(home, 0) and home.leaf(0) is none
}

test "every door of every example can open" (example: HomeExample) {
  for door, _ in example.home().doors { expect not is_shut(example.home(), door) }
}

test "the plain model finds the same doors shut, in any home" (seed: u32) {
  var rng = random.new(seed)
  sofa = drawn_sofa(edit rng)
  home = drawn_home_or_house(edit rng, sofa)
  for index, door in home.doors {
    expect is_shut(home, index) == plain_model.is_shut(home, door)
  }
}
