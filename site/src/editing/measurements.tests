import ../rules/examples { HomeExample }
import ../rules/fixtures { loveseat, two_rooms }
import ./field_words { explanation }
import ./flights { with_stairs }
import ./openings { wall_thickness }

fn with_loveseat(home: Home) -> Project { Project { home, sofa: loveseat } }

// The Porch is at the left edge of the plan, so it can't go or grow that way.
fn at_left_edge(take home: Home) -> Home {
  for edit room in home.rooms { room.x -= 3000 }
  home
}

test "each kind of measurement takes the ends of its range, and nothing beyond them" {
  chest = Area { name: "Chest", x: 0, y: 0, width: 20, depth: 25, height: 60 }
  before = with_loveseat(with_stairs(Home { ..two_rooms(110), obstacles: [chest] }, 1, :east))
  (measurement, least, most) = each(
    (Measurement.sofa(:arm_height), 1, 400),
    (Measurement.room(1, :depth), 1, 2000),
    (Measurement.level(0), -2000, 2000),
    (Measurement.stairs(1, :steps), 1, 30),
    (Measurement.stairs(1, :rise), 1, 40),
    (Measurement.obstacle(0, :height), 1, 2000),
    (Measurement.door(0, :width), 1, 2000),
    (Measurement.door(0, :height), 1, 2000),
    (Measurement.door(0, :offset), 0, 2000),
    (Measurement.door(0, :wall), 1, 80),
  )

  for number in [least, most] {
    expect measurement.amount(measurement.set_to(number, before)) == number
  }

  for number in [least - 1, most + 1] {
    expect measurement.set_to(number, before) fails Objection.not_in_range
  }

  expect explanation(measurement, :not_in_range)
    == if measurement is :level(_) | :stairs(_, _) | :door(_, :offset) {
      "Enter a whole number from {least} to {most}."
    } else {
      "Enter a length from {least} to {most} cm, such as 60, 60.5 or 24 in."
    }
}

test "a wall isn't thickened if it's missing, or the rooms behind it can't move" {
  wall = Measurement.door(0, :wall)
  expect wall.set_to(40, with_loveseat(two_rooms(200))) fails Objection.no_wall

  var crowded = two_rooms(110)
  crowded.rooms.push(Area { name: "Closet", x: 200, y: 150, width: 70, depth: 60, height: 250 })
  expect wall.set_to(40, with_loveseat(crowded)) fails Objection.rooms_in_the_way

  var vast = two_rooms(110)
  vast.rooms.push(Area { name: "Shed", x: 2990, y: 0, width: 70, depth: 60, height: 250 })
  expect wall.set_to(40, with_loveseat(vast)) fails Objection.off_the_plan
}

test "the size of the porch leaves the wall at the other end of the house as it was" {
  before = with_loveseat(HomeExample.bungalow.home())
  after = Measurement.room(0, :depth).set_to(each(222, 270), before)
  expect Measurement.door(1, :wall).amount(after) == 12
}

test "a smaller room doesn't pull the next one open to a room that it met only at a corner" {
  var home = two_rooms(60)
  home.rooms.push(Area { name: "Path", x: 0, y: 150, width: 260, depth: 200, height: 250 })
  expect Measurement.room(0, :width).set_to(130, with_loveseat(home)).home.rooms[1].x == 260
}

test "a larger room doesn't knock through into one that can't be pushed any further" {
  var vast = at_left_edge(two_rooms(60))
  vast.rooms.push(Area { name: "Shed", x: 2990, y: 0, width: 70, depth: 60, height: 250 })
  expect Measurement.room(0, :width).set_to(270, with_loveseat(vast)) fails Objection.off_the_plan
}

test "a room isn't said to go off the plan when only an obstacle would" {
  var vast = at_left_edge(two_rooms(60))
  vast.rooms.push(Area { name: "Barn", x: 2000, y: 0, width: 1500, depth: 600, height: 250 })
  vast.obstacles.push(Area { name: "Hay", x: 2990, y: 0, width: 70, depth: 60, height: 100 })

  // The Den can't make way, so the Porch would open into it.
  expect Measurement.room(0, :width)
    .set_to(270, with_loveseat(vast)) fails Objection.rooms_in_the_way
}

// A smaller room could lie within a doorway's wall, and larger ones reach the edge of the plan.
type Roomy = Int where 80 <= it <= 900

test "any sizes are taken for the rooms of any example" (
  example: HomeExample,
  sizes: [(u8, AreaPart, Roomy); 8],
) {
  var current = with_loveseat(example.home())
  for (room, part, size) in sizes {
    measurement = Measurement.room(Int(room) % current.home.rooms.size, part)
    current = measurement.set_to(size, current) catch objection {
      // A room that has lost its doorway can drift, until it's boxed in as in the next test.
      has_drifted = current.home.openings().size < current.home.doors.size
      if has_drifted and objection == :shifts_other_rooms { return }
      fail objection
    }

    expect measurement.amount(current) == size
  }
}

test "a room that has drifted in between two others can't grow to touch both" {
  var current = with_loveseat(HomeExample.bungalow.home())
  for (room, part, size) in [
    (0, AreaPart.width, 80),
    (3, :width, 80),
    (0, :depth, 80),
    (0, :depth, 167),
  ] {
    current = Measurement.room(room, part).set_to(size, current)
  }

  expect Measurement.room(3, :width).set_to(270, current) fails Objection.shifts_other_rooms
}

test "a room can neither grow nor shrink to end in the wall of another's doorway" {
  var home = two_rooms(60)
  home.doors[0] = home.Door { ..home.doors[0], room: 1, side: :west }
  (y, width, part, size) = each((0, 200, AreaPart.width, 155), (-150, 155, AreaPart.depth, 250))
  home.rooms[0].y = -1
  home.rooms[1].y = -1
  home.rooms.push(Area { ..home.rooms[0], x: 100, y, width })
  after = Measurement.room(2, part).set_to(size, with_loveseat(home)).home
  expect after.openings() == home.openings()

  // A doorway of its own, in the top left corner, keeps it from shrinking at that end, and the
  // edge of the plan keeps it from growing there.
  home.doors.push(home.Door { ..home.doors[0], room: 2, side: :north, offset: 0 })
  for edit room in home.rooms { room.y -= 2850 }
  expect Measurement.room(2, part)
    .set_to(size, with_loveseat(home)) fails Objection.thins_another_wall
}

test "a wall is thinned for the doorways that are in it, and for no other" {
  var twins = two_rooms(40)
  twins.doors.push(home.Door { ..twins.doors[0], room: 1, side: :west, offset: 90 })
  expect wall_thickness(with_wall_thickness(twins, 0, 4), 1) == 4

  // The living room lies beyond the porch's south wall, as the shed does.
  var home = HomeExample.bungalow.home()
  home.rooms.push(Area { name: "Shed", x: 0, y: 242, width: 200, depth: 200, height: 200 })
  home.doors.push(home.Door { ..home.doors[0], side: :south })
  thinned = with_wall_thickness(home, 2, 4)
  expect [0, 1, 2].filter_map(door => wall_thickness(thinned, door)) == [12, 12, 4]

  home.rooms.push(Area { ..home.rooms[4], y: 442 })
  expect with_wall_thickness(home, 2, 4) fails Objection.thins_another_wall
}

test "a radiator stays in a hall that's measured narrower" {
  var home = HomeExample.apartment.home()
  home.obstacles = [Area { name: "Radiator", x: 500, y: 420, width: 90, depth: 10, height: 70 }]
  expect Measurement.room(1, :depth).set_to(100, with_loveseat(home)).home.obstacles[0].y == 412
}

test "a radiator that was drawn from inside the wall moves with its hall" {
  var home = HomeExample.apartment.home()
  home.obstacles = [Area { name: "Radiator", x: 400, y: 310, width: 90, depth: 22, height: 70 }]

  // With no front door, the Hall is free to make way.
  _ = home.doors.remove(0)
  expect Measurement.room(2, :depth).set_to(318, with_loveseat(home)).home.obstacles[0].y == 318
}

// Three rooms of 200 × 200 lie along the top of a hall. Each has a doorway to it, and to the next.
fn along_a_hall() -> Home {
  hall = Area { name: "Hall", x: 0, y: 212, width: 624, depth: 100, height: 240 }
  door = Door { name: "", room: 0, side: :south, offset: 60, width: 80, height: 200 }
  Home {
    rooms: [0, 212, 424].map(x => Area { ..hall, name: "", x, y: 0, width: 200, depth: 200 })
      + [hall],
    doors: [0, 1].map(room => Door { ..door, room, side: :east })
      + [0, 1, 2].map(room => Door { ..door, room }),
    start: 0,
    goal: 3,
  }
}

test "a room changes at its left end, with its doorways in place, if the others can't make way" {
  (home, width) = (along_a_hall(), each(150, 260))
  after = Measurement.room(0, :width).set_to(width, with_loveseat(home)).home
  expect after.rooms == [Area { ..home.rooms[0], x: 200 - width, width }] + home.rooms[1..]
  expect after.openings() == home.openings()
}

test "a room that has no space at either end is refused" {
  before = with_loveseat(along_a_hall())
  expect Measurement.room(1, :width).set_to(260, before) fails Objection.shifts_other_rooms
}

test "a size isn't taken if every way leads a doorway to a different room" {
  // The Yard overlaps the Porch, and is only a little further from the Den's doorway.
  var home = two_rooms(60)
  home.doors[0] = Door { ..home.doors[0], room: 1, side: :west }
  home.rooms.push(Area { ..home.rooms[0], name: "Yard", x: 100, width: 140 })
  expect Measurement.room(0, :depth).set_to(50, with_loveseat(home)) fails Objection.leads_elsewhere

  // At 130, the doorway would go past the end of the Porch.
  home.rooms[1].depth = 200
  home.rooms[2].depth = 200
  width = Measurement.door(0, :width)
  expect width.set_to(120, with_loveseat(home)).home.opening(0)?.beyond == 0
  expect width.set_to(130, with_loveseat(home)) fails Objection.leads_elsewhere
}

test "a wall is thickened from whichever side leaves the other doorways as they were" {
  var home = HomeExample.apartment.home()
  home.doors[1] = Door { ..home.doors[1], room: 2, side: :south }
  expect with_wall_thickness(home, 1, 30).rooms
    == home.rooms[..2] + [Area { ..home.rooms[2], y: -18 }]
}

test "a wall's own room may slide along a hall, if nothing else will do, but no other room may" {
  home = along_a_hall()
  expect with_wall_thickness(home, 1, 15).rooms.map(it => it.x) == [0, 212, 427, 0]
  expect with_wall_thickness(home, 0, 15).rooms.map(it => it.x) == [-3, 212, 424, 0]
  expect with_wall_thickness(at_left_edge(home), 0, 15) fails Objection.shifts_other_rooms
}
