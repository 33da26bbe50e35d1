import ../rules/examples { HomeExample }
import ../rules/fixtures { loveseat, two_rooms }

fn with_loveseat(home: Home) -> Project { Project { home, sofa: loveseat } }

test "each kind of measurement takes the ends of its range, and nothing beyond them" {
  chest = Area { name: "Chest", x: 0, y: 0, width: 20, depth: 25, height: 60 }
  before = with_loveseat(Home { ..two_rooms(110), obstacles: [chest] })
  (measurement, least, most) = each(
    (Measurement.sofa(:arm_height), 1, 400),
    (Measurement.room(1, :depth), 1, 2000),
    (Measurement.obstacle(0, :height), 1, 2000),
    (Measurement.door(0, :width), 1, 2000),
    (Measurement.door(0, :height), 1, 2000),
    (Measurement.door(0, :offset), 0, 2000),
    (Measurement.door(0, :wall), 1, 80),
  )

  for number in [least, most] {
    expect measurement.amount(measurement.set_to(number, before)) == number
  }

  for number in [least - 1, most + 1] {
    expect measurement.set_to(number, before) fails Objection.not_in_range
  }

  expect measurement.explain(:not_in_range) == "Enter a whole number from {least} to {most}."
}

test "a wall isn't thickened if it's missing, or the rooms behind it can't move" {
  wall = Measurement.door(0, :wall)
  expect wall.set_to(40, with_loveseat(two_rooms(200))) fails Objection.no_wall

  var crowded = two_rooms(110)
  crowded.rooms.push(Area { name: "Closet", x: 200, y: 150, width: 70, depth: 60, height: 250 })
  expect wall.set_to(40, with_loveseat(crowded)) fails Objection.rooms_in_the_way

  var vast = two_rooms(110)
  vast.rooms.push(Area { name: "Shed", x: 2990, y: 0, width: 70, depth: 60, height: 250 })
  expect wall.set_to(40, with_loveseat(vast)) fails Objection.off_the_plan
}

test "the size of the porch leaves the wall at the other end of the house as it was" {
  before = with_loveseat(HomeExample.bungalow.home())
  after = Measurement.room(0, :depth).set_to(each(222, 270), before)
  expect Measurement.door(1, :wall).amount(after) == 12
}

test "a smaller room doesn't pull the next one open to a room that it met only at a corner" {
  var home = two_rooms(60)
  home.rooms.push(Area { name: "Path", x: 0, y: 150, width: 260, depth: 200, height: 250 })
  expect Measurement.room(0, :width).set_to(130, with_loveseat(home)).home.rooms[1].x == 260
}

test "a larger room doesn't knock through into one that can't be pushed any further" {
  var vast = two_rooms(60)
  vast.rooms.push(Area { name: "Shed", x: 2990, y: 0, width: 70, depth: 60, height: 250 })
  expect Measurement.room(0, :width).set_to(270, with_loveseat(vast)) fails Objection.off_the_plan
}
