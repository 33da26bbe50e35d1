import ./fixtures { two_rooms }

test "a doorway goes through the whole wall" {
  expect two_rooms(80).opening(0)
    == Opening { door: 0, beyond: 1, rect: Rect.between((250, 30), (260, 110)) }
}

test "a doorway isn't cut unless a room lies behind all of it" {
  var home = two_rooms(80)
  home.rooms[1].y = 31
  expect home.opening(0) is none and home.leaf(0) is none
}

test "nor is one that runs past the end of its own room" {
  var home = two_rooms(80)
  home.rooms[0].depth = 109
  expect home.opening(0) is none
}

test "an open door stands inside its frame, on the side that it opens to" {
  expect two_rooms(80).leaf(0) is none
  expect two_rooms(80, hinge: :near).leaf(0) == Rect.between((260, 30), (340, 34))
  var home = two_rooms(80, hinge: :far)
  home.doors[0].opens_inward = true
  expect home.leaf(0) == Rect.between((170, 106), (250, 110))
}

test "doors with the same name, or none, can be told apart" {
  var home = two_rooms(80)
  expect home.door_name(0) == "Den door"
  home.doors.push(home.doors[0])
  home.doors.push(Door { ..home.doors[0], name: " " })
  expect [0, 1, 2].map(it => home.door_name(it)) == ["Den door #1", "Den door #2", "Door #3"]
}

test "so can one whose name is another's with its number" {
  var home = two_rooms(80)
  home.doors =
    ["Door #2", each("", "Door"), "Door", "Door #7"].map(name => Door { ..home.doors[0], name })
  expect [0, 1, 3].map(it => home.door_name(it)) == ["Door #2 #1", "Door #2", "Door #7"]
}

test "and so can two whose names differ only by a space that a browser wouldn't show" {
  var home = two_rooms(80)
  home.doors.push(Door { ..home.doors[0], name: "Den  door" })
  expect home.door_name(0) == "Den door #1" and home.door_name(1).ends_with("door #2")
}
