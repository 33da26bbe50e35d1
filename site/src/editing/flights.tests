import ../rules/fixtures { house }
import ../rules/home { Door }
import ./doorways { with_room_beside }
import ./placing { with_room }

const flight_alone = Home { rooms: [Area { ..house.rooms[2], level: 10 }], start: 0, goal: 0 }

test "a room that's added next door is level with the floor beside it" {
  expect with_room_beside(house, 4, :south)?.0.rooms[5].level == 234

  // A doorway in the middle of the flight's side ends at x = 874, beside the ninth tread.
  (side, level) = each((Side.west, 10), (Side.east, 244), (Side.north, 172), (Side.south, 172))
  expect with_room_beside(flight_alone, 0, side)?.0.rooms[1].level == level
}

test "none is added at the top of stairs that go above the highest level" {
  var home = flight_alone
  home.rooms[0].level = each(1766, 1767)
  expect (with_room_beside(home, 0, :east) is none) == (home.rooms[0].level == 1767)
}

test "a room that's drawn is level with the one that it's next to, or else at 0" {
  (left, level) = each((1297, 234), (1309, 234), (1310, 0))
  expect with_room(house, Rect.between((left, 300), (1500, 500)))?.0.rooms[5].level == level
}

test "a room at the top is named if it's at another level, whether it's open or has a doorway" {
  var home = house
  home.rooms[3].level = each(230, 234)
  way = each(0..3)
  if way > 0 { home.rooms[3].x += 12 }
  door = Door { name: "", room: 2, side: :east, offset: 10, width: 80, height: 200 }
  if way > 0 {
    home.doors.push(if way == 1 { door } else { Door { ..door, room: 3, side: :west } })
  }

  expect mismatches_at_top(home, 2).size == Int(home.rooms[3].level == 230)
  expect mismatches_at_top(home, 2).all(it => it == (3, 230))
}

test "a second flight that carries on from the top isn't named, nor one that goes down again" {
  var home = with_stairs(house, 3, :east)
  expect mismatches_at_top(home, 2).is_empty()
  home = with_stairs(home, 3, :west)
  expect mismatches_at_top(home, 2) == [(3, 468)]
  home.rooms[3].level = 0
  expect mismatches_at_top(home, 2).is_empty()
}
