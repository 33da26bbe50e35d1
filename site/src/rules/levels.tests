import ./fixtures { two_rooms }
import ./home { Stairs }

fn flight(up: Side, steps: Int = 3) -> Area {
  stairs = Stairs { up, steps, rise: 18 }
  Area { name: "", x: 100, y: 200, width: 10, depth: 10, height: 200, level: -20, stairs }
}

test "treads share the length equally, with each edge rounded toward the foot" {
  (up, spans) = each(
    (Side.east, [(100, 103), (103, 106), (106, 110)]),
    (Side.west, [(107, 110), (104, 107), (100, 104)]),
    (Side.south, [(200, 203), (203, 206), (206, 210)]),
    (Side.north, [(207, 210), (204, 207), (200, 204)]),
  )

  across: Side = if up.is_horizontal() { :east } else { :north }
  expect treads(flight(up)).map(it => it.rect.span(across)) == spans
  expect treads(flight(up)).map(it => it.level) == [-2, 16, 34] and top_level(flight(up)) == 34
}

test "a flight with more steps than centimeters still has a floor all over, and reaches its top" {
  floor = whole_surface(Home { rooms: [flight(:east, steps: 30)], start: 0, goal: 0 })
  expect floor.size == 10 and level_at(floor, 100, 200) == 34 and level_at(floor, 109, 209) == 520
}

test "a doorway's floor is the higher of its two rooms'" {
  var home = two_rooms(80)
  home.rooms[1].level = each(-37, 90)
  expect level_at(whole_surface(home), 255, 50) == max(0, home.rooms[1].level)
  expect level_at(whole_surface(home), 255, 29) is none
}

test "beside stairs, it's the highest tread that it touches" {
  // The treads are 30 deep, and the doorway begins where the second one does.
  (width, level) = each((60, 30), (61, 40))
  var home = two_rooms(width)
  home.rooms[1].stairs = Stairs { up: :south, steps: 5, rise: 10 }
  expect level_at(whole_surface(home), 255, 30) == level
}

test "where rooms overlap, the higher floor counts" {
  var home = two_rooms(80)
  home.rooms.push(Area { ..home.rooms[0], width: 50, level: each(-20, 20) })
  expect level_at(whole_surface(home), 49, 0) == max(0, home.rooms[2].level)
  expect level_at(whole_surface(home), 50, 0) == 0
}
