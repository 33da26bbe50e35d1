import ./fixtures { loveseat, two_rooms, with_legs }
import ./pose { Attitude, quarter_turn }

// Straight through the doorway, with the sofa's sides at y - 45 and y + 45.
fn eastward(y: Int) -> List<Pose> { List.filled_by(120, i => Pose { x: 100 + 3 * i, y }) }

fn upending() -> List<Pose> {
  List.filled_by(quarter_turn + 1, tip => Pose { x: 125, y: 75, attitude: Attitude { tip } })
}

fn follow(home: Home, poses: [Pose]) -> Route? { Route.along(home, with_legs(loveseat), poses) }

test "the sofa passes with a centimeter on each side, and not when it touches" {
  expect follow(two_rooms(92), eastward(76))?.has_arrived() == true
  expect follow(two_rooms(92), eastward(each(75, 77))) is none
}

test "it hasn't arrived while it's in the doorway or tilted" {
  expect follow(two_rooms(92), eastward(76)[..80])?.has_arrived() == false
  expect follow(two_rooms(92), [Pose { x: 400, y: 75, attitude: Attitude { roll: 1 } }])
      ?.has_arrived()
    == false
}

test "upending needs room for the diagonal, which is 178.9 cm, and not just for the length" {
  expect follow(two_rooms(92, ceiling: 180), upending()) is not none
  expect follow(two_rooms(92, ceiling: 178), upending()) is none
}

test "a door that's in the way for many steps is listed once, and one that isn't stays on" {
  expect follow(two_rooms(100, hinge: :near), eastward(76))?.doors_off == [0]
  expect follow(two_rooms(100, hinge: :far), eastward(76))?.doors_off.size == 0
}

test "a jump over a wall is refused" {
  var route = Route(two_rooms(50), with_legs(loveseat), Pose { x: 100, y: 75 })
  expect route.step(Pose { x: 400, y: 75 }) fails Refusal.too_far
}
