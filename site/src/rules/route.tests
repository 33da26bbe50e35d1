import ./fixtures { loveseat, two_rooms, with_legs }
import ./home { Area }
import ./pose { Attitude, quarter_turn }

// Straight through the doorway, with the sofa's sides at y - 45 and y + 45.
fn eastward(y: Int) -> List<Pose> { List.filled_by(120, i => Pose { x: 100 + 3 * i, y }) }

fn upending() -> List<Pose> {
  List.filled_by(quarter_turn + 1, tip => Pose { x: 125, y: 75, attitude: Attitude { tip } })
}

fn follow(home: Home, poses: [Pose]) -> Route? { Route.along(home, with_legs(loveseat), poses) }

test "the sofa passes with a centimeter on each side, and not when it touches" {
  expect follow(two_rooms(92), eastward(76))?.has_arrived() == true
  expect follow(two_rooms(92), eastward(each(75, 77))) is none
}

test "it hasn't arrived while it's in the doorway or tilted" {
  expect follow(two_rooms(92), eastward(76)[..80])?.has_arrived() == false
  expect follow(two_rooms(92), [Pose { x: 400, y: 75, attitude: Attitude { roll: 1 } }])
      ?.has_arrived()
    == false
}

test "upending needs room for the diagonal, which is 178.9 cm, and not just for the length" {
  expect follow(two_rooms(92, ceiling: 180), upending()) is not none
  expect follow(two_rooms(92, ceiling: 178), upending()) is none
}

test "a door that's in the way for many steps is listed once, and one that isn't stays on" {
  expect follow(two_rooms(100, hinge: :near), eastward(76))?.doors_off == [0]
  expect follow(two_rooms(100, hinge: :far), eastward(76))?.doors_off.size == 0
}

test "a jump over a wall is refused" {
  var route = Route(two_rooms(50), with_legs(loveseat), Pose { x: 100, y: 75 })
  expect route.step(Pose { x: 400, y: 75 }) fails Refusal.too_far
}

// The Den's floor, and so the doorway's, is 20 higher than the Porch's. The step is at x = 250.
fn with_doorstep() -> Home {
  var home = two_rooms(100)
  home.rooms[1].level = 20
  home
}

test "the sofa may touch a step, from the side or from above, but not go into it" {
  (x, z, is_clear) = each((170, 0, true), (171, 0, false), (171, 19, false), (171, 20, true))
  expect (follow(with_doorstep(), [Pose { x, y: 80, z }]) is not none) == is_clear
  expect follow(with_doorstep(), [Pose { x: 100, y: 80, z: -1 }]) is none
}

test "nor can it cut the corner of a step between two poses" {
  expect follow(with_doorstep(), [Pose { x: 170, y: 80, z: 18 }, Pose { x: 172, y: 80, z: 20 }])
    is none
}

test "it needs 2 mm over an obstacle" {
  var home = two_rooms(100)
  home.obstacles.push(Area { name: "Sill", x: 250, y: 30, width: 10, depth: 100, height: 3 })
  expect follow(home, [Pose { x: 255, y: 80, z: 3 }]) is none
  expect follow(home, [Pose { x: 255, y: 80, z: 4 }]) is not none
}
