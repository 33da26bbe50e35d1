import ../rules/fixtures { loveseat, two_rooms, with_legs }
import ../rules/pose { steps_through }
import ../rules/route { Route }

fn explored(home: Home, stances: [Stance]) -> Route? {
  shape = with_legs(loveseat)
  path = try Quest.along_floor(home, shape, stances, [])?.any_path()
  Route.along(home, shape, steps_through(path) else []) else panic("a path that's found is a route")
}

test "a wide doorway is passed flat" {
  expect explored(two_rooms(92), [:flat])?.has_arrived() == true
}

test "a doorway that's narrower than the sofa is deep needs another stance" {
  expect explored(two_rooms(82), [:flat]) is none
  expect explored(two_rooms(82), [:flat, :on_back])?.has_arrived() == true
}
