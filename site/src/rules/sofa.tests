import ./fixtures { loveseat, with_legs }
import ./pose { Attitude, is_one_step, quarter_turn }
import ./vector { whole }

// Where a point of the sofa is, in centimeters, when its middle is over the origin.
fn placed(shape: Shape, attitude: Attitude, point: Point) -> (Int, Int, Int) {
  at = shape.frame(Pose { x: 0, y: 0, attitude }).place(Vector.at(point)).times(0.1)
  (whole(at.x), whole(at.y), whole(at.z))
}

test "each stance rests on the floor, the right way up" {
  shape = with_legs(loveseat)
  arm = shape.base.high
  expect placed(shape, Attitude {}, arm) == (80, 45, 55)
  expect placed(shape, Attitude {}, shape.back.high) == (80, -25, 80)
  expect placed(shape, Attitude { turn: quarter_turn }, arm) == (-45, 80, 55)
  expect placed(shape, Attitude { roll: quarter_turn }, arm) == (80, -15, 90)
  expect placed(shape, Attitude { tip: quarter_turn }, arm) == (-15, 45, 160)
}

test "taking the legs off lowers the arms and the back alike" {
  shape = loveseat.shape(:off) else panic("it has a shape")
  expect placed(shape, Attitude {}, shape.base.high).2 == 45
  expect placed(shape, Attitude {}, shape.back.high).2 == 70
}

test "a new grip on an upended sofa doesn't move it" {
  shape = with_legs(loveseat)
  before = Attitude { turn: each(0, 7), tip: each(-1, 1) * quarter_turn, roll: each(0, 11, 30) }
  after = before.regripped(each(0, quarter_turn)) else panic("it's on end")
  expect placed(shape, before, shape.base.high) == placed(shape, after, shape.base.high)
}

test "a step can't jump or flip" {
  from = Pose { x: 0, y: 0 }
  expect is_one_step(from, Pose { x: 3, y: -3, attitude: Attitude { turn: 119 } })
  expect not is_one_step(from, Pose { x: 4, y: 0 })
  expect not is_one_step(from, Pose { x: 0, y: 0, attitude: Attitude { turn: 1, tip: 1 } })
}

test "impossible measurements make no shape" {
  expect Sofa { ..loveseat, height_without_legs: 81 }.shape(:on) is none
  expect Sofa { ..loveseat, arm_height: each(10, 81) }.shape(:on) is none
  expect Sofa { ..loveseat, back_thickness: 91 }.shape(:on) is none
}
