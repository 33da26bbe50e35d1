import ../rules/examples { HomeExample }
import ../rules/home { Area }
import ./bricks { camera_at }

// The bottom and top of each brick of a material that's over this spot, in centimeters.
fn levels_of(home: Home, material: Material, x: Int, y: Int) -> List<(Int, Int)> {
  home_bricks(home, [], camera_at(-24.0, 42.0)).filter_map(brick => {
    (middle, half) = (brick.frame.origin.times(0.1), brick.half.times(0.1))
    is_over = (F64(x) + 0.5 - middle.x).abs() < half.x and (F64(y) + 0.5 - middle.y).abs() < half.y
    if brick.material != material or not is_over { return none }
    (whole(middle.z - half.z), whole(middle.z + half.z))
  })
}

test "floors, steps and what stands on them are at their true heights" {
  var home = HomeExample.house.home()
  home.obstacles.push(Area { ..home.rooms[2], name: "Cover", height: 70 })
  expect levels_of(home, :floor, 672, 100) == [(0, 18)]
  expect levels_of(home, :floor, 996, 100) == [(210, 234)]
  expect levels_of(home, :goal, 1200, 400) == [(228, 234)]
  expect levels_of(home, :obstacle, 672, 100) == [(18, 88)]
  expect levels_of(home, :obstacle, 996, 100) == [(234, 304)]
  expect ground_floors(home).map(it => it.0) == [some(0), some(1), none]
}

test "a door hangs from its doorway's floor, above a lower room" {
  var home = HomeExample.empty_rooms.home()
  home.rooms[1].level = -37
  expect levels_of(home, :door, 320, 106) == [(0, 203)]
  expect levels_of(home, :floor, 305, 150) == [(-37, 0)]
  expect levels_of(home, :start, 100, 100) == [(-6, 0)]
  expect ground_level(home) == -37 and ground_floors(home).map(it => it.0) == [some(1)]
}

test "a door's frame stands on its wall, whichever room is the lower" {
  var home = HomeExample.empty_rooms.home()
  lower = each(0, 1)
  home.rooms[lower].level = -40
  expect levels_of(home, :trim, 305, 197) == [(if lower == 0 { -18 } else { 22 }, 203), (203, 208)]
}
