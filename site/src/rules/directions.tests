import random
import ../search/plain_model { are_straight_runs }
import ./fixtures { box, two_rooms, with_legs }
import ./home { Area, Stairs }
import ./pose { Attitude, steps_through }
import ./route { Route }

fn at(x: Int, z: Int, tip: Int = 0) -> Pose { Pose { x, y: 80, z, attitude: Attitude { tip } } }

fn said_of(home: Home, waypoints: [Pose]) -> List<Text> {
  route =
    Route.along(home, with_legs(box), steps_through(waypoints) else []) else panic("it's a route")
  directions_for(home, route.shape, route.poses).map(it => "{it.start}: {it.text}")
}

test "it's lifted over a sill and set down, and what it only goes past isn't named" {
  sill = Area { name: "Sill", x: 250, y: 30, width: 10, depth: 100, height: 3 }
  home = Home {
    ..two_rooms(100),
    obstacles: [sill, Area { ..sill, name: "Mat", y: 0, x: 300, depth: 50 }],
  }

  expect said_of(home, [at(100, 0), at(160, 0), at(160, 12), at(340, 12), at(340, 0), at(430, 0)])
    == [
      "0: Slide it 60 cm to the right, flat.",
      "20: Lift it in Porch.",
      "24: Carry it flat over Sill and through Den door.",
      "84: Set it down in Den.",
      "88: Slide it 90 cm to the right, flat.",
    ]
}

test "it has to be held from when its middle passes the edge of a step down" {
  var home = two_rooms(100)
  home.rooms[1].level = -30
  expect said_of(home, [at(100, 0), at(310, 0), at(310, -30)]) == [
    "0: Carry it flat through Den door.",
    "53: Lift it in Den door.",
    "54: Carry it 51 cm to the right, flat.",
    "70: Set it down in Den.",
  ]
}

// The Den has a flight from x = 350, up to a gallery from x = 450.
fn with_flight(steps: Int) -> Home {
  var home = two_rooms(100)
  stairs = Stairs { up: :east, steps, rise: 30 / steps }
  home.rooms.push(Area { ..home.rooms[1], name: "Flight", x: 350, width: 100, stairs })
  home.rooms.push(Area { ..home.rooms[1], name: "Gallery", x: 450, width: 140, level: 30 })
  home
}

test "stairs are gone up or down, even if they're one step, or it's held level all the way" {
  (home, up) = (with_flight(each(1, 3)), [at(300, 0), at(300, 60), at(510, 60), at(510, 30)])
  expect said_of(home, up)
    == ["0: Lift it in Den.", "20: Carry it flat up Flight.", "90: Set it down in Gallery."]
  expect said_of(home, up.reversed())
    == ["0: Lift it in Gallery.", "10: Carry it flat down Flight.", "80: Set it down in Den."]
}

test "touching a tread on the way isn't setting it down, and a tilt may begin before the lift" {
  waypoints = [
    at(300, 0),
    at(300, 0, tip: 5),
    at(300, 30, tip: 5),
    at(420, 30, tip: 5),
    at(420, 30),
    at(510, 30),
  ]
  expect said_of(with_flight(3), waypoints) == [
    "0: Tilt it in Den.",
    "5: Lift it in Den.",
    "15: Bring it flat as it goes up Flight.",
    "60: Carry it 30 cm to the right, flat.",
    "69: Set it down in Gallery.",
    "70: Slide it 60 cm to the right, flat.",
  ]
}

test "a raised or a sunken floor on the way is named too" {
  var home = two_rooms(100)
  home.rooms[1].width = 100
  home.rooms.push(Area { ..home.rooms[1], name: "Strip", x: 360, width: 20, level: each(-20, 20) })
  home.rooms.push(Area { ..home.rooms[1], name: "Study", x: 380 })
  expect said_of(home, [at(310, 0), at(310, 21), at(430, 21), at(430, 0)])[1]
    == "7: Carry it flat over Strip."
}

test "a bend starts a new direction, on the floor or lifted, but a swerve of 25 cm doesn't" {
  home = two_rooms(100)
  expect said_of(home, [at(300, 0), at(390, 0).slid(0, 25), at(480, 0)])
    == ["0: Slide it 180 cm to the right, flat."]
  expect said_of(home, [at(300, 0), at(390, 0).slid(0, 26), at(480, 0)])
    == ["0: Slide it 94 cm to the right, flat.", "30: Slide it 94 cm to the right, flat."]

  corner = at(480, 12).slid(0, -45)
  expect said_of(home, [at(300, 0), at(300, 12), at(480, 12), corner, corner.raised(-12)]) == [
    "0: Lift it in Den.",
    "4: Carry it 180 cm to the right, flat.",
    "64: Carry it 45 cm toward the top, flat.",
    "79: Set it down in Den.",
  ]
}

// It may shuffle, double back, turn, tip, and leave the floor or come down on the move.
fn wandering(edit rng: random.Rng) -> List<Pose> {
  var waypoints: List<Pose> = [at(100, 0)]
  for _ in 0..1 + rng.below(12) {
    (last, reach) = (copy waypoints[waypoints.size - 1], [15, 40, 300][rng.below(3)])
    (east, south) = (rng.below(2 * reach + 1) - reach, rng.below(2 * reach + 1) - reach)
    slid = last.slid(east, if rng.chance(0.3) { 0 } else { south })
    waypoints.push(match rng.below(8) {
      0 | 1 => Pose { ..slid, z: if last.z == 0 { 30 } else { 0 } }
      2 => Pose { ..last, z: if last.z == 0 { 30 } else { 0 } }
      3 => slid.rotated(:turn, rng.below(61) - 30) else slid
      4 => last.rotated(:tip, if last.attitude.tip == 0 { 30 } else { -30 }) else last
      else => slid
    })
  }

  steps_through(waypoints) else panic("each leg has one rotation at most")
}

test "wherever the sofa is steered, a distance and a heading cover one straight run" {
  set_time_limit(120s)
  var rng = random.new(each(0..1000)), home = two_rooms(100)
  home.rooms.push(Area { name: "Yard", x: -900, y: -900, width: 2000, depth: 2000, height: 300 })
  poses = wandering(edit rng)
  expect are_straight_runs(directions_for(home, with_legs(box), poses), poses)
}
