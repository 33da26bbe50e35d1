import random
import ../search/plain_model { Spot, skin_during }
import ./blocks { Cause, blocks_of }
import ./drawn { drawn_sofa }
import ./fixtures { loveseat, two_rooms, with_legs }
import ./home { Area, Stairs }
import ./pose { Attitude, Rotation, Stance, steps_through }

fn held(stance: Stance, x: Int, y: Int) -> Pose { Pose { x, y, attitude: stance.attitude() } }

fn answer_for(home: Home, waypoints: [Pose]) -> Answer {
  Answer.check(home, loveseat, Allowed {}, :on, steps_through(waypoints) else [])
    else panic("it arrives")
}

test "the tightest moment is where the sofa first reaches the nearer side of the frame" {
  answer = answer_for(two_rooms(100), [held(:flat, 122, 78), held(:flat, 422, 78)])
  expect answer.gaps[0].millimeters == 270
  expect answer.tightest.gap.millimeters == 30
  expect answer.route.poses[answer.tightest.step].x == 170
  expect answer.directions.map(it => it.text) == ["Carry it flat through Den door."]
  expect answer.frame_at(1.5).origin.x == 1265.0
}

test "the tightest moment can be under the ceiling" {
  answer = answer_for(two_rooms(110, ceiling: 182), [
    held(:flat, 125, 85), held(:on_end, 125, 85), held(:on_end, 425, 85), held(:flat, 425, 85),
  ])

  // The diagonal of 160 and 80 is 178.9.
  expect answer.tightest.gap.millimeters == 31
  expect answer.tightest.gap.cause == Cause.ceiling(0)
  expect answer.directions.map(it => "{it.start}: {it.text}") == [
    "0: Stand it on end in Porch.",
    "30: Carry it on end through Den door.",
    "130: Lower it flat in Den.",
  ]
}

test "the tightest moment can be in the middle of a step" {
  yard = Area { name: "Yard", x: -300, y: -300, width: 600, depth: 600, height: 300 }
  post = Area { ..yard, x: 36, y: -116, width: 1, depth: 1 }
  home = Home { rooms: [yard], obstacles: [post], start: 0, goal: 0 }
  poses = [28, 29].map(turn => Pose { x: 0, y: 0, attitude: Attitude { turn } })
  answer = Answer.check(home, Sofa { ..loveseat, length: 220 }, Allowed {}, :on, poses)
    else panic("it arrives")

  // The sofa's corner is 118.8 cm from its middle, and swings past the post, which is 120.5.
  expect answer.tightest.gap.millimeters == 17
}

fn millimeters_from(post: Area, spot: Spot) -> F64 {
  across = spot.0 - spot.0.clamp(F64(post.x), F64(post.x + post.width))
  down = spot.1 - spot.1.clamp(F64(post.y), F64(post.y + post.depth))
  10.0 * across.hypot(down)
}

test "at no instant does the plain model's sofa pass nearer than at the tightest moment" (
  seed: u32,
  rotation: Rotation,
) {
  set_time_limit(120s)
  var rng = random.new(seed)
  sofa = drawn_sofa(edit rng)
  from = Pose { x: 0, y: 0, attitude: Attitude { turn: rng.below(120) } }
  to = from.slid(rng.below(7) - 3, rng.below(7) - 3).rotated(rotation, 1) else panic("it was flat")
  skins = List.filled_by(17, i => skin_during(sofa, :on, from, to, F64(i) / 16.0))

  // The post stands beside a corner's path.
  yard = Area { name: "", x: -300, y: -300, width: 600, depth: 600, height: 300 }
  for _ in 0..6 {
    corner = skins[rng.below(17)][0]
    x = corner.0.floor().to_int_clamped() + rng.below(5) - 2
    y = corner.1.floor().to_int_clamped() + rng.below(5) - 2
    post = Area { ..yard, x, y, width: 1, depth: 1 }
    home = Home { rooms: [yard], obstacles: [post], start: 0, goal: 0 }
    answer = Answer.check(home, sofa, Allowed {}, :on, [from, to, from]) else continue

    // A gap is found to the millimeter, and the true arcs bulge by under half of one.
    least = F64(answer.tightest.gap.millimeters) - 2.0
    expect skins.all(skin => skin.all(spot => millimeters_from(post, spot) >= least))
  }
}

test "a gap from corner to corner is measured on the slant" {
  var home = two_rooms(100)
  home.obstacles.push(Area { name: "Post", x: 208, y: 124, width: 5, depth: 5, height: 200 })
  expect gap_at(blocks_of(home), with_legs(loveseat), held(:flat, 125, 75)).millimeters == 50
}

test "a route that stops short is no answer" {
  expect Answer.check(two_rooms(100), loveseat, Allowed {}, :on, [held(:flat, 125, 75)]) is none
}

test "a sofa that's already in the last room is no answer, whatever the doorway" {
  expect Answer.check(two_rooms(each(10, 100)), loveseat, Allowed {}, :on, [held(:flat, 425, 75)])
    is none
}

test "an answer has all of the sofa in the first room, and then all of it in the last" {
  // The wall runs from 250 to 260, and the sofa reaches just over 80 from its middle.
  (from, to, is_answer) = each((169, 341, true), (170, 341, false), (169, 340, false))
  poses = steps_through([held(:flat, from, 78), held(:flat, to, 78)]) else []
  expect (Answer.check(two_rooms(100), loveseat, Allowed {}, :on, poses) is not none) == is_answer
}

test "a route that begins with the sofa already tipped is no answer" {
  stance = each(Stance.flat, Stance.on_back, Stance.on_end)
  poses =
    steps_through([held(stance, 125, 85), held(stance, 425, 85), held(:flat, 425, 85)]) else []
  expect (Answer.check(two_rooms(110), loveseat, Allowed {}, :on, poses) is none)
    == (stance != :flat)
}

test "a route is refused just when it does the one thing that isn't allowed" {
  (start, end) = (held(:flat, 125, 85), held(:flat, 425, 85))
  routes: List<(Legs, List<Pose>)> = [
    (:on, [start, Pose { ..start, attitude: Attitude { roll: 1 } }, start, end]),
    (:on, [start, Pose { ..start, attitude: Attitude { tip: -1 } }, start, end]),
    (:off, [start, end]),
    (:on, [held(:flat, 125, 76), held(:flat, 425, 76)]),
    (:on, [start, start.raised(1), start, end]),
  ]

  (done, banned) = (each(0..5), each(0..5))
  allowed = Allowed {
    on_back: banned != 0,
    on_end: banned != 1,
    legs_off: banned != 2,
    doors_off: banned != 3,
    lift: banned != 4,
  }

  (legs, waypoints) = routes[done]
  answer = Answer.check(
    two_rooms(110, hinge: :near),
    loveseat,
    allowed,
    legs,
    steps_through(waypoints) else [],
  )
  expect (answer is none) == (done == banned)
}

test "carrying it level across a sunken floor is lifting it" {
  var home = two_rooms(110)
  home.rooms[1].level = -10
  home.rooms.push(Area { ..home.rooms[1], x: 590, level: 0 })
  home.goal = 2
  poses = steps_through([held(:flat, 125, 85), held(:flat, 750, 85)]) else []
  lift = each(true, false)
  expect (Answer.check(home, loveseat, Allowed { lift }, :on, poses) is not none) == lift
}

test "an answer begins and ends on the floor, and not on stairs" {
  (start, end) = (held(:flat, 125, 85), held(:flat, 425, 85))
  var home = two_rooms(110), waypoints: List<Pose> = [start, start.raised(1), end.raised(1), end]
  fault = each(0..4)
  if fault == 1 { _ = waypoints.remove(0) }
  if fault == 2 { _ = waypoints.pop() }
  if fault == 3 {
    home.rooms[1] = Area {
      ..home.rooms[1],
      level: -1,
      stairs: Stairs { up: :east, steps: 1, rise: 1 },
    }
  }

  poses = steps_through(waypoints) else []
  expect (Answer.check(home, loveseat, Allowed {}, :on, poses) is not none) == (fault == 0)
}

test "directions give slides and turns, and leave out a door that's only looked into" {
  turned = Pose { x: 200, y: 75, attitude: Attitude { turn: 105 } }
  poses = steps_through([held(:flat, 100, 75), held(:flat, 300, 75), turned]) else []
  expect directions_for(two_rooms(100), with_legs(loveseat), poses).map(it => it.text) == [
    "Slide it 200 cm to the right, flat.",
    "Slide it 100 cm to the left, flat, turning it 45° counterclockwise.",
  ]
}
