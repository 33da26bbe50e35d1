import random
import ../rules/answer { Answer }
import ../rules/drawn { drawn_cramped_home, drawn_home, drawn_house, drawn_sofa }
import ../rules/examples { HomeExample, SofaExample }
import ../rules/fixtures { box, empty_rooms, loveseat, two_rooms }
import ../rules/home { Area, Door }
import ./plain_model { are_straight_runs, is_in_room, stays_in_open_air, stays_in_reach }

// Searches, checks any route that's found, and says what it takes.
fn outcome(home: Home, sofa: Sofa, allowed: Allowed = Allowed {}) -> Text {
  Proposal { legs, poses } = propose(home, sofa, allowed) else return "none"
  answer = Answer.check(home, sofa, allowed, legs, poses) else return "refused"
  route = answer.route
  is_sound = is_in_room(home.rooms[home.start], sofa, legs, poses[0])
    and is_in_room(home.rooms[home.goal], sofa, legs, route.last())
    and stays_in_open_air(home, sofa, legs, route.doors_off, poses)
    and stays_in_reach(home, sofa, legs, poses)
    and are_straight_runs(answer.directions, poses)
  if not is_sound { return "invalid" }
  "legs {legs.name}, doors [{route.doors_off.map(door => home.door_name(door)).join(", ")}]"
}

const never_upended = Allowed { on_end: false }

test "the plain model notices a wall" {
  poses = List.filled_by(100, i => Pose { x: 100 + 3 * i, y: 76 })
  expect stays_in_open_air(two_rooms(92), loveseat, :on, [], poses)
  expect not stays_in_open_air(two_rooms(90), loveseat, :on, [], poses)
}

test "as a doorway narrows, first the legs come off and then the door" {
  set_time_limit(120s)
  expect outcome(two_rooms(86, hinge: :near), loveseat, allowed: never_upended)
    == "legs on, doors []"
  expect outcome(two_rooms(76, hinge: :near), loveseat, allowed: never_upended)
    == "legs off, doors []"
  expect outcome(two_rooms(72, hinge: :near), loveseat, allowed: never_upended)
    == "legs off, doors [Den door]"
  expect outcome(two_rooms(69, hinge: :near), loveseat, allowed: never_upended) == "none"
}

test "nothing comes off that isn't allowed to" {
  set_time_limit(120s)
  home = two_rooms(82, hinge: :near)
  keep_legs = Allowed { ..never_upended, legs_off: false }
  expect outcome(home, loveseat, allowed: keep_legs) == "legs on, doors [Den door]"
  expect outcome(home, loveseat, allowed: Allowed { ..keep_legs, doors_off: false }) == "none"
}

test "on end, the sofa hooks through a doorway that's narrower than any of its sides" {
  set_time_limit(120s)

  // From the crook of the seat to the back feet is only 59 cm.
  expect outcome(two_rooms(66), loveseat) == "legs on, doors []"
}

test "it isn't upended under a ceiling that clears its length but not its diagonal" {
  set_time_limit(120s)
  expect outcome(two_rooms(66, ceiling: 170), loveseat) == "none"
}

test "nor does it begin on end there, because the first room is too short for it to lie in" {
  set_time_limit(120s)
  var home = two_rooms(66)
  home.rooms[0] = Area { ..home.rooms[0], x: 95, width: 155, height: 163 }
  expect outcome(home, Sofa { ..loveseat, length: each(150, 160) }) == "none"
}

// README.md gives this among the limits.
test "a box can need a spare centimeter, since its middle is always at a whole one" {
  set_time_limit(120s)
  (side, found) = each((90, "none"), (89, "legs on, doors []"))
  var home = empty_rooms
  home.doors[0] = Door { ..home.doors[0], width: side + 1, hinge: none }
  crate = Sofa {
    ..box,
    length: 120,
    depth: side,
    height: side,
    height_without_legs: side,
    arm_height: side,
  }

  expect outcome(home, crate) == found
}

test "the first example needs its legs and one door off" {
  set_time_limit(300s)
  expect outcome(HomeExample.apartment.home(), SofaExample.three_seater.sofa())
    == "legs off, doors [Living room door]"
}

test "routes through cramped homes stay in open air" {
  set_time_limit(300s)
  seed = each(0..8)
  var rng = random.new(seed)
  found = outcome(drawn_cramped_home(edit rng), loveseat)

  // Two of these homes are too tight for the search, which is a fair answer.
  expect found.starts_with("legs") or (found == "none" and seed is 1 | 6)
}

test "two doors that both have to come off are each listed once" {
  set_time_limit(120s)
  var home = two_rooms(72, hinge: :near)
  home.rooms.push(Area { ..home.rooms[1], name: "Study", x: 600 })
  home.doors.push(Door { ..home.doors[0], name: "Study door", room: 1 })
  home.goal = 2
  expect outcome(home, loveseat, allowed: never_upended) == "legs off, doors [Den door, Study door]"
}

fn drawn_outcome(seed: Int) -> Text {
  var rng = random.new(seed)
  sofa = drawn_sofa(edit rng)
  home = drawn_home(edit rng, sofa)
  allowed = Allowed {
    on_back: rng.chance(0.7),
    on_end: rng.chance(0.7),
    legs_off: rng.chance(0.7),
    doors_off: rng.chance(0.7),
  }

  outcome(home, sofa, allowed: allowed)
}

// Seeds for which there's a route with everything on, and for which something has to come off.
const easy_seeds: List<Int> = [1, 3, 6, 7, 10, 11, 13, 15, 17, 21, 22, 25, 26, 27]
const tight_seeds: List<Int> = [4, 20, 29, 38, 42, 44, 59, 68, 109, 402]

test "routes for other sofas, through homes of other layouts, stay in open air" {
  set_time_limit(300s)
  seeds = easy_seeds + tight_seeds
  expect drawn_outcome(seeds[each(0..seeds.size)]).starts_with("legs")
}

fn house_outcome(seed: Int) -> Text {
  var rng = random.new(seed)
  sofa = drawn_sofa(edit rng)
  outcome(drawn_house(edit rng, sofa), sofa)
}

// Seeds for which there's a route, and one or two flights of stairs.
const house_seeds: List<Int> = [1, 3, 12, 13, 15, 17, 18, 20, 21, 26, 28, 29]

test "routes through houses on many levels stay in open air, and in reach" {
  set_time_limit(300s)
  expect house_outcome(house_seeds[each(0..house_seeds.size)]).starts_with("legs")
}

test "the search tries again when its first path grazes a corner" {
  set_time_limit(300s)
  var rng = random.new(2337)
  sofa = drawn_sofa(edit rng)
  expect outcome(drawn_home(edit rng, sofa), sofa).starts_with("legs on")
  expect house_outcome(196).starts_with("legs on")
}

test "the three-seater goes up the stairs of the example" {
  set_time_limit(300s)
  expect outcome(HomeExample.house.home(), SofaExample.three_seater.sofa()) == "legs on, doors []"
}

const flat_only = Allowed { on_back: false, on_end: false }

test "a sill is only crossed if the sofa may be lifted" {
  var home = two_rooms(100)
  home.obstacles.push(Area { name: "Sill", x: 250, y: 30, width: 10, depth: 100, height: 3 })
  expect outcome(home, loveseat, allowed: flat_only) == "legs on, doors []"
  expect outcome(home, loveseat, allowed: Allowed { ..flat_only, lift: false }) == "none"
}

test "lifting is the last resort, even after taking off the legs" {
  // The chest leaves 74 cm of the doorway, which takes the sofa on its back with no legs.
  var home = two_rooms(100)
  home.obstacles.push(Area { name: "Chest", x: 250, y: 30, width: 10, depth: 26, height: 20 })
  legs_off = each(true, false)
  found = propose(home, loveseat, Allowed { ..never_upended, legs_off }) else panic("it fits")
  expect (found.legs == :off) == legs_off and found.poses.all(it => it.z == 0) == legs_off
}

test "a home that's all on one level needs no lifting, whatever that level is" {
  var home = two_rooms(100, hinge: :near)
  for edit room in home.rooms { room.level = each(-2000, 2000) }
  is_level = home.rooms[0].level == home.rooms[1].level
  expect outcome(home, loveseat, allowed: Allowed { ..flat_only, lift: false })
    == if is_level { "legs on, doors []" } else { "none" }
}

test "it starts and ends on a platform that covers the room" {
  var home = two_rooms(100)
  home.rooms.push(Area { ..home.rooms[each(0, 1)], level: 20 })
  expect outcome(home, loveseat, allowed: flat_only) == "legs on, doors []"
}
