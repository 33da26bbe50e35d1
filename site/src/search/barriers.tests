import random
import ../rules/blocks { blocks_of }
import ../rules/drawn { drawn_sofa }
import ../rules/fixtures { loveseat, two_rooms, with_legs }
import ../rules/home { Area, Home }
import ../rules/pose { Pose, Rotation, Stance, full_turn, quarter_turn }
import ../rules/sweep { obstructions }

const whole_row = Run { first: 0, last: 590 }

fn space(margin: Int = 0) -> Space {
  Space { ..Space.on_level(two_rooms(92), with_legs(loveseat), [], 0), margin }
}

fn flat_runs(y: Int, margin: Int = 0) -> List<(Int, Int)> {
  barriers = barriers_in(space(margin: margin), Attitude {}, Attitude {})
  free_runs(barriers, y, whole_row).map(run => (run.first, run.last)).sorted()
}

test "just one row leads through a doorway with two centimeters to spare" {
  expect flat_runs(76) == [(81, 509)]
  expect flat_runs(each(75, 77)) == [(81, 169), (341, 509)]
  expect flat_runs(45).is_empty()
}

test "a margin closes that row" { expect flat_runs(76, margin: 20) == [(83, 167), (343, 507)] }

test "a route's own check agrees with both ends of each run" (
  turn: u8,
  tip: u8,
  roll: u8,
  rotation: Rotation,
  row: u8,
) {
  (blocks, shape) = (blocks_of(two_rooms(92)), with_legs(loveseat))
  from = Attitude {
    turn: Int(turn) % full_turn,
    tip: Int(tip) % quarter_turn,
    roll: Int(roll) % quarter_turn,
  }

  to = from.rotated(rotation, 1) else panic("it's within its limits")
  y = 50 + Int(row) % 50
  for run in free_runs(barriers_in(space(), from, to), y, whole_row) {
    for x in [run.first, run.last] {
      expect obstructions(blocks, shape, Pose { x, y, attitude: from }, Pose { x, y, attitude: to })
        .is_empty()
    }
  }
}

// The search gives up if this path isn't a route either, so every move in it has to pass.
test "with the safe margin, a route's own check passes a slide from either end of a run" {
  set_time_limit(300s)
  var rng = random.new(each(0..1000))
  post = Area { name: "Post", x: 420, y: 70, width: 10, depth: 10, height: 250 }
  home = Home { ..two_rooms(92), obstacles: [post] }
  shape = drawn_sofa(edit rng).shape(:on) else panic("the sofa is possible")

  // A side that's nearly square to the walls stays close to a corner for longest.
  turn = if rng.chance(0.5) { rng.below(full_turn) } else { quarter_turn - 2 + rng.below(5) }
  attitude = Attitude { ..Stance.all[rng.below(3)].attitude(), turn }
  blocks = blocks_of(home)
  safe = Space { ..Space.on_level(home, shape, [], 0), margin: safe_margin }
  barriers = barriers_in(safe, attitude, attitude)
  for y in 0..150 {
    for run in free_runs(barriers, y, whole_row) {
      for shared in free_runs(barriers, y + 1, run) {
        for x in [shared.first, shared.last] {
          from = Pose { x, y, attitude }
          expect obstructions(blocks, shape, from, from.slid(0, 1)).is_empty()
        }
      }
    }
  }
}
