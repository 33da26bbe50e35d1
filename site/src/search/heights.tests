import random
import ../rules/blocks { blocks_of }
import ../rules/drawn { drawn_sofa }
import ../rules/fixtures { cellar }
import ../rules/pose { quarter_turn, steps_through }
import ../rules/sweep { obstructions }

// The search gives up if its path isn't a route, so every move that it may make has to pass.
test "a route's own check passes the sofa at the levels that it's given, all down a flight" {
  set_time_limit(300s)
  var rng = random.new(each(0..400))
  (home, y) = (cellar(120), 60)
  shape = drawn_sofa(edit rng).shape(:on) else panic("the sofa is possible")
  (blocks, space) = (blocks_of(home), Space.for_lifting(home, shape, []))
  tip = rng.below(2 * quarter_turn) - quarter_turn
  from = Attitude { tip, roll: rng.below(2) * quarter_turn }
  to = Attitude { ..from, tip: tip + 1 }
  heights = Heights.of(space, from, to) else panic("it may be lifted")
  for run in heights.passable((y, y), Run { first: 300, last: 550 }) {
    // It's tipped one way or the other at every centimeter.
    var path = List<Pose>()
    for x in run.first..=run.last {
      z = heights.level_for(Rect.between((x, y), (x, y))) else panic("the run is passable")
      for attitude in if x % 2 == 0 { [from, to] } else { [to, from] } {
        path.push(Pose { x, y, z, attitude })
      }
    }

    poses = steps_through(with_levels(path, space) else []) else panic("the run is passable")
    for i in 1..poses.size {
      expect obstructions(blocks, shape, poses[i - 1], poses[i]).is_empty()
    }
  }
}
