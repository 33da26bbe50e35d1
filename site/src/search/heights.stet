// How high a lifted sofa can be held. Everything but a wall is solid either all the way down or all
// the way up, so at each place on the plan the sofa is free at just one range of levels. The search
// can then stay on the plan, and only ask whether that range is empty. It holds the sofa as low as
// it can, since that's where it's easiest to reach.
import ../rules/blocks { Block, extent, mm_per_cm }
import ../rules/levels { Tile }
import ../rules/pose { Attitude, Pose }
import ../rules/reach { Track, arms_reach, handholds }
import ../rules/rect { Rect }
import ../rules/sofa { Shape }
import ../rules/vector { Vector, whole }
import ./barriers { Barrier, Run, barrier_of, hair, nearest_of }
import ./shadows { Shadow, axes_for, piece_shadows }
import ./space { Space }

// A stretch of a row that's this many centimeters long gets a list of just its own limits.
const worth_sifting = 16

// A level that slopes across the plan.
data Slope { at_origin: F64, per_x: F64, per_y: F64 }

// While the sofa's middle is over the patch, it has to be above one of the slopes. For a block
// that's overhead, all levels are turned upside down, so that the same holds.
data Limit { patch: Barrier, slopes: List<Slope>, is_overhead: Bool }

// One block's limits, which only matter while the sofa's middle is within `near`.
data Hurdle { near: Rect, limits: List<Limit> }

// The limits for one way of holding the sofa, or for one rotation. `lowest` is the lowest floor.
pub type Heights { hurdles: List<Hurdle>, holds: List<Track>, floor: List<Tile>, lowest: Int }

// This is none unless the sofa may be lifted.
pub fn Heights.of(space: Space, from: Attitude, to: Attitude) -> Heights? {
  :lifting(floor) = space.mode else return none
  axes = axes_for(from, to)
  upright = axes.filter(axis => axis.z == 0.0)
  slanting = axes.filter(axis => axis.z != 0.0).map(axis => axis.times(axis.z.sign()))
  (around, over) =
    (outlines(space.shape, from, to, upright), outlines(space.shape, from, to, slanting))
  lowest = floor.map(it => it.level).min() else panic("a home has a floor")
  var hurdles = List<Hurdle>()
  for block in space.blocks {
    is_lowest_floor = block.cause.is_underfoot() and block.cuboid.high.z <= lowest * mm_per_cm
    if block.cause == :wall or is_lowest_floor { continue }
    var limits = List<Limit>()
    margin = if block.cause.is_underfoot() { 0 } else { space.margin }
    for i, shadows in over {
      patch = barrier_of(upright, around[i], block.cuboid, margin) else continue
      limits.push(limit_of(block, margin, patch, slanting, shadows))
    }

    var near = limits.first()?.patch.bounds() else continue
    for limit in limits { near = near.joined(limit.patch.bounds()) }
    hurdles.push(Hurdle { near, limits })
  }

  Heights { hurdles, holds: holds_of(space.shape, from, to), floor, lowest }
}

// The shadows of each piece, all through the move. If it doesn't rotate, two halves can be one.
fn outlines(shape: Shape, from: Attitude, to: Attitude, axes: [Vector]) -> List<List<Shadow>> {
  before = shape.pieces().map(piece => piece_shadows(shape, piece, from, axes))
  if from == to {
    return [joined(before[0], before[1]), joined(before[2], before[3])]
  }

  after = shape.pieces().map(piece => piece_shadows(shape, piece, to, axes))
  List.filled_by(before.size, i => joined(before[i], after[i]))
}

fn joined(one: [Shadow], other: [Shadow]) -> List<Shadow> {
  List.filled_by(one.size, i => one[i].joined(other[i]))
}

// Each axis points upward.
fn limit_of(block: Block, margin: Int, patch: Barrier, axes: [Vector], shadows: [Shadow]) -> Limit {
  is_overhead = block.cuboid.high.z == extent * mm_per_cm
  way = if is_overhead { -1.0 } else { 1.0 }
  var slopes = List<Slope>()
  for i, axis in axes {
    solid = Shadow.of_block(block.cuboid, axis)
    depth = if is_overhead { shadows[i].high - solid.low } else { solid.high - shadows[i].low }
    slopes.push(Slope {
      at_origin: (depth + F64(margin) + hair) / F64(mm_per_cm) / axis.z,
      per_x: -way * axis.x / axis.z,
      per_y: -way * axis.y / axis.z,
    })
  }

  // The sofa may rest on a floor.
  if block.cause.is_underfoot() {
    slopes.push(Slope {
      at_origin: F64(block.cuboid.high.z / mm_per_cm) - 0.5,
      per_x: 0.0,
      per_y: 0.0,
    })
  }

  Limit { patch, slopes, is_overhead }
}

// The tracks of the points that a Route tries, when the sofa is at the origin. The lowest is first.
pub fn holds_of(shape: Shape, from: Attitude, to: Attitude) -> List<Track> {
  (before, after) = (Pose { x: 0, y: 0, attitude: from }, Pose { x: 0, y: 0, attitude: to })
  handholds(shape)
    .map(point => Track.between(shape.locate(point, before), shape.locate(point, after)))
    .sorted_by(it => it.level)
}

// The track while the sofa's middle is anywhere in `places`, edges included, at this level.
pub fn carried(hold: Track, places: Rect, level: Int) -> Track {
  Rect { left, top, right, bottom } = hold.squares
  Track {
    squares: Rect {
      left: left + places.left,
      top: top + places.top,
      right: right + places.right,
      bottom: bottom + places.bottom,
    },
    level: hold.level + level,
  }
}

// The stretch of some rows that a limit applies to.
data Slice { limit: read Limit, left: F64, right: F64 }

fn Slice.meets(self, places: Rect) -> Bool {
  @left <= F64(places.right) and @right >= F64(places.left)
}

// These are the rows and positions of `places`, edges included.
fn Heights.slices(self, places: Rect) -> List<Slice> {
  var slices = List<Slice>()
  for hurdle in @hurdles {
    if not hurdle.near.overlaps(places) { continue }
    for limit in hurdle.limits {
      (left, right) = limit.patch.across(places) else continue
      slices.push(Slice { limit, left, right })
    }
  }

  slices
}

// Either the sofa can go anywhere among some places at one level, or it can't be at any of them, or
// neither is known.
type Finding = clear(level: Int) | blocked | mixed

fn Heights.survey(self, slices: [Slice], places: Rect) -> Finding {
  (first, last) = (F64(places.left), F64(places.right))
  (half_x, half_y) = (F64(places.width()) / 2.0, F64(places.depth()) / 2.0)
  (x, y) = (first + half_x, F64(places.top) + half_y)

  // The sofa has to be above `under` somewhere, and above `under_all` everywhere. The same goes for
  // the other two, upside down.
  var under = F64(@lowest) - 0.5, under_all = under, over = -F64(extent), over_all = over
  for slice in slices {
    if not slice.meets(places) { continue }
    limit = slice.limit
    known = if limit.is_overhead { over_all } else { under_all }
    var most = F64.infinity(), least = F64.infinity()
    for Slope { at_origin, per_x, per_y } in limit.slopes {
      (middle, spread) =
        (at_origin + per_x * x + per_y * y, per_x.abs() * half_x + per_y.abs() * half_y)
      if middle + spread < most { most = middle + spread }
      if middle - spread < least { least = middle - spread }
      if most <= known { break }
    }

    if most <= known { continue }

    if slice.left > first or slice.right < last { least = -F64.infinity() }
    if limit.is_overhead {
      over = max(over, most)
      over_all = max(over_all, least)
    } else {
      under = max(under, most)
      under_all = max(under_all, least)
    }
  }

  (level, least_level) = (under.floor() + 1.0, under_all.floor() + 1.0)
  if level < -over and @is_in_reach(places, whole(level)) { return :clear(whole(level)) }
  if least_level < -over_all and @may_be_in_reach(places, whole(least_level)) {
    :mixed
  } else {
    :blocked
  }
}

fn Heights.is_in_reach(self, places: Rect, level: Int) -> Bool {
  level <= @lowest + arms_reach
    or @holds.any(hold => carried(hold, places, level).is_within(arms_reach, @floor))
}

fn Heights.may_be_in_reach(self, places: Rect, level: Int) -> Bool {
  level <= @lowest + arms_reach or @holds.any(hold => {
    track = carried(hold, places, level)
    @floor.any(it => it.level >= track.level - arms_reach and it.rect.overlaps(track.squares))
  })
}

// The lowest level at which the sofa can go anywhere among these places, edges included.
pub fn Heights.level_for(self, places: Rect) -> Int? {
  if @survey(@slices(places), places) is :clear(level) { level } else { none }
}

// The parts of a run that the sofa can be carried along, rising and falling as it has to. It may be
// in either of the rows, or between them.
pub fn Heights.passable(self, rows: (Int, Int), run: Run) -> List<Run> {
  places = Rect.between((run.first, rows.0), (run.last, rows.1))
  var runs = List<Run>()
  @divide(@slices(places), places, edit runs)
  runs
}

fn Heights.divide(self, slices: [Slice], places: Rect, edit runs: List<Run>) {
  Rect { left, right, .. } = places
  match @survey(slices, places) {
    :blocked => {}
    :clear(_) => if runs.last()?.last == left {
      runs[runs.size - 1].last = right
    } else {
      runs.push(Run { first: left, last: right })
    }
    :mixed => if left < right {
      // The halves share a position, unless they're just two that the sofa can't go between.
      middle = left + (right - left) / 2
      for half in [
        Rect { ..places, right: middle },
        Rect { ..places, left: max(middle, left + 1) },
      ] {
        if half.width() < worth_sifting {
          @divide(slices, half, edit runs)
        } else {
          @divide(slices.filter(it => it.meets(half)), half, edit runs)
        }
      }
    }
  }
}

// The position in the run, nearest to x, at which the sofa is free at some level.
pub fn Heights.nearest(self, rows: (Int, Int), run: Run, x: Int) -> Int? {
  near = run.nearest(x)
  if @level_for(Rect.between((near, rows.0), (near, rows.1))) is not none { return near }
  nearest_of(@passable(rows, run), x)
}

// Fills in the levels of a path that was found on the plan, a centimeter at a time. Its first and
// last poses are on the floor.
pub fn with_levels(path: [Pose], space: Space) -> List<Pose>? {
  var known = Map<(Attitude, Attitude), Heights>(), poses: List<Pose> = [path[0]]
  for target in path[1..] {
    loop {
      from = copy poses[poses.size - 1]
      slid = from.slid((target.x - from.x).clamp(-1, 1), (target.y - from.y).clamp(-1, 1))
      to = Pose { ..slid, attitude: target.attitude }
      if to == from { break }
      key = (from.attitude, to.attitude)
      if not known.has(key) { known[key] = try Heights.of(space, key.0, key.1) }
      z = try known[key].level_for(Rect.between((from.x, from.y), (to.x, to.y)))
      if z != from.z { poses.push(Pose { ..from, z }) }
      poses.push(Pose { ..to, z })
    }
  }

  if poses.last() != path.last() { poses.push(path[path.size - 1]) }
  poses
}
