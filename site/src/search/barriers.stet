// For one way of holding the sofa, each block rules out a convex patch of the plan for the sofa's
// middle. That's a barrier. Cutting the barriers out of a row of the plan finds every free position
// in the row at once, which is what makes a search to the centimeter affordable.
import ../rules/blocks { mm_per_cm }
import ../rules/pose { Attitude }
import ../rules/rect { Rect }
import ../rules/solid { Cuboid }
import ../rules/vector { Vector, whole }
import ./shadows { Shadow, axes_for, piece_shadows }
import ./space { Space }

// Slanting edges are widened by this share of a row, so that the tip of a barrier can't hide
// between two rows.
const between_rows = 0.6

// This many millimeters make up for rounding in floats.
pub const hair = 0.01

// A slide's barriers are for whole parts, but a Route checks their halves, whose rounded corners
// can stick out a little. A slide that has this many millimeters to spare always passes.
pub const safe_margin = 2

// The positions from x = first to x = last in one row.
pub data Run { first: Int, last: Int }

pub fn Run.overlap(self, other: Run) -> Run? {
  run = Run { first: max(@first, other.first), last: min(@last, other.last) }
  if run.first <= run.last { run } else { none }
}

pub fn Run.nearest(self, x: Int) -> Int { x.clamp(@first, @last) }

pub fn nearest_of(runs: [Run], x: Int) -> Int? {
  (try runs.min_by(run => (run.nearest(x) - x).abs())).nearest(x)
}

// A slanting strip, which covers x from low to high in row 0 and moves by `slope` with each row.
data Strip { low: F64, high: F64, slope: F64 }

// It covers what lies within its bounds and in all of its strips.
pub type Barrier { left: F64, right: F64, top: F64, bottom: F64, strips: List<Strip> = [] }

// The barriers to rotating on the spot, or to sliding if both attitudes are the same.
pub fn barriers_in(space: Space, from: Attitude, to: Attitude) -> List<Barrier> {
  axes = axes_for(from, to)
  is_slide = from == to
  var barriers = List<Barrier>()
  for piece in if is_slide { space.shape.padded_parts() } else { space.shape.pieces() } {
    var shadows = piece_shadows(space.shape, piece, from, axes)
    for i, after in piece_shadows(space.shape, piece, to, axes) {
      shadows[i] = shadows[i].joined(after)
    }

    for i, axis in axes {
      shadows[i] = shadows[i].moved(axis.z * F64(space.level * mm_per_cm))
    }

    for block in space.blocks {
      // A sofa that's lifted may get over or under anything else.
      if space.may_lift() and block.cause != :wall { continue }
      var barrier = barrier_of(axes, shadows, block.cuboid, space.margin) else continue
      if is_slide { barrier.widen() }
      barriers.push(barrier)
    }
  }

  barriers
}

// This is none if the piece passes over or under the block.
pub fn barrier_of(axes: [Vector], shadows: [Shadow], cuboid: Cuboid, margin: Int) -> Barrier? {
  far = F64.infinity()
  var barrier = Barrier { left: -far, right: far, top: -far, bottom: far }
  for i, axis in axes {
    block = Shadow.of_block(cuboid, axis)
    low = (block.low - shadows[i].high - F64(margin) - hair) / F64(mm_per_cm)
    high = (block.high - shadows[i].low + F64(margin) + hair) / F64(mm_per_cm)
    if axis.x != 0.0 or axis.y != 0.0 {
      barrier.limit(axis, low, high)
    } else if low > 0.0 or high < 0.0 {
      return none
    }
  }

  barrier
}

// Keeps the part of the barrier that lies from low to high along the axis.
fn Barrier.limit(edit self, axis: Vector, low: F64, high: F64) {
  divisor = if axis.x == 0.0 { axis.y } else { axis.x }
  (from, to) = (min(low / divisor, high / divisor), max(low / divisor, high / divisor))
  if axis.x == 0.0 {
    @top = max(@top, from)
    @bottom = min(@bottom, to)
  } else if axis.y == 0.0 {
    @left = max(@left, from)
    @right = min(@right, to)
  } else {
    @strips.push(Strip { low: from, high: to, slope: -axis.y / axis.x })
  }
}

fn Barrier.widen(edit self) {
  for edit strip in @strips {
    strip.low -= between_rows * strip.slope.abs()
    strip.high += between_rows * strip.slope.abs()
  }
}

// Every position that it covers is well inside this.
pub fn Barrier.bounds(self) -> Rect {
  Rect { left: whole(@left), top: whole(@top), right: whole(@right), bottom: whole(@bottom) }.grown(
    1
  )
}

// Where it begins and ends in the rows of `places`, edges included. This is none if one of its
// sides has all of them outside it.
pub fn Barrier.across(self, places: Rect) -> (F64, F64)? {
  (top, bottom) = (F64(places.top), F64(places.bottom))
  (first, last) = (F64(places.left), F64(places.right))
  if bottom < @top or top > @bottom or last < @left or first > @right { return none }
  var left = @left, right = @right
  for strip in @strips {
    left = max(left, strip.low + min(strip.slope * top, strip.slope * bottom))
    right = min(right, strip.high + max(strip.slope * top, strip.slope * bottom))
  }

  if last < left or first > right { none } else { (left, right) }
}

// The parts of this stretch of row y that no barrier covers, in no particular order.
pub fn free_runs(barriers: [Barrier], y: Int, within: Run) -> List<Run> {
  var runs: List<Run> = [within]
  (row, first, last) = (F64(y), F64(within.first), F64(within.last))
  for barrier in barriers {
    if row < barrier.top or row > barrier.bottom { continue }
    var left = max(barrier.left, first), right = min(barrier.right, last)
    for strip in barrier.strips {
      if left > right { break }
      left = max(left, strip.low + strip.slope * row)
      right = min(right, strip.high + strip.slope * row)
    }

    if left <= right {
      cut(edit runs, whole(left.ceil()) - 1, whole(right.floor()) + 1)
    }

    if runs.is_empty() { break }
  }

  runs
}

// Removes what lies between the two positions. A run is split even if that's no whole position,
// since the sofa couldn't slide from one to the other.
fn cut(edit runs: List<Run>, before: Int, after: Int) {
  for i in reverse 0..runs.size {
    Run { first, last } = runs[i]
    if last <= before or first >= after { continue }
    if last >= after { runs.push(Run { first: after, last }) }
    if first <= before { runs[i].last = before } else { _ = runs.swap_remove(i) }
  }
}
