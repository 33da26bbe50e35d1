// Lines up a wall that's being dragged with the rooms round it.
import ../rules/home { usual_wall }
import ../rules/rect { Rect, Side }

// These are in centimeters.
const grid = 5
const pull = 14

// How far one side of a room should move to line up with the others, if it's near enough to any. A
// room has to be pushed some way into another to join it, so that a wall isn't lost by accident.
fn correction(rect: Rect, side: Side, others: [Rect]) -> Int? {
  (from, to) = rect.span(side)
  for other in others {
    if other.span(side).1 <= from or to <= other.span(side).0 { continue }
    gap = (other.edge(side.opposite()) - rect.edge(side)) * side.outward()
    if -grid < gap <= usual_wall + pull { return (gap - usual_wall) * side.outward() }
    if -grid - 2 * pull <= gap <= -grid { return gap * side.outward() }
  }

  others.map(other => other.edge(side) - rect.edge(side)).first_where(it => it.abs() <= pull / 2)
}

// Where one side of a room that's being drawn or stretched should go.
pub fn snapped_edge(rect: Rect, side: Side, others: [Rect]) -> Int {
  edge = rect.edge(side)
  edge + (correction(rect, side, others) else (edge + grid / 2).floor_div(grid) * grid - edge)
}

// How far a room that's being moved should be nudged along one axis.
pub fn nudge(rect: Rect, side: Side, others: [Rect]) -> Int {
  [side, side.opposite()].filter_map(it => correction(rect, it, others)).min_by(it => it.abs())
    else 0
}
