// Scores a move by how far it goes, how awkwardly the sofa is held and how near it comes to things.
import ../rules/blocks { mm_per_cm }
import ../rules/levels { level_at }
import ../rules/pose { Attitude, Pose, steps_between }
import ../rules/reach { Track, arms_reach }
import ../rules/rect { Rect }
import ../rules/vector { Vector }
import ./barriers { hair }
import ./explore { effort_per_cm, effort_per_notch }
import ./heights { carried, holds_of }
import ./shadows { Shadow, axes_for, piece_shadows }
import ./space { Space }

// A gap of this many millimeters is as good as any wider one.
const roomy = 200.0

// A step that the sofa is over counts as this many millimeters further off than it is. So it's
// kept clear of them where that costs little.
const step_allowance = 100.0

// Holding the sofa off the floor takes this many times the effort.
const strain = 2.0

// The shadows for one rotation. Each inner list has one for each axis, and each floor has its
// level.
data Gauge {
  axes: List<Vector>,
  before: List<List<Shadow>>,
  after: List<List<Shadow>>,
  blocks: List<List<Shadow>>,
  floors: List<(Int, List<Shadow>)>,
  holds: List<Track>,
}

fn Gauge.new(space: Space, from: Attitude, to: Attitude) -> Gauge {
  axes = axes_for(from, to)
  before = space.shape.pieces().map(piece => piece_shadows(space.shape, piece, from, axes))
  after = space.shape.pieces().map(piece => piece_shadows(space.shape, piece, to, axes))
  var blocks = List<List<Shadow>>(), floors = List<(Int, List<Shadow>)>()
  for block in space.blocks {
    shadows = axes.map(axis => Shadow.of_block(block.cuboid, axis))
    if block.cause.is_underfoot() and space.may_lift() {
      floors.push((block.cuboid.high.z / mm_per_cm, shadows))
    } else {
      blocks.push(shadows)
    }
  }

  holds = if space.may_lift() { holds_of(space.shape, from, to) } else { [] }
  Gauge { axes, before, after, blocks, floors, holds }
}

// A low estimate of the narrowest gap during a step. It's 0 if the step can't be made.
fn Gauge.gap(self, space: Space, from: Pose, to: Pose) -> F64 {
  if space.mode is :lifting(floor) {
    (places, level) = (Rect.between((from.x, from.y), (to.x, to.y)), max(from.z, to.z))
    if not @holds.any(hold => carried(hold, places, level).is_within(arms_reach, floor)) {
      return 0.0
    }
  }

  shifts = @axes.map(axis => (shift(axis, from), shift(axis, to)))
  var narrowest = roomy
  var swept = List<Shadow>()
  for piece, before in @before {
    swept.clear()
    for i, (start, end) in shifts {
      swept.push(before[i].moved(start).joined(@after[piece][i].moved(end)))
    }

    for block in @blocks { narrowest = widest_gap(swept, block, narrowest) }
    for (level, block) in @floors {
      if level <= min(from.z, to.z) { continue }
      gap = widest_gap(swept, block, roomy - step_allowance)
      if gap <= hair { return 0.0 }
      narrowest = min(narrowest, gap + step_allowance)
    }
  }

  narrowest
}

fn shift(axis: Vector, pose: Pose) -> F64 {
  (axis.x * F64(pose.x) + axis.y * F64(pose.y) + axis.z * F64(pose.z)) * F64(mm_per_cm)
}

fn widest_gap(piece: [Shadow], block: [Shadow], at_most: F64) -> F64 {
  var widest = -F64.infinity()
  for i, shadow in piece {
    widest = max(widest, max(block[i].low - shadow.high, shadow.low - block[i].high))
    if widest >= at_most { return at_most }
  }

  widest
}

pub type Judge { space: Space, gauges: Map<(Attitude, Attitude), Gauge> = Map() }

pub fn Judge.new(space: Space) -> Judge { Judge { space } }

// The effort of going through these waypoints, which is infinite if that can't be done.
pub fn Judge.effort(edit self, waypoints: [Pose]) -> F64 {
  var total = 0.0
  for i in 1..waypoints.size {
    total += @leg_effort(waypoints[i - 1], waypoints[i]) else return F64.infinity()
  }

  total
}

fn Judge.leg_effort(edit self, from: Pose, to: Pose) -> F64? {
  steps = try steps_between(from, to)
  distance = F64(to.x - from.x).hypot(F64(to.y - from.y)).hypot(F64(to.z - from.z))
  var total = 0.0, last = from
  for step in steps {
    gap = @gap(last, step)
    if gap <= F64(@space.margin) { return none }
    sliding = distance / F64(steps.size) * F64(effort_per_cm(step.attitude))
    rotating = if step.attitude == last.attitude { 0.0 } else { F64(effort_per_notch) }
    total += (sliding + rotating) * roomy / (gap + 5.0) * @strain_at(step)
    last = step
  }

  total
}

fn Judge.strain_at(self, pose: Pose) -> F64 {
  :lifting(floor) = @space.mode else return 1.0
  if level_at(floor, pose.x, pose.y) == pose.z { 1.0 } else { strain }
}

fn Judge.gap(edit self, from: Pose, to: Pose) -> F64 {
  key = (from.attitude, to.attitude)
  if @gauges.get(key) is some(known) { return known.gap(@space, from, to) }
  @gauges.get_or_insert(key, Gauge(@space, from.attitude, to.attitude)).gap(@space, from, to)
}
