// An A* search of the lattice. Its paths are valid but ragged, and hug the walls.
import ../rules/home { Home }
import ../rules/pose { Attitude, Pose, Stance, quarter_turn }
import ../rules/rect { Rect }
import ../rules/sofa { Shape }
import ./barriers { Barrier, Run, barriers_in, free_runs, nearest_of }
import ./heights { with_levels }
import ./lattice { Lattice }
import ./places { positions_inside, resting_levels, starting_poses }
import ./space { Space }

// The search gives up here, before it uses up a phone's memory.
const most_visits = 2_500_000

// Effort is counted so that sliding a flat sofa one centimeter takes 10.
pub const effort_per_notch = 40

pub fn effort_per_cm(attitude: Attitude) -> Int {
  match attitude.stance() {
    some(:flat) => 10
    some(:on_back) => 11
    some(:on_end) => 13
    none => 30
  }
}

// `landings` has the floors that the sofa may end on.
pub data Quest {
  space: Space,
  bounds: Rect,
  stances: List<Stance>,
  starts: List<Pose>,
  goal: Rect,
  landings: List<Space>,
}

// This is none if the sofa has nowhere to start, or the last room is at another level.
pub fn Quest.along_floor(home: Home, shape: Shape, stances: [Stance], doors_off: [Size]) -> Quest? {
  starts = starting_poses(home, shape)
  level = (try starts.first()).z
  if not resting_levels(home, home.goal).has(level) { return none }
  space = Space.on_level(home, shape, doors_off, level)
  Quest {
    space,
    bounds: home.bounds(),
    stances,
    starts,
    goal: home.rooms[home.goal].rect(),
    landings: [space],
  }
}

pub fn Quest.with_lifting(home: Home, shape: Shape, stances: [Stance], doors_off: [Size]) -> Quest {
  Quest {
    space: Space.for_lifting(home, shape, doors_off),
    bounds: home.bounds(),
    stances,
    starts: starting_poses(home, shape),
    goal: home.rooms[home.goal].rect(),
    landings: resting_levels(home, home.goal).map(it => Space.on_level(home, shape, doors_off, it)),
  }
}

pub fn Quest.with_margin(take self, margin: Int) -> Quest {
  @space.margin = margin
  for edit landing in @landings { landing.margin = margin }
  self
}

// The positions, edges included, at which the sofa of one layer can be set down at this level.
data Ending { layer: Int, level: Int, inside: Rect, barriers: List<Barrier> }

// A position that was reached from the visit `parent`, by sliding along the parent's run and then
// changing row or layer.
data Visit { layer: Int, run: Int, x: Int, y: Int, parent: Int?, effort: Int, estimate: Int = 0 }

type Explorer {
  lattice: Lattice,
  goal: Rect,
  stride: Int,
  visits: List<Visit> = [],
  waiting: Heap<Visit> = Heap(),
  // Each run has a bit here for each stride of its length, which is set once that's been visited.
  seen: List<u32> = [],
}

// Visits each run just once. That's the quickest way to learn whether there's a path.
pub fn Quest.any_path(self) -> List<Pose>? { @explore(@bounds.width() + 1) }

// Visits each run at several places, which finds a path that takes less effort.
pub fn Quest.good_path(self) -> List<Pose>? { @explore(max(60, @bounds.width() / 32 + 1)) }

fn Quest.explore(self, stride: Int) -> List<Pose>? {
  var explorer = Explorer { lattice: Lattice(@space, @bounds, @stances), goal: @goal, stride }
  var endings = List<Ending>()
  for landing in @landings {
    for quarter in 0..4 {
      attitude = Attitude { turn: quarter * quarter_turn }
      endings.push(Ending {
        layer: explorer.lattice.layer_for(attitude),
        level: landing.level,
        inside: positions_inside(@goal, @space.shape, attitude),
        barriers: barriers_in(landing, attitude, attitude),
      })
    }
  }

  for start in @starts { explorer.begin_at(start) }
  while explorer.next() is some(visit) {
    for ending in endings {
      if visit.layer == ending.layer and explorer.end_of(visit, ending) is some(end) {
        var path = explorer.path_to(visit) + [end]
        if not @space.may_lift() { return path }
        path[0].z = @starts[0].z
        return with_levels(path, @space)
      }
    }

    explorer.slide_on(visit)
    explorer.rotate_on(visit)
  }

  none
}

fn is_sooner(a: Visit, b: Visit) -> Bool { a.estimate < b.estimate }

fn Explorer.begin_at(edit self, pose: Pose) {
  layer = @lattice.layer_for(pose.attitude)
  row = @lattice.row(layer, pose.y)
  for run in row.from..row.to {
    if @lattice.runs[run].nearest(pose.x) == pose.x {
      @offer(Visit { layer, run, x: pose.x, y: pose.y, parent: none, effort: 0 })
    }
  }
}

fn Explorer.bit(self, run: Int, x: Int) -> u32 {
  u32(1) << ((x - @lattice.runs[run].first) / @stride)
}

fn Explorer.has_seen(self, run: Int, x: Int) -> Bool {
  run < @seen.size and (@seen[run] & @bit(run, x)) != 0
}

fn Explorer.offer(edit self, visit: Visit) {
  if @has_seen(visit.run, visit.x) { return }
  (x, y) = @goal.middle()
  to_go = ((visit.x - x).abs() + (visit.y - y).abs()) * effort_per_cm(Attitude {})
  @waiting.push(Visit { ..visit, estimate: visit.effort + to_go }, is_sooner)
}

fn Explorer.next(edit self) -> Visit? {
  while @visits.size < most_visits {
    visit = try @waiting.pop(is_sooner)
    if @has_seen(visit.run, visit.x) { continue }
    @seen.grow_by(@lattice.runs.size - @seen.size, 0)
    @seen[visit.run] |= @bit(visit.run, visit.x)
    @visits.push(visit)
    return visit
  }

  none
}

// What follows the latest visit, if it slides to (x, y).
fn Explorer.after(self, latest: Visit, run: Int, x: Int, y: Int) -> Visit {
  distance = (x - latest.x).abs() + (y - latest.y).abs()
  effort = latest.effort + distance * effort_per_cm(@lattice.attitude(latest.layer))
  Visit { layer: latest.layer, run, x, y, parent: @visits.size - 1, effort }
}

fn Explorer.slide_on(edit self, visit: Visit) {
  here = @lattice.runs[visit.run]
  for way in [-1, 1] {
    @offer(@after(visit, visit.run, here.nearest(visit.x + way * @stride), visit.y))
    row = @lattice.row(visit.layer, visit.y + way)
    for run in row.from..row.to {
      shared = here.overlap(@lattice.runs[run]) else continue
      if @has_seen(run, shared.nearest(visit.x)) { continue }
      x = @lattice.room_to_cross(visit.layer, (visit.y, visit.y + way), shared, visit.x)
        else continue
      @offer(@after(visit, run, x, visit.y + way))
    }
  }
}

fn Explorer.rotate_on(edit self, visit: Visit) {
  here = @lattice.runs[visit.run]
  for link in @lattice.links(visit.layer) {
    row = @lattice.row(link.layer, visit.y)
    for run in row.from..row.to {
      shared = here.overlap(@lattice.runs[run]) else continue
      if @has_seen(run, shared.nearest(visit.x)) { continue }
      x = @lattice.room_to_rotate(link, visit.y, shared, visit.x) else continue
      slid = @after(visit, run, x, visit.y)
      @offer(Visit { ..slid, layer: link.layer, effort: slid.effort + effort_per_notch })
    }
  }
}

fn Explorer.pose(self, visit: Visit) -> Pose {
  Pose { x: visit.x, y: visit.y, z: @lattice.space.level, attitude: @lattice.attitude(visit.layer) }
}

// Where the visit's run reaches these positions, if it does.
fn Explorer.end_of(self, visit: Visit, ending: Ending) -> Pose? {
  inside = ending.inside
  if visit.y < inside.top or visit.y > inside.bottom { return none }
  shared = try @lattice.runs[visit.run].overlap(Run { first: inside.left, last: inside.right })
  x = try nearest_of(free_runs(ending.barriers, visit.y, shared), visit.x)
  Pose { ..@pose(visit), x, z: ending.level }
}

fn Explorer.path_to(self, last: Visit) -> List<Pose> {
  var path: List<Pose> = [@pose(last)], visit = last
  while visit.parent is some(id) {
    parent = @visits[id]
    if parent.x != visit.x { path.push(Pose { ..@pose(parent), x: visit.x }) }
    path.push(@pose(parent))
    visit = parent
  }

  path.reversed()
}
