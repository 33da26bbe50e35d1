// The poses that the search considers: a layer of the plan for each attitude, with links between
// layers that are one step apart. Each part is worked out when it's first needed.
import ../rules/pose { Attitude, Rotation, Stance, quarter_turn }
import ../rules/rect { Rect }
import ./barriers { Barrier, Run, barriers_in, free_runs, nearest_of }
import ./heights { Heights }
import ./space { Space }

// What's in the way of a slide or a rotation. There are only `heights` if the sofa may be lifted.
data Hindrance { barriers: List<Barrier>, heights: Heights? }

fn Hindrance.new(space: Space, from: Attitude, to: Attitude) -> Hindrance {
  Hindrance { barriers: barriers_in(space, from, to), heights: Heights.of(space, from, to) }
}

type Layer {
  attitude: Attitude,
  hindrance: Hindrance,
  rows: List<RunIds?>,
  links: List<Link>? = none,
}

// Some positions in the lattice's list of runs.
pub data RunIds { from: Int, to: Int }

// A rotation to another layer. `sweep` is a position in the lattice's list of sweeps.
pub data Link { layer: Int, sweep: Int }

pub type Lattice {
  pub readonly space: Space,
  bounds: Rect,
  stances: List<Stance>,
  layers: List<Layer> = [],
  layer_ids: Map<Attitude, Int> = Map(),
  sweeps: List<Hindrance> = [],
  pub readonly runs: List<Run> = [],
}

pub fn Lattice.new(space: Space, bounds: Rect, stances: [Stance]) -> Lattice {
  Lattice { space, bounds, stances }
}

pub fn Lattice.attitude(self, layer: Int) -> Attitude { @layers[layer].attitude }

pub fn Lattice.layer_for(edit self, attitude: Attitude) -> Int {
  if @layer_ids.get(attitude) is some(id) { return id }
  rows: List<RunIds?> = List.filled(@bounds.depth(), none)
  @layer_ids[attitude] = @layers.size
  @layers.push(Layer { attitude, hindrance: Hindrance(@space, attitude, attitude), rows })
  @layers.size - 1
}

// The free runs in one row of a layer.
pub fn Lattice.row(edit self, layer: Int, y: Int) -> RunIds {
  if y < @bounds.top or y >= @bounds.bottom { return RunIds { from: 0, to: 0 } }
  if @layers[layer].rows[y - @bounds.top] is some(known) { return known }
  from = @runs.size
  Hindrance { barriers, heights } = @layers[layer].hindrance
  for run in free_runs(barriers, y, Run { first: @bounds.left, last: @bounds.right }) {
    if heights is some(limits) {
      @runs.append(limits.passable((y, y), run))
    } else {
      @runs.push(run)
    }
  }

  ids = RunIds { from, to: @runs.size }
  @layers[layer].rows[y - @bounds.top] = ids
  ids
}

pub fn Lattice.links(edit self, layer: Int) -> List<Link> {
  if @layers[layer].links is some(known) { return known }
  var links = List<Link>()
  for attitude in neighbors(@attitude(layer)) {
    if is_allowed(attitude, @stances) { links.push(@link(layer, attitude)) }
  }

  @layers[layer].links = links
  links
}

// A rotation sweeps the same space as its reverse, so the two share their barriers.
fn Lattice.link(edit self, from: Int, attitude: Attitude) -> Link {
  layer = @layer_for(attitude)
  if @layers[layer].links?.first_where(back => back.layer == from) is some(back) {
    return Link { layer, sweep: back.sweep }
  }

  @sweeps.push(Hindrance(@space, @attitude(from), attitude))
  Link { layer, sweep: @sweeps.size - 1 }
}

// The position in the run, nearest to x, at which there's room to make this rotation.
pub fn Lattice.room_to_rotate(self, link: Link, y: Int, run: Run, x: Int) -> Int? {
  free = free_runs(@sweeps[link.sweep].barriers, y, run)
  heights = @sweeps[link.sweep].heights else return nearest_of(free, x)
  free.filter_map(part => heights.nearest((y, y), part, x)).min_by(it => (it - x).abs())
}

// The same for going from one row to the next, where the run is free in both.
pub fn Lattice.room_to_cross(self, layer: Int, rows: (Int, Int), run: Run, x: Int) -> Int? {
  heights = @layers[layer].hindrance.heights else return run.nearest(x)
  heights.nearest(rows, run, x)
}

// The search turns the sofa freely in each stance, but only tips or rolls it while it's square to
// the walls. It may slide while it's tilted, as it must to pass under a door frame on end.
fn neighbors(attitude: Attitude) -> List<Attitude> {
  stance = attitude.stance()
  is_square = attitude.turn % quarter_turn == 0
  var rotations = List<Rotation>()
  if stance == :on_back or (stance is not none and attitude.roll == 0) { rotations.push(:turn) }
  if is_square and attitude.roll % quarter_turn == 0 { rotations.push(:tip) }
  if is_square and attitude.tip == 0 { rotations.push(:roll) }

  var found =
    rotations.flat_map(rotation => [1, -1].filter_map(way => attitude.rotated(rotation, way)))
  if is_square and attitude.regripped(quarter_turn - attitude.roll) is some(other) {
    found.push(other)
  }

  found
}

fn is_allowed(attitude: Attitude, stances: [Stance]) -> Bool {
  (attitude.tip == 0 or stances.has(:on_end)) and (attitude.roll == 0 or stances.has(:on_back))
}
