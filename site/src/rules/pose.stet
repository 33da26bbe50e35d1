// Where the sofa is, and how it's being held.
import ./vector { Frame, Vector }

// Angles are counted in notches.
pub const degrees_per_notch = 3
pub const quarter_turn = 90 / degrees_per_notch
pub const full_turn = 4 * quarter_turn

// The most centimeters that one step moves the sofa along each axis.
pub const longest_step = 3

pub table Stance | label: Str    | phrase: Str {
  flat           | "Flat"        | "flat"
  on_back        | "On its back" | "on its back"
  on_end         | "On end"      | "on end"
}

// The sofa is rolled toward its back, then one end is tipped up, and then it's turned clockwise.
pub data Attitude { turn: Int = 0, tip: Int = 0, roll: Int = 0 }

pub fn Stance.attitude(self) -> Attitude {
  match self {
    :flat => Attitude {}
    :on_back => Attitude { roll: quarter_turn }
    :on_end => Attitude { tip: quarter_turn }
  }
}

pub type Rotation = turn | tip | roll

// This is none if it would go past standing on end, lying flat or lying on its back.
pub fn Attitude.rotated(self, rotation: Rotation, notches: Int) -> Attitude? {
  next = match rotation {
    :turn => Attitude { ..self, turn: (@turn + notches).floor_mod(full_turn) }
    :tip => Attitude { ..self, tip: @tip + notches }
    :roll => Attitude { ..self, roll: @roll + notches }
  }

  if next.tip.abs() <= quarter_turn and 0 <= next.roll <= quarter_turn { next } else { none }
}

// How far it is to another attitude in one respect, by the shorter way round.
pub fn Attitude.notches_to(self, other: Attitude, rotation: Rotation) -> Int {
  match rotation {
    :turn => (other.turn - @turn + full_turn / 2).floor_mod(full_turn) - full_turn / 2
    :tip => other.tip - @tip
    :roll => other.roll - @roll
  }
}

pub fn Attitude.distance(self, other: Attitude) -> Int {
  @notches_to(other, :turn).abs() + @notches_to(other, :tip).abs() + @notches_to(other, :roll).abs()
}

// This is none while the sofa is tilted between two stances.
pub fn Attitude.stance(self) -> Stance? {
  if @tip.abs() == quarter_turn { return :on_end }
  if @tip != 0 { return none }
  if @roll == 0 { :flat } else if @roll == quarter_turn { :on_back } else { none }
}

// On end, a roll is the same as a turn. Trading one for the other doesn't move the sofa, but
// changes which side it will lie on when it's lowered.
pub fn Attitude.regripped(self, roll: Int) -> Attitude? {
  if @stance() != :on_end { return none }
  traded = if @tip > 0 { @roll - roll } else { roll - @roll }
  Attitude { turn: (@turn + traded).floor_mod(full_turn), tip: @tip, roll }
}

pub fn Attitude.frame(self) -> Frame {
  level = Frame {}
  Frame { x: @rotate(level.x), y: @rotate(level.y), z: @rotate(level.z) }
}

fn Attitude.rotate(self, vector: Vector) -> Vector {
  (rolled_y, rolled_z) = spin(vector.y, vector.z, @roll)
  (tipped_x, z) = spin(vector.x, rolled_z, @tip)
  (x, y) = spin(tipped_x, rolled_y, @turn)
  Vector(x, y, z)
}

fn spin(a: F64, b: F64, notches: Int) -> (F64, F64) {
  angle = F64(notches * degrees_per_notch).to_radians()
  (a * angle.cos() - b * angle.sin(), a * angle.sin() + b * angle.cos())
}

// The sofa's middle is over (x, y), in centimeters, and its lowest point is at the level z.
pub data Pose { x: Int, y: Int, z: Int = 0, attitude: Attitude = Attitude {} }

pub fn Pose.slid(self, east: Int, south: Int) -> Pose {
  Pose { ..self, x: @x + east, y: @y + south }
}

pub fn Pose.raised(self, by: Int) -> Pose { Pose { ..self, z: @z + by } }

pub fn Pose.rotated(self, rotation: Rotation, notches: Int) -> Pose? {
  Pose { ..self, attitude: try @attitude.rotated(rotation, notches) }
}

// A step is a short slide, with a rotation of at most one notch.
pub fn is_one_step(from: Pose, to: Pose) -> Bool {
  (before, after) = (from.attitude, to.attitude)
  (to.x - from.x).abs() <= longest_step
    and (to.y - from.y).abs() <= longest_step
    and (to.z - from.z).abs() <= longest_step
    and (before.distance(after) <= 1 or before.regripped(after.roll) == after)
}

// The even steps that lead from one pose to another, ending with the second. This is none if that
// takes more than one kind of rotation.
pub fn steps_between(from: Pose, to: Pose) -> List<Pose>? {
  if from == to { return some([]) }
  if is_one_step(from, to) { return some([to]) }
  rotation =
    Rotation.all.first_where(it => from.attitude.notches_to(to.attitude, it) != 0) else :turn
  notches = from.attitude.notches_to(to.attitude, rotation)
  if notches.abs() != from.attitude.distance(to.attitude) { return none }

  (east, south, up) = (to.x - from.x, to.y - from.y, to.z - from.z)
  count = max(notches.abs(), max(max(east.abs(), south.abs()), up.abs()).ceil_div(longest_step))
  var steps = List<Pose>()
  for done in 1..=count {
    slid = from.slid(share(east, done, count), share(south, done, count))
    steps.push(
      try slid.raised(share(up, done, count)).rotated(rotation, share(notches, done, count))
    )
  }

  steps
}

fn share(amount: Int, done: Int, count: Int) -> Int {
  (2 * amount * done + count).floor_div(2 * count)
}

// The first waypoint, and then the steps that lead through the rest.
pub fn steps_through(waypoints: [Pose]) -> List<Pose>? {
  var poses: List<Pose> = [try waypoints.first()]
  for i in 1..waypoints.size {
    poses.append(try steps_between(waypoints[i - 1], waypoints[i]))
  }

  poses
}
