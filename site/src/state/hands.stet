// Steering the sofa by hand.
import ../outcomes/attempt { Attempt }
import ../rules/allowed { Allowed }
import ../rules/answer { Answer }
import ../rules/pose { Stance }
import ../rules/route { Refusal, Route }
import ../rules/sofa { Legs }
import ../rules/steering { Move, Stride, make, slide_to, step_toward }
import ./entries
import ./finder
import ./project

pub var legs = Legs.on

// Which of the starting poses to begin from.
var facing: Size = 0

var steered: Attempt? = none

// While the sofa is being dragged, this is how far its middle is from the pointer.
var grip: (Int, Int)? = none

live is_current = @steered?.about == project.current
live unmoved = Attempt.begin(project.current, @legs, @facing)
live latest = if @is_current { @steered } else { @unmoved }

pub live attempt: Route? = @latest?.route(project.current, entries.untaken)
pub live obstruction: Refusal? = @latest?.stopped_by
pub live is_held_back = entries.first_refused is not none
pub live is_dragging = @grip is not none

fn change(extend: fn(edit Route) fails Refusal) {
  if @attempt is none { return }
  var changed = @latest else return
  changed.change(extend)
  @steered = changed
}

pub fn steer(move: Move, stride: Stride) {
  carry.stop()
  change((edit it) => make(edit it, move, stride))
}

pub action carry(stance: Stance) {
  restart if running

  while @attempt is some(so_far) and step_toward(so_far.last(), stance) is some(next) {
    change((edit it) => it.step(next))
    await sleep(25ms)
    if @obstruction is not none or not @is_current { return }
  }
}

pub fn take_off(door: Size) { change((edit it) => it.take_off(door)) }

pub fn grab(spot: (Int, Int)) {
  so_far = @attempt else return
  pose = so_far.last()
  if so_far.shape.footprint(pose).has(spot.0, spot.1) { @grip = (pose.x - spot.0, pose.y - spot.1) }
}

pub fn drag_to(spot: (Int, Int)) {
  (east, south) = @grip else return
  change((edit it) => slide_to(edit it, spot.0 + east, spot.1 + south))
}

pub fn let_go() { @grip = none }

pub fn start_over() {
  carry.stop()
  @steered = none
}

pub fn face_another_way() {
  @facing += 1
  start_over()
}

pub fn set_legs(chosen: Legs) {
  @legs = chosen
  start_over()
}

// Turns the moves into an answer, just as if the search had found them. Its options don't apply.
pub fn finish() {
  poses = @attempt?.poses else return
  carried_with: Legs = if project.sofa.leg_height() > 0 { @legs } else { :on }
  checked = Answer.check(project.home, project.sofa, Allowed {}, carried_with, poses) else return
  finder.present(checked)
}
