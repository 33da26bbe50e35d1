// The 3D view, which turns when it's dragged.
import icons { Icon }
import extra/gestures
import ../drawing/bricks { camera_at, faces_of }
import ../drawing/dollhouse {
  floor_outline, ground_floors, ground_level, home_bricks, picture_bounds,
}
import ../drawing/viewport { Viewport }
import ../state/project
import ../state/stage
import ./faces { Faces }
import ./overlay { Marker, Trail }
import ./picture { Picture }

var bearing = -24.0
var elevation = 42.0
var pointers = gestures.Pointers.new()

live camera = camera_at(@bearing, @elevation)
live house = home_bricks(project.home, @doors_off, @camera)
live ground = ground_level(project.home)
live is_trail_raised = stage.overlay.trail.any(pose => pose.z > @ground)
live doors_off = stage.overlay.doors_off
live viewport = Viewport.around(picture_bounds(project.home, @camera).grown(36))

fn orbit(degrees_round: F64, degrees_up: F64) {
  @bearing = (@bearing + degrees_round).floor_mod(360.0)
  @elevation = (@elevation + degrees_up).clamp(15.0, 85.0)
}

pub view Model() {
  <Picture title="3D view" hint="Drag to look around" is_large={not stage.is_plan_large}>
    <svg
      id="model"
      viewBox={@viewport.view_box()}
      role="img"
      aria-label="The sofa in the home, in 3D"
      on.pointerdown={if event.button == 0 { @pointers.press(event) }}
      on.pointermove={
        if @pointers.move(event) is some(motion) { orbit(motion.dx * 0.4, motion.dy * 0.3) }
      }
      on.pointerup={@pointers.lift(event)}
      on.pointercancel={@pointers.cancel(event)}
    >
      for index, (room, rect) in ground_floors(project.home) key index {
        <polygon
          class="ground"
          class.start={room == project.home.start}
          class.goal={room == project.home.goal}
          points={floor_outline(rect, @ground, @camera)}
        />
      }
      if not @is_trail_raised { <Trail camera={@camera} em={@viewport.em()}/> }
      <Faces faces={faces_of(@house + stage.sofa, @camera)}/>

      // Otherwise the floors that it goes over would hide it.
      if @is_trail_raised { <Trail camera={@camera} em={@viewport.em()}/> }
      <Marker camera={@camera} em={@viewport.em()}/>
    </svg>
    if not stage.is_plan_large {
      <button class="orbit small" on.click={orbit(90.0, 0.0)}>
        <Icon name={icons.rotate_3d}/>"Next side"
      </button>
    }
  </Picture>
}
