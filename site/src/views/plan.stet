// The plan, and what the pointer does on it.
import extra/gestures { Motion }
import extra/zoomable/buttons
import ../drawing/viewport { Viewport }
import ../state/project
import ../drawing/bricks { camera_at, faces_of }
import ../state/stage
import ./faces { Faces }
import ./floor_plan { FloorPlan }
import ./overlay { Marker, Trail }
import ./picture { Picture }

const from_above = camera_at(0.0, 90.0)

// This is none while the view follows the home.
var chosen_view: Viewport? = none
var pointers = gestures.Pointers.new()

live viewport = @chosen_view else Viewport.around(project.home.bounds().grown(50))

pub fn show_all() { @chosen_view = none }

fn zoom(by: F64) {
  if by == 0.0 { show_all() } else { @chosen_view = @viewport.zoomed(by.sqrt()) }
}

fn follow(motion: Motion, event: PointerEvent) {
  @chosen_view = @viewport.following(motion, (event.width, event.height))
}

pub view Plan() {
  <Picture title="Plan" hint="Each square is 50 cm" is_large={stage.is_plan_large}>
    <svg
      id="plan"
      viewBox={@viewport.view_box()}
      role="img"
      aria-label="Floor plan"
      on.pointerdown={@pointers.press(event)}
      on.pointermove={if @pointers.move(event) is some(motion) { follow(motion, event) }}
      on.pointerup={@pointers.lift(event)}
      on.pointercancel={@pointers.cancel(event)}
      on.wheel.prevent={follow(gestures.wheel(event, always_zooms: true), event)}
    >
      <pattern id="grid" width="50" height="50" patternUnits="userSpaceOnUse">
        <path class="grid" d="M50 0H0V50"/>
      </pattern>
      <rect x="-9000" y="-9000" width="18000" height="18000" fill="url(#grid)"/>
      <FloorPlan home={project.home} doors_off={stage.overlay.doors_off} em={@viewport.em()}/>
      <Trail camera={from_above} em={@viewport.em()}/>
      <g class="sofa"><Faces faces={faces_of(stage.sofa, from_above)}/></g>
      <Marker camera={from_above} em={@viewport.em()}/>
    </svg>
    if stage.is_plan_large {
      <buttons.Buttons
        can_zoom_in={@viewport.can_zoom_in()}
        can_zoom_out={true}
        on.zoom={zoom(value)}
      />
    }
  </Picture>
}
