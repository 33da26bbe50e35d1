// The plan, and what the pointer does on it.
import extra/gestures { Motion }
import extra/zoomable/buttons
import ../drawing/lettering { room_labels }
import ../drawing/viewport { Viewport }
import ../state/editor
import ../state/hands
import ../state/project
import ../drawing/bricks { camera_at, faces_of }
import ../state/stage
import ./faces { Faces }
import ./floor_plan { FloorPlan }
import ./overlay { Marker, Trail }
import ./picture { Picture }
import ./sketching { Selection, Tools }

const from_above = camera_at(0.0, 90.0)

// This is none while the view follows the home.
var chosen_view: Viewport? = none
var pointers = gestures.Pointers.new()

live is_editing = stage.section == :home

// The view pulls back to leave space for a new room.
live border = if @is_editing and editor.tool == :room { 300 } else { 70 }
live viewport = @chosen_view else Viewport.around(project.home.bounds().grown(@border))
live shown_home = if editor.draft is some((home, _)) { home } else { project.home }
live lettering = @viewport.em() * 0.85
live labels = room_labels(@shown_home, @lettering)
live highlighted = if editor.draft is some((_, item)) { some(item) } else { editor.selected }

pub fn show_all() { @chosen_view = none }

fn zoom(by: F64) {
  if by == 0.0 { show_all() } else { @chosen_view = @viewport.zoomed(by.sqrt()) }
}

fn follow(motion: Motion, event: PointerEvent) {
  @chosen_view = @viewport.following(motion, (event.width, event.height))
}

fn press(event: PointerEvent) {
  if event.button != 0 { return }
  @pointers.press(event)

  // A second finger turns whatever the first was doing into a pinch.
  if @pointers.count() > 1 { return let_go() }
  if @is_editing { editor.grab(@viewport.spot(event), @viewport.slack(event)) }
  if stage.section == :by_hand { hands.grab(@viewport.spot(event)) }
}

fn move(event: PointerEvent) {
  motion = @pointers.move(event) else return
  if editor.is_dragging { return editor.drag_to(@viewport.spot(event)) }
  if hands.is_dragging { return hands.drag_to(@viewport.spot(event)) }
  follow(motion, event)
}

fn lift(event: PointerEvent) {
  is_tap = @pointers.lift(event)
  if editor.is_dragging { editor.drop() } else if is_tap and @is_editing { editor.select(none) }
  let_go()
}

fn let_go() {
  editor.let_go()
  hands.let_go()
}

pub view Plan() {
  hint = match stage.section {
    :home => editor.tool.hint
    :by_hand if not hands.is_held_back => "Drag the sofa, or use the keys"
    :by_hand | :sofa | :search => "Each square is 50 cm"
  }

  <Picture title="Plan" hint={hint} is_large={stage.is_plan_large}>
    <svg
      id="plan"
      class.drawing={@is_editing and editor.tool != :select}
      viewBox={@viewport.view_box()}
      role="img"
      aria-label="Floor plan"
      on.pointerdown={press(event)}
      on.pointermove={move(event)}
      on.pointerup={lift(event)}
      on.pointercancel={
        @pointers.cancel(event)
        let_go()
      }
      on.wheel.prevent={follow(gestures.wheel(event, always_zooms: true), event)}
    >
      <pattern id="grid" width="50" height="50" patternUnits="userSpaceOnUse">
        <path class="grid" d="M50 0H0V50"/>
      </pattern>
      <rect x="-9000" y="-9000" width="18000" height="18000" fill="url(#grid)"/>
      <FloorPlan
        home={@shown_home}
        doors_off={stage.overlay.doors_off}
        labels={@labels}
        em={@lettering}
      />

      // A route is never drawn over walls that it wasn't checked against.
      if @shown_home == project.home {
        <Trail camera={from_above} em={@viewport.em()}/>
        <g class="sofa" class.faint={@is_editing}>
          <Faces faces={faces_of(stage.sofa, from_above)}/>
        </g>
        <Marker
          camera={from_above}
          em={@viewport.em()}
          avoiding={@labels.flat_map(it => it.bounds())}
        />
      }
      if @is_editing and @highlighted is some(item) {
        <Selection home={@shown_home} item={item} em={@viewport.em()}/>
      }
    </svg>
    if stage.is_plan_large and @is_editing { <Tools/> }
    if stage.is_plan_large {
      <buttons.Buttons
        can_zoom_in={@viewport.can_zoom_in()}
        can_zoom_out={true}
        on.zoom={zoom(value)}
      />
    }
  </Picture>
}
