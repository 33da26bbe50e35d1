// The part of the plan that's in view. It's drawn whole, in the middle of a frame of any shape.
import extra/gestures { Motion }
import ../rules/rect { Rect }
import ../rules/vector { whole }

const narrowest = 150.0
const widest = 9000.0

// (x, y) is its middle. These are in centimeters.
pub data Viewport { x: F64, y: F64, width: F64, height: F64 }

pub fn Viewport.around(rect: Rect) -> Viewport {
  (x, y) = rect.middle()
  Viewport { x: F64(x), y: F64(y), width: F64(rect.width()), height: F64(rect.depth()) }
}

pub fn Viewport.view_box(self) -> Text {
  "{@x - @width / 2.0} {@y - @height / 2.0} {@width} {@height}"
}

fn Viewport.span(self) -> F64 { max(@width, @height) }

// A size for lettering and handles that looks about the same at any zoom.
pub fn Viewport.em(self) -> F64 { @span() / 40.0 }

pub fn Viewport.can_zoom_in(self) -> Bool { @span() > narrowest + 1.0 }

pub fn Viewport.zoomed(self, by: F64) -> Viewport {
  factor = (@span() / by).clamp(narrowest, widest) / @span()
  Viewport { ..self, width: @width * factor, height: @height * factor }
}

// `frame` is the frame's width and height in pixels.
fn Viewport.under(self, x: F64, y: F64, frame: (F64, F64)) -> (F64, F64) {
  cm_per_pixel = max(@width / max(frame.0, 1.0), @height / max(frame.1, 1.0))
  (@x + (x - frame.0 / 2.0) * cm_per_pixel, @y + (y - frame.1 / 2.0) * cm_per_pixel)
}

pub fn Viewport.spot(self, event: PointerEvent) -> (Int, Int) {
  (x, y) = @under(event.x, event.y, (event.width, event.height))
  (whole(x), whole(y))
}

// How many centimeters a pointer may miss by. A finger is less exact than a mouse.
pub fn Viewport.slack(self, event: PointerEvent) -> Int {
  beside = PointerEvent { ..event, x: event.x + if event.touch { 14.0 } else { 9.0 } }
  @spot(beside).0 - @spot(event).0
}

// Pans and zooms so that what was under the gesture stays under it.
pub fn Viewport.following(self, motion: Motion, frame: (F64, F64)) -> Viewport {
  held = @under(motion.x - motion.dx, motion.y - motion.dy, frame)
  zoomed = @zoomed(motion.scale)
  now = zoomed.under(motion.x, motion.y, frame)
  Viewport { ..zoomed, x: zoomed.x + held.0 - now.0, y: zoomed.y + held.1 - now.1 }
}

test "a pixel is found on the plan, in a frame that's wider than the view" {
  viewport = Viewport.around(Rect { left: 0, top: 0, right: 400, bottom: 400 })
  event = PointerEvent { x: 150.0, y: 50.0, width: 400.0, height: 200.0 }
  expect viewport.spot(event) == (100, 100)
  pinched = viewport.following(Motion { x: 170.0, y: 50.0, dx: 20.0, scale: 2.0 }, (400.0, 200.0))
  expect pinched.width == 200.0 and pinched.spot(PointerEvent { ..event, x: 170.0 }) == (100, 100)
}
