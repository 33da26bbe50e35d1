// Plays the route that was found.
import ./finder

const steps_per_second = 26.0

// A long route, such as one that wandered under someone's hand, is played faster.
const most_seconds = 25.0

var steps_done = 0.0
var wants_to_play = false

live last_step = F64(finder.found?.last_step() else 0)
pub live position = min(@steps_done, @last_step)
pub live step = @position.round().to_int_clamped()
pub live is_playing = @wants_to_play and @position < @last_step

// Someone who has asked for less motion is shown the tightest moment instead.
pub fn begin() {
  seek(0)
  if Window.matches_media("(prefers-reduced-motion: reduce)") { show_tightest() } else { toggle() }
}

fn pause_at(steps: F64) {
  @steps_done = steps
  @wants_to_play = false
}

pub fn seek(to: Int) { pause_at(F64(to)) }
pub fn show_tightest() { pause_at(finder.found?.tightest.steps_done() else 0.0) }

pub fn toggle() {
  if @is_playing { return seek(@step) }
  if @position >= @last_step { seek(0) }
  @wants_to_play = true
}

task play {
  run while @is_playing

  var last_frame = await Window.next_frame()
  loop {
    now = await Window.next_frame()
    @steps_done += min(now - last_frame, 250.0) / 1000.0
      * max(steps_per_second, @last_step / most_seconds)
    last_frame = now
  }
}
