// How steering by hand is going.
import ../rules/directions { place_of }
import ../rules/route { Route }
import ../state/hands
import ../state/project
import ../state/stage

pub view Progress() {
  if hands.attempt is some(route) {
    <Report route={route}/>
  } else {
    <p class="question">
      "No place was found to set the sofa down in {project.home.room_name(project.home.start)}."
    </p>
  }
}

view Report(route: Route) {
  (home, pose) = (route.home, route.last())

  <p id="progress" class="question" role="status">
    if hands.obstruction is some(cause) {
      <span class="danger">"Stopped by {cause.describe(home)}."</span>
    } else if route.has_arrived() {
      "You got it into {home.room_name(home.goal)}!"
    } else {
      "It’s {pose.attitude.stance()?.phrase else "tilted"} in {place_of(home, pose)}."
    }
  </p>
  <div class="row">
    if route.has_arrived() {
      <button
        class="primary find"
        on.click={
          hands.finish()
          stage.open(:search)
        }
      >
        "Replay my route"
      </button>
    } else if hands.obstruction is some(:leaf(door)) {
      <button class="primary find" on.click={hands.take_off(door)}>
        "Take off {home.door_name(door)}"
      </button>
    } else {
      <span class="muted">"Set it down flat, all the way inside {home.room_name(home.goal)}."</span>
    }
  </div>
}
