// How steering by hand is going.
import ../rules/directions { place_of }
import ../rules/levels { level_at }
import ../rules/reach { arms_reach }
import ../rules/route { Route }
import ../state/hands
import ../state/project
import ../state/stage

pub view Progress() {
  if hands.attempt is some(route) {
    <Report route={route}/>
  } else {
    <p class="question">
      "No place was found to set the sofa down in {project.home.room_name(project.home.start)}."
    </p>
  }
}

fn lifted(route: Route) -> Text {
  pose = route.last()
  floor = level_at(route.floor, pose.x, pose.y) else return ""
  if pose.z > floor { ", {pose.z - floor} cm above the floor" } else { "" }
}

view Report(route: Route) {
  (home, pose) = (route.home, route.last())

  <p id="progress" class="question" role="status">
    if hands.obstruction is some(:blocked(cause)) {
      <span class="danger">"Stopped by {cause.describe(home)}."</span>
    } else if hands.obstruction == :out_of_reach {
      <span class="danger">
        "Stopped, or it would be out of reach: over {arms_reach} cm above the floor."
      </span>
    } else if route.has_arrived() {
      "You got it into {home.room_name(home.goal)}!"
    } else if hands.obstruction == :on_the_floor {
      "It’s on the floor."
    } else {
      "It’s {pose.attitude.stance()?.phrase else "tilted"} in {place_of(home, pose)}{lifted(route)}."
    }
  </p>
  <div class="row">
    if route.has_arrived() {
      <button
        class="primary find"
        on.click={
          hands.finish()
          stage.open(:search)
        }
      >
        "Replay my route"
      </button>
    } else if hands.obstruction is some(:blocked(:leaf(door))) {
      <button class="primary find" on.click={hands.take_off(door)}>
        "Take off {home.door_name(door)}"
      </button>
    } else {
      <span class="muted">"Set it down flat, all the way inside {home.room_name(home.goal)}."</span>
    }
  </div>
}
