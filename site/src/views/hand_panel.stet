import widgets/shortcuts
import ../rules/pose { Stance, degrees_per_notch }
import ../rules/route { Route }
import ../rules/steering { Stride }
import ../state/hands
import ../state/keys { Control }
import ./shut_note { ShutNote }

const long_stride = Stride { centimeters: 12, notches: 5 }
const short_stride = Stride { centimeters: 1, notches: 1 }

var is_careful = false

pub view HandPanel() {
  <section>
    <h3>"Carry it"</h3>
    <div class="segmented" role="group" aria-label="Stance">
      for stance in Stance.all {
        <button
          aria-pressed={hands.attempt?.last().attitude.stance() == stance}
          disabled={hands.is_held_back}
          on.click={hands.carry(stance)}
        >
          {stance.label}
        </button>
      }
    </div>
  </section>
  <section>
    <h3>"Steer it"</h3>
    <div class="pad">
      for control in Control.all { <ControlButton control={control}/> }
    </div>
    <label>
      <input type="checkbox" checked={edit @is_careful}/>
      "Small moves, of 1 cm or {degrees_per_notch}°"
    </label>
  </section>
  <section>
    <h3>"Try again"</h3>
    <div class="row">
      <button disabled={hands.is_held_back} on.click={hands.start_over()}>"Start over"</button>
      <button disabled={hands.is_held_back} on.click={hands.face_another_way()}>
        "Start facing another way"
      </button>
    </div>
    <label>
      <input
        type="checkbox"
        checked={hands.legs == :off}
        on.change={hands.set_legs(if checked { :off } else { :on })}
      />
      "Start with the legs off"
    </label>
  </section>
  if hands.attempt is some(route) and not route.doors_off.is_empty() { <DoorsOff route={route}/> }
}

view ControlButton(control: Control) {
  <button
    aria-label={control.label}
    disabled={hands.is_held_back}
    on.click={hands.steer(control.move, if @is_careful { short_stride } else { long_stride })}
  >
    {control.label} <shortcuts.KeyCaps keys={control.key}/>
  </button>
}

view DoorsOff(route: Route) {
  <section>
    <h3>"Doors off so far"</h3>
    <ul id="doors-off">
      for door in route.doors_off {
        <li><span>{route.home.door_name(door)}</span><ShutNote home={route.home} door={door}/></li>
      }
    </ul>
  </section>
}
