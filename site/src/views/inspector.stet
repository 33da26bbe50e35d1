// The fields of the room, doorway or obstacle that's selected.
import widgets/toasts
import ../editing/doorways { with_doorway_at, with_room_beside }
import ../editing/items { Item }
import ../editing/remeasure { Thickness, remeasured, wall_thickness, with_wall_thickness }
import ../rules/home { Area, Door, Hinge, Home, Length, leaf_thickness }
import ../rules/rect { Side }
import ../state/editor
import ../state/project
import ./field { Field }

fn set_room(index: Size, room: Area) {
  var home = remeasured(project.home, index, room.width, room.depth)
  home.rooms[index] = room
  project.set_home(home)
}

fn set_obstacle(index: Size, obstacle: Area) {
  var home = copy project.home
  home.obstacles[index] = obstacle
  project.set_home(home)
}

fn set_door(index: Size, door: Door) {
  var home = copy project.home
  home.doors[index] = door
  project.set_home(home)
}

fn set_wall_thickness(door: Size, thickness: Thickness) {
  if with_wall_thickness(project.home, door, thickness) is some(home) {
    project.set_home(home)
  } else {
    toasts.show("That would join or part other rooms. Move those first.")
  }
}

pub view Inspector(item: Item, home: Home) {
  <div id="inspector" class="fields">
    match item {
      :room(index) => {
        <AreaFields
          area={home.rooms[index]}
          height_label="Ceiling height"
          on.enter={set_room(index, value)}
        />
        <Extensions room={index} home={home}/>
      }
      :obstacle(index) => <AreaFields
        area={home.obstacles[index]}
        height_label="Height"
        on.enter={set_obstacle(index, value)}
      />
      :door(index) => {
        <DoorFields
          door={home.doors[index]}
          room={home.room_name(home.doors[index].room)}
          on.enter={set_door(index, value)}
        />
        if wall_thickness(home, index) is some(thickness) {
          <Field label="Wall thickness">
            <input
              inputmode="numeric"
              aria-label="Wall thickness"
              value={thickness}
              on.change={set_wall_thickness(index, value)}
            />
          </Field>
        } else {
          <BlindDoorway index={index} home={home}/>
        }
      }
    }
    <button
      class="whole ghost small"
      disabled={not item.can_remove(home)}
      on.click={editor.remove_selected()}
    >
      "Remove from the plan"
    </button>
  </div>
}

view LengthField(label: Str, length: Length, on.enter: Length) {
  <Field label={label}>
    <input inputmode="numeric" aria-label={label} value={length} on.change={on.enter(value)}/>
  </Field>
}

view AreaFields(area: Area, height_label: Str, on.enter: Area) {
  <label>
    "Name"
    <input maxlength="40" value={area.name} on.change={on.enter(Area { ..area, name: value })}/>
  </label>
  <LengthField
    label={height_label}
    length={area.height}
    on.enter={on.enter(Area { ..area, height: value })}
  />
  <LengthField
    label="Left to right"
    length={area.width}
    on.enter={on.enter(Area { ..area, width: value })}
  />
  <LengthField
    label="Top to bottom"
    length={area.depth}
    on.enter={on.enter(Area { ..area, depth: value })}
  />
}

table direction(side: Side) -> Str {
  :north => "Above"
  :east  => "Right"
  :south => "Below"
  :west  => "Left"
}

view Extensions(room: Size, home: Home) {
  <div class="whole extensions" role="group" aria-label="Add a room next door">
    <span>"Add a room next door"</span>
    for side in Side.all {
      extended = with_room_beside(home, room, side)
      <button
        class="small"
        disabled={extended is none}
        on.click={if extended is some(change) { editor.apply(change) }}
      >
        {direction(side)}
      </button>
    }
  </div>
}

view DoorFields(door: Door, room: Str, on.enter: Door) {
  (near, far) = if door.side.is_horizontal() { ("left", "right") } else { ("top", "bottom") }

  <label class="whole">
    "Name"
    <input maxlength="40" value={door.name} on.change={on.enter(Door { ..door, name: value })}/>
  </label>
  <LengthField
    label="Width in the frame"
    length={door.width}
    on.enter={on.enter(Door { ..door, width: value })}
  />
  <LengthField
    label="Height in the frame"
    length={door.height}
    on.enter={on.enter(Door { ..door, height: value })}
  />
  <Field label="From {near} of {room}">
    <input
      inputmode="numeric"
      aria-label="From {near} of {room}"
      value={door.offset}
      on.change={on.enter(Door { ..door, offset: value })}
    />
  </Field>
  <label>
    "Hinges"
    <select
      aria-label="Hinges"
      value={door.hinge}
      on.change={on.enter(Door { ..door, hinge: value })}
    >
      <option value="">"No door"</option>
      <option value={Hinge.near.name}>"At the {near}"</option>
      <option value={Hinge.far.name}>"At the {far}"</option>
    </select>
  </label>
  if door.hinge is not none {
    <label class="whole">
      <input
        type="checkbox"
        checked={door.opens_inward}
        on.change={on.enter(Door { ..door, opens_inward: checked })}
      />
      "Opens into {room}"
    </label>
    <small class="whole">
      "While it’s on, the open door takes up {leaf_thickness} cm of the width."
    </small>
  }
}

view BlindDoorway(index: Size, home: Home) {
  <p class="whole danger" role="alert">
    "A doorway needs a room on both sides, for its whole width."
  </p>
  if with_doorway_at(home, index, home.doors[index].offset) is some(mended) {
    <button class="whole" on.click={project.set_home(mended)}>"Slide it to where it fits"</button>
  }
}
