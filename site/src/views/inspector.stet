// The fields of the room, doorway or obstacle that's selected.
import ../editing/doorways { with_doorway_at, with_room_beside }
import ../editing/flights { mismatches_at_top, with_stairs }
import ../editing/items { Item }
import ../editing/measurements { AreaPart, StairsPart }
import ../editing/removing { can_remove }
import ../rules/home { Door, Hinge, Home, leaf_thickness }
import ../rules/levels { top_level }
import ../rules/rect { Side }
import ../rules/swing { in_way_of_door }
import ../state/editor
import ../state/entries
import ../state/project
import ./field { Field }

fn set_door(index: Size, door: Door) {
  var home = copy project.home
  home.doors[index] = door
  project.set_home(home)
}

pub view Inspector(item: Item, home: Home) {
  <div id="inspector" class="fields">
    match item {
      :room(index) => {
        <NameField item={item} name={home.rooms[index].name}/>
        for part in AreaPart.all { <Field of={:room(index, part)}/> }
        <Field of={:level(index)}/>
        <StairsFields room={index} home={home}/>
        <Extensions room={index} home={home}/>
      }
      :obstacle(index) => {
        <NameField item={item} name={home.obstacles[index].name}/>
        for part in AreaPart.all { <Field of={:obstacle(index, part)}/> }
      }
      :door(index) => {
        <DoorFields index={index} home={home} on.enter={set_door(index, value)}/>
        <Field of={:door(index, :wall)}/>
        if home.opening(index) is none { <BlindDoorway index={index} home={home}/> }
      }
    }
    <button
      class="whole ghost small"
      disabled={not can_remove(home, item)}
      on.click={editor.remove_selected()}
    >
      "Remove from the plan"
    </button>
  </div>
}

// A name is saved as it's typed, since a field that's removed while it has the focus gets no change
// event.
view NameField(item: Item, name: Text) {
  <label class.whole={item is :door(_)}>
    "Name" <input maxlength="40" value={name} on.input={project.rename(item, value)}/>
  </label>
}

fn set_stairs(room: Size, up: Side?) {
  if up is none {
    for part in StairsPart.all { entries.drop(:stairs(room, part)) }
  }

  project.set_home(with_stairs(project.home, room, up))
}

view StairsFields(room: Size, home: Home) {
  area = home.rooms[room]

  <label>
    "Stairs go up to"
    <select
      aria-label="Stairs go up to"
      value={area.stairs?.up}
      on.change={set_stairs(room, value)}
    >
      <option value="">"Not stairs"</option>
      for side in Side.all { <option value={side.name}>"The {side.word()}"</option> }
    </select>
  </label>
  for part in StairsPart.all { <Field of={:stairs(room, part)}/> }
  if area.stairs is not none {
    <small id="reach" class="whole" role="status">
      "They reach level {top_level(area)}."
      for (other, level) in mismatches_at_top(home, room) key other {
        " "
        <strong class="danger">
          "{home.room_name(other)}, at their top, is at level {level}."
        </strong>
      }
    </small>
    <small class="whole">"The ceiling height is the headroom above each tread."</small>
  }
}

table direction(side: Side) -> Str {
  :north => "Above"
  :east  => "Right"
  :south => "Below"
  :west  => "Left"
}

view Extensions(room: Size, home: Home) {
  <div class="whole extensions" role="group" aria-label="Add a room next door">
    <span>"Add a room next door"</span>
    for side in Side.all {
      extended = with_room_beside(home, room, side)
      <button
        class="small"
        disabled={extended is none}
        on.click={if extended is some(change) { editor.apply(change) }}
      >
        {direction(side)}
      </button>
    }
  </div>
}

view DoorFields(index: Size, home: Home, on.enter: Door) {
  door = home.doors[index]
  (near, far) = if door.side.is_horizontal() { ("left", "right") } else { ("top", "bottom") }

  <NameField item={:door(index)} name={door.name}/>
  <Field of={:door(index, :width)}/>
  <Field of={:door(index, :height)}/>
  <Field of={:door(index, :offset)}/>
  <label>
    "Hinges"
    <select
      aria-label="Hinges"
      value={door.hinge}
      on.change={on.enter(Door { ..door, hinge: value })}
    >
      <option value="">"No door"</option>
      <option value={Hinge.near.name}>"At the {near}"</option>
      <option value={Hinge.far.name}>"At the {far}"</option>
    </select>
  </label>
  if door.hinge is not none {
    <label class="whole">
      <input
        type="checkbox"
        checked={door.opens_inward}
        on.change={on.enter(Door { ..door, opens_inward: checked })}
      />
      "Opens into {home.room_name(door.room)}"
    </label>
    <small id="opening" class="whole" role="status">
      if in_way_of_door(home, index) is some(cause) {
        "It can't open all the way, because of {cause.describe(home)}, so it counts as shut."
      } else {
        "While it’s on, the open door takes up {leaf_thickness} cm of the width."
      }
    </small>
  }
}

view BlindDoorway(index: Size, home: Home) {
  <p class="whole danger" role="alert">
    "A doorway needs a room on both sides, for its whole width."
  </p>
  if with_doorway_at(home, index, home.doors[index].offset) is some(mended) {
    <button class="whole" on.click={project.set_home(mended)}>"Slide it to where it fits"</button>
  }
}
