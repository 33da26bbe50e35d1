import icons { Icon }
import ../editing/items { Item, all_items }
import ../rules/home { Home }
import ../state/editor
import ../state/project
import ./field { UnitsHint }
import ./inspector { Inspector }

pub view HomePanel() {
  <div class="fields">
    <RoomChoice
      label="Carry it from"
      room={project.home.start}
      on.choose={project.set_home(Home { ..project.home, start: value })}
    />
    <RoomChoice
      label="Carry it to"
      room={project.home.goal}
      on.choose={project.set_home(Home { ..project.home, goal: value })}
    />
    <small class="whole">
      "The sofa starts flat, so the first room has to hold it. Draw a large one for outdoors."
    </small>
    <UnitsHint/>
  </div>
  <ul id="items" tabindex="-1">
    for item in all_items(project.home) key item.id() { <Row item={item} home={project.home}/> }
  </ul>
}

view RoomChoice(label: Str, room: Size, on.choose: Size) {
  <label>
    {label}
    <select aria-label={label} value={room} on.change={on.choose(value)}>
      for index, _ in project.home.rooms key index {
        <option value="{index}">{project.home.room_name(index)}</option>
      }
    </select>
  </label>
}

view Row(item: Item, home: Home) {
  live is_open = editor.selected == item

  task come_into_view {
    run while @is_open

    await next_draw()
    if Window.matches_media("(min-width: 60rem)") { Window.scroll_into_view("inspector") }
  }

  <li class.open={@is_open}>
    <button
      class="plain"
      aria-label={item.name(home)}
      aria-expanded={@is_open}
      on.click={editor.select(if @is_open { none } else { item })}
    >
      match item {
        :room(_) => <Icon name={icons.square}/>
        :door(_) => <Icon name={icons.door_open}/>
        :obstacle(_) => <Icon name={icons.heater}/>
      }
      <span>{item.name(home)}</span>
      <small>{summary(item, home)}</small>
    </button>
    if @is_open { <Inspector item={item} home={home}/> }
  </li>
}

fn summary(item: Item, home: Home) -> Text {
  area = match item {
    :door(index) => return "{home.doors[index].width} wide, {home.doors[index].height} high"
    :room(index) => home.rooms[index]
    :obstacle(index) => home.obstacles[index]
  }

  "{area.width} × {area.depth}, {area.height} high"
}
