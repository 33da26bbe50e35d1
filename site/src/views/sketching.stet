// What the plan shows only while the home is being edited.
import icons { Icon }
import ../editing/drag { Tool }
import ../editing/items { Item }
import ../rules/home { Home }
import ../state/editor
import ./floor_plan { Patch }

pub view Selection(home: Home, item: Item, em: F64) {
  rect = item.rect(home)

  <Patch area={rect} class="selection"/>
  if item is :door(_) { return }
  for x in [rect.left, rect.right] {
    for y in [rect.top, rect.bottom] { <circle class="handle" cx={x} cy={y} r={em / 3.5}/> }
  }
}

pub view Tools() {
  <div class="tools segmented" role="group" aria-label="Drawing tools">
    for tool in Tool.all {
      <button
        aria-label={tool.label}
        aria-pressed={editor.tool == tool}
        on.click={editor.use_tool(tool)}
      >
        match tool {
          :select => <Icon name={icons.mouse_pointer_2}/>
          :room => <Icon name={icons.square}/>
          :doorway => <Icon name={icons.door_open}/>
          :obstacle => <Icon name={icons.heater}/>
        }
        <span class="wide-only">{tool.label}</span>
      </button>
    }
  </div>
}
