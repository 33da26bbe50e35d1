// The home as it's drawn on the plan.
import ../drawing/lettering { Line, RoomLabel }
import ../drawing/walls { walls_of }
import ../editing/items { Item }
import ../rules/home { Area, Home, Opening }
import ../rules/levels { treads }
import ../rules/rect { Rect, Side }
import ../rules/swing { is_shut }

pub view Patch(area: Rect, ...rect) {
  <rect x={area.left} y={area.top} width={area.width()} height={area.depth()} .../>
}

pub view FloorPlan(home: Home, doors_off: List<Size>, labels: List<RoomLabel>, em: F64) {
  <g font-size={em}>
    for index, room in home.rooms key index {
      <Patch
        area={room.rect()}
        class="floor"
        class.start={index == home.start}
        class.goal={index == home.goal}
      />
    }
    for index, room in home.rooms key index { <Flight room={room}/> }
    for index, wall in walls_of(home) key index { <Patch area={wall.rect} class="wall"/> }
    for index, obstacle in home.obstacles key index {
      <Patch area={obstacle.rect()} class="obstacle" rx="2"/>
    }
    for index, _ in home.doors key index {
      if home.opening(index) is none { <Patch area={Item.door(index).rect(home)} class="blind"/> }
    }
    for opening in home.openings() key opening.door {
      <Doorway home={home} opening={opening} is_off={doors_off.has(opening.door)}/>
    }
    for index, label in labels key index {
      <Words class="room-name" line={label.name}/>
      <Words class="room-size" line={label.size}/>
      if label.level is some(level) { <Words class="room-level" line={level}/> }
    }
  </g>
}

view Words(line: Line, ...text) {
  <text x={line.x} y={line.y} font-size={line.size} ...>{line.text}</text>
}

view Flight(room: Area) {
  up = room.stairs?.up else return

  <g class="flight">
    for step, tread in treads(room) key step { <Patch area={tread.rect} class="tread"/> }
    <path class="arrow" d={arrow_path(room.rect(), up)}/>
  </g>
}

// An arrow from the foot of a flight to its top. It's off to one side, to leave room for the name.
fn arrow_path(flight: Rect, up: Side) -> Text {
  (from, to) = flight.span(up)
  (foot, top, middle) = (flight.edge(up.opposite()), flight.edge(up), to - (to - from) / 6)
  barb = min((to - from) / 10, (top - foot).abs() / 4)
  (tail, tip) = (foot + barb * up.outward(), top - barb / 2 * up.outward())
  neck = tip - barb * up.outward()
  points = [(middle, tail), (middle, tip), (middle - barb, neck), (middle + barb, neck)].map(
    ((along, through)) => if up.is_horizontal() { "{along} {through}" } else { "{through} {along}" }
  )
  "M{points[0]}L{points[1]}M{points[2]}L{points[1]}L{points[3]}"
}

view Doorway(home: Home, opening: Opening, is_off: Bool) {
  door = home.doors.get(opening.door) else return

  // The width is written on the side that the door doesn't swing to.
  behind = door.swing().opposite()
  (x, y) = label_spot(opening.rect, behind)

  <Patch area={opening.rect} class="threshold"/>
  if home.leaf(opening.door) is some(leaf) {
    <g class="door" class.off={is_off}>
      if not is_shut(home, opening.door) { <path d={swing_path(home, opening)}/> }
      <Patch area={leaf} class="leaf"/>
    </g>
  }
  <text
    class="door-width"
    transform="translate({x} {y}) rotate({if door.side.is_horizontal() { 0 } else { -90 }})"
  >
    "{door.width}"
  </text>
}

fn label_spot(doorway: Rect, side: Side) -> (Int, Int) {
  line = doorway.edge(side) + 6 * side.outward()
  Rect.on_wall(side, doorway.span(side), (line, line)).middle()
}

// The quarter circle that a door sweeps as it opens.
fn swing_path(home: Home, opening: Opening) -> Text {
  door = home.doors[opening.door]
  (near, far) = opening.rect.span(door.side)
  (hinge, latch) = if door.hinge == :near { (near, far) } else { (far, near) }
  face = opening.rect.edge(door.swing())
  tip = face + door.width * door.swing().outward()
  is_horizontal = door.side.is_horizontal()
  points = [(hinge, face), (latch, face), (hinge, tip)].map(((along, through)) => {
    if is_horizontal { "{along} {through}" } else { "{through} {along}" }
  })

  is_clockwise = ((latch > hinge) == (tip > face)) == is_horizontal
  "M{points[0]}L{points[1]}A{door.width} {door.width} 0 0 {if is_clockwise { 1 } else { 0 }} {points[2]}"
}
