// The home as it's drawn on the plan.
import ../drawing/walls { walls_of }
import ../editing/items { Item }
import ../rules/home { Area, Home, Opening }
import ../rules/rect { Rect, Side }
import ../rules/swing { is_shut }
import ../rules/vector { whole }

pub view Patch(area: Rect, ...rect) {
  <rect x={area.left} y={area.top} width={area.width()} height={area.depth()} .../>
}

pub view FloorPlan(home: Home, doors_off: List<Size>, em: F64) {
  clutter = clutter_in(home)

  <g font-size={em}>
    for index, room in home.rooms key index {
      <Patch
        area={room.rect()}
        class="floor"
        class.start={index == home.start}
        class.goal={index == home.goal}
      />
    }
    for index, wall in walls_of(home) key index { <Patch area={wall.rect} class="wall"/> }
    for index, obstacle in home.obstacles key index {
      <Patch area={obstacle.rect()} class="obstacle" rx="2"/>
    }
    for index, _ in home.doors key index {
      if home.opening(index) is none { <Patch area={Item.door(index).rect(home)} class="blind"/> }
    }
    for opening in home.openings() key opening.door {
      <Doorway home={home} opening={opening} is_off={doors_off.has(opening.door)}/>
    }
    for index, room in home.rooms key index {
      <RoomLabel room={room} name={home.room_name(index)} em={em} clutter={clutter}/>
    }
  </g>
}

view RoomLabel(room: Area, name: Str, em: F64, clutter: List<Rect>) {
  // In a narrow room the lettering shrinks to fit.
  ems_wide = max(F64(name.char_count()) * 0.56, 4.0) + 1.0
  size = min(em, min(F64(room.width) / ems_wide, F64(room.depth) / 3.0))
  place = clearest_corner(room.rect(), whole(size * ems_wide), whole(size * 3.0), clutter)
  (x, y) = (F64(place.left) + size * 0.6, F64(place.top) + size * 1.3)

  <text class="room-name" x={x} y={y} font-size={size}>{name}</text>
  <text class="room-size" x={x} y={y + size * 1.1} font-size={size * 0.85}>
    "{room.width} × {room.depth}"
  </text>
}

fn clutter_in(home: Home) -> List<Rect> {
  home.obstacles.map(it => it.rect())
    + home.openings().filter_map(it => home.leaf(it.door)?.joined(it.rect))
}

fn clearest_corner(room: Rect, width: Int, depth: Int, clutter: [Rect]) -> Rect {
  var corners = List<Rect>()
  for top in [room.top, room.bottom - depth] {
    for left in [room.left, room.right - width] {
      corners.push(Rect { left, top, right: left + width, bottom: top + depth })
    }
  }

  corners.min_by(corner => clutter.count(it => it.overlaps(corner))) else room
}

view Doorway(home: Home, opening: Opening, is_off: Bool) {
  door = home.doors.get(opening.door) else return

  // The width is written on the side that the door doesn't swing to.
  behind = door.swing().opposite()
  (x, y) = label_spot(opening.rect, behind)

  <Patch area={opening.rect} class="threshold"/>
  if home.leaf(opening.door) is some(leaf) {
    <g class="door" class.off={is_off}>
      if not is_shut(home, opening.door) { <path d={swing_path(home, opening)}/> }
      <Patch area={leaf} class="leaf"/>
    </g>
  }
  <text
    class="door-width"
    transform="translate({x} {y}) rotate({if door.side.is_horizontal() { 0 } else { -90 }})"
  >
    "{door.width}"
  </text>
}

fn label_spot(doorway: Rect, side: Side) -> (Int, Int) {
  line = doorway.edge(side) + 6 * side.outward()
  Rect.on_wall(side, doorway.span(side), (line, line)).middle()
}

// The quarter circle that a door sweeps as it opens.
fn swing_path(home: Home, opening: Opening) -> Text {
  door = home.doors[opening.door]
  (near, far) = opening.rect.span(door.side)
  (hinge, latch) = if door.hinge == :near { (near, far) } else { (far, near) }
  face = opening.rect.edge(door.swing())
  tip = face + door.width * door.swing().outward()
  is_horizontal = door.side.is_horizontal()
  points = [(hinge, face), (latch, face), (hinge, tip)].map(((along, through)) => {
    if is_horizontal { "{along} {through}" } else { "{through} {along}" }
  })

  is_clockwise = ((latch > hinge) == (tip > face)) == is_horizontal
  "M{points[0]}L{points[1]}A{door.width} {door.width} 0 0 {if is_clockwise { 1 } else { 0 }} {points[2]}"
}
