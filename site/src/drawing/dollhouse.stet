// Builds a home from bricks, with the walls that would block the view cut down.
import ../rules/blocks { column }
import ../rules/home { Home, Opening }
import ../rules/levels { Tile, doorway_level, footing, top_level, treads, whole_surface }
import ../rules/rect { Rect }
import ../rules/vector { Frame, corners_of, whole }
import ./bricks { Brick, Material, outline }
import ./walls { Wall, walls_of }

// These are in centimeters.
const cut_height = 22
const tallest_wall = 270
const trim_width = 5
const slab = 6

pub fn home_bricks(home: Home, doors_off: [Size], camera: Frame) -> List<Brick> {
  (floor, ground) = (whole_surface(home), ground_level(home))
  var rooms = Map<Int, List<Rect>>()
  for tread in home.rooms.flat_map(treads) { rooms.get_or_insert(tread.level, []).push(tread.rect) }
  walls = walls_of(home)
  var bricks = walls.map(wall => {
    foot = foot_of(Tile { rect: wall.rect, level: wall.level }, floor, ground)
    if blocks_the_view(rooms, wall, camera) {
      Brick(:cutaway, column(wall.rect, foot, wall.level + cut_height))
    } else {
      Brick(:plaster, column(wall.rect, foot, wall.level + min(wall.height, tallest_wall)))
    }
  })

  bricks.append(raised_floors(home, floor, ground))
  for obstacle in home.obstacles {
    for Tile { rect, level } in footing(home, obstacle) {
      bricks.push(Brick(:obstacle, column(rect, level, level + obstacle.height)))
    }
  }

  for opening in home.openings() {
    level = doorway_level(home, opening)

    // A frame stands on the stump of its wall, which may have been put up for the lower room.
    stump = if level == ground {
      level
    } else {
      walls.first_where(it => it.rect.adjoins(opening.rect))?.level else level
    }

    bricks.append(door_frame(home, opening, level, stump + cut_height))
    if home.leaf(opening.door) is some(leaf) and not doors_off.has(opening.door) {
      bricks.push(Brick(:door, column(leaf, level, level + home.doors[opening.door].height)))
    }
  }

  bricks
}

// Floors at this level can't hide anything, so they're painted flat, before any brick.
pub fn ground_level(home: Home) -> Int {
  home.rooms.map(room => room.level).min() else panic("a home has a room")
}

// A floor or a wall reaches down past the lowest floor that it touches, and no further. So a step
// has a riser, and an upper storey doesn't hide all that's behind it.
fn foot_of(tile: Tile, floor: [Tile], ground: Int) -> Int {
  if tile.level == ground { return ground }
  var lowest = tile.level
  for other in floor {
    if other.level < lowest and other.rect.adjoins(tile.rect) { lowest = other.level }
  }

  max(ground, lowest - slab)
}

fn raised_floors(home: Home, floor: [Tile], ground: Int) -> List<Brick> {
  var bricks = List<Brick>(), taken = List<Rect>()
  for tile in floor.filter(it => it.level > ground).reversed() {
    for rect in tile.rect.without(taken) {
      room = home.room_at(rect.left, rect.top)
      material: Material = if room == home.start {
        :start
      } else if room == home.goal {
        :goal
      } else {
        :floor
      }

      bricks.push(Brick(material, column(rect, foot_of(tile, floor, ground), tile.level)))
    }

    taken.push(tile.rect)
  }

  bricks
}

// `rooms` has the rooms' floors at each level.
fn blocks_the_view(rooms: Map<Int, List<Rect>>, wall: Wall, camera: Frame) -> Bool {
  for level, rects in rooms {
    for height in 10..=tallest_wall by 20 {
      if wall.level + height <= level { continue }
      reach = -F64(wall.level + height - level) / camera.z.z
      hidden = wall.rect.moved(whole(camera.z.x * reach), whole(camera.z.y * reach))
      if rects.any(rect => rect.overlaps(hidden)) { return true }
    }
  }

  false
}

fn door_frame(home: Home, opening: Opening, level: Int, stump_top: Int) -> List<Brick> {
  (side, height) = (home.doors[opening.door].side, level + home.doors[opening.door].height)
  (from, to) = opening.rect.span(side)
  through = (opening.rect.edge(side), opening.rect.edge(side.opposite()))
  foot = min(stump_top, height)
  parts = [
    column(Rect.on_wall(side, (from - trim_width, from), through), foot, height),
    column(Rect.on_wall(side, (to, to + trim_width), through), foot, height),
    column(
      Rect.on_wall(side, (from - trim_width, to + trim_width), through),
      height,
      height + trim_width,
    ),
  ]

  parts.map(part => Brick(:trim, part))
}

// The rooms and doorways that are at ground level. A room comes with its position in the list.
pub fn ground_floors(home: Home) -> List<(Size?, Rect)> {
  ground = ground_level(home)
  var found = List<(Size?, Rect)>()
  for index, room in home.rooms {
    if top_level(room) == ground { found.push((index, room.rect())) }
  }

  for opening in home.openings() {
    if doorway_level(home, opening) == ground { found.push((none, opening.rect)) }
  }

  found
}

pub fn floor_outline(rect: Rect, level: Int, camera: Frame) -> Text {
  corners = corners_of(column(rect, level, level))
  outline(camera, [corners[0], corners[1], corners[3], corners[2]])
}

// The part of the camera's picture that the home takes up.
pub fn picture_bounds(home: Home, camera: Frame) -> Rect {
  points = home.rooms
    .flat_map(
      room => corners_of(
        column(room.rect(), room.level, top_level(room) + min(room.height, tallest_wall))
      )
    )
    .map(corner => camera.local(corner).times(0.1).rounded())
    .map(point => Rect.between((point.x, point.y), (point.x, point.y)))
  var bounds = points[0]
  for point in points { bounds = bounds.joined(point) }
  bounds
}
