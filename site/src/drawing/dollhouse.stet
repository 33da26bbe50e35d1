// Builds a home from bricks, with the walls that would block the view cut down.
import ../rules/blocks { column }
import ../rules/home { Home, Opening }
import ../rules/rect { Rect }
import ../rules/vector { Frame, corners_of, whole }
import ./bricks { Brick, outline }
import ./walls { Wall, walls_of }

// These are in centimeters.
const cut_height = 22
const tallest_wall = 270
const trim_width = 5

pub fn home_bricks(home: Home, doors_off: [Size], camera: Frame) -> List<Brick> {
  var bricks = walls_of(home).map(wall => {
    if blocks_the_view(home, wall, camera) {
      Brick(:cutaway, column(wall.rect, 0, cut_height))
    } else {
      Brick(:plaster, column(wall.rect, 0, min(wall.height, tallest_wall)))
    }
  })

  for obstacle in home.obstacles {
    bricks.push(Brick(:obstacle, column(obstacle.rect(), 0, obstacle.height)))
  }

  for opening in home.openings() {
    bricks.append(door_frame(home, opening))
    if home.leaf(opening.door) is some(leaf) and not doors_off.has(opening.door) {
      bricks.push(Brick(:door, column(leaf, 0, home.doors[opening.door].height)))
    }
  }

  bricks
}

fn blocks_the_view(home: Home, wall: Wall, camera: Frame) -> Bool {
  for height in 10..=tallest_wall by 20 {
    reach = -F64(height) / camera.z.z
    hidden = wall.rect.moved(whole(camera.z.x * reach), whole(camera.z.y * reach))
    if home.rooms.any(room => room.rect().overlaps(hidden)) { return true }
  }

  false
}

fn door_frame(home: Home, opening: Opening) -> List<Brick> {
  (side, height) = (home.doors[opening.door].side, home.doors[opening.door].height)
  (from, to) = opening.rect.span(side)
  through = (opening.rect.edge(side), opening.rect.edge(side.opposite()))
  foot = min(cut_height, height)
  parts = [
    column(Rect.on_wall(side, (from - trim_width, from), through), foot, height),
    column(Rect.on_wall(side, (to, to + trim_width), through), foot, height),
    column(
      Rect.on_wall(side, (from - trim_width, to + trim_width), through),
      height,
      height + trim_width,
    ),
  ]

  parts.map(part => Brick(:trim, part))
}

pub fn floor_outline(rect: Rect, camera: Frame) -> Text {
  corners = corners_of(column(rect, 0, 0))
  outline(camera, [corners[0], corners[1], corners[3], corners[2]])
}

// The part of the camera's picture that the home takes up.
pub fn picture_bounds(home: Home, camera: Frame) -> Rect {
  points = home.rooms
    .flat_map(room => corners_of(column(room.rect(), 0, min(room.height, tallest_wall))))
    .map(corner => camera.local(corner).times(0.1).rounded())
    .map(point => Rect.between((point.x, point.y), (point.x, point.y)))
  var bounds = points[0]
  for point in points { bounds = bounds.joined(point) }
  bounds
}
