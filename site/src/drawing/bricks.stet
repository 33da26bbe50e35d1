// Everything in the 3D view is built from bricks, which are boxes that don't overlap.
import ../rules/solid { Cuboid }
import ../rules/vector { Frame, Vector }

pub type Material =
  | floor
  | start
  | goal
  | plaster
  | cutaway
  | trim
  | door
  | wood
  | obstacle
  | fabric
  | cushion

// `half` is half its size along each axis of its frame, in millimeters.
pub data Brick { frame: Frame, half: Vector, material: Material }

pub fn Brick.new(material: Material, cuboid: Cuboid, frame: Frame = Frame {}) -> Brick {
  (low, high) = (Vector.at(cuboid.low), Vector.at(cuboid.high))
  origin = frame.place(low.toward(high, 0.5))
  Brick { frame: Frame { ..frame, origin }, half: high.minus(low).times(0.5), material }
}

// A view without perspective. Its x points right, its y down, and its z at the viewer. With a
// bearing of 0 it looks north, and with an elevation of 90 it looks straight down.
pub fn camera_at(bearing: F64, elevation: F64) -> Frame {
  (b, e) = (bearing.to_radians(), elevation.to_radians())
  Frame {
    x: Vector(b.cos(), b.sin(), 0.0),
    y: Vector(-b.sin() * e.sin(), b.cos() * e.sin(), -e.cos()),
    z: Vector(-b.sin() * e.cos(), b.cos() * e.cos(), e.sin()),
  }
}

// The points of a polygon, in centimeters.
pub fn outline(camera: Frame, corners: [Vector]) -> Text {
  corners
    .map(corner => {
      point = camera.local(corner)
      "{point.x.round() / 10.0},{point.y.round() / 10.0}"
    })
    .join(" ")
}

// `shade` goes from 0 in full light to `darkest`.
pub data Face { points: Text, material: Material, shade: Int }

const darkest = 7
const toward_light = Vector(-0.25, 0.45, 0.857)

// The faces that can be seen, in the order to paint them.
pub fn faces_of(bricks: [Brick], camera: Frame) -> List<Face> {
  var is_painted = List.filled(bricks.size, false), faces = List<Face>()
  for index, _ in bricks { paint(bricks, camera, index, edit is_painted, edit faces) }
  faces
}

fn paint(
  bricks: [Brick],
  camera: Frame,
  index: Int,
  edit is_painted: List<Bool>,
  edit faces: List<Face>,
) {
  if is_painted[index] { return }
  is_painted[index] = true
  for other, brick in bricks {
    if not is_painted[other] and bricks[index].hides(brick, camera) {
      paint(bricks, camera, other, edit is_painted, edit faces)
    }
  }

  faces.append(bricks[index].faces(camera))
}

fn Brick.faces(self, camera: Frame) -> List<Face> {
  edges = [@frame.x.times(@half.x), @frame.y.times(@half.y), @frame.z.times(@half.z)]
  var faces = List<Face>()
  for i, axis in @frame.axes() {
    facing = axis.dot(camera.z)
    if facing.abs() < 0.001 { continue }
    middle = @frame.origin.plus(edges[i].times(facing.sign()))
    (u, v) = (edges[(i + 1) % 3], edges[(i + 2) % 3])
    corners = [
      middle.plus(u).plus(v),
      middle.plus(u).minus(v),
      middle.minus(u).minus(v),
      middle.minus(u).plus(v),
    ]
    light = axis.dot(toward_light) * facing.sign()
    shade = ((0.9 - light) * 5.0).round().to_int_clamped(low: 0, high: darkest)
    faces.push(Face { points: outline(camera, corners), material: @material, shade })
  }

  faces
}

// A brick hides part of another only if it's on the viewer's side of every gap between the two.
fn Brick.hides(self, other: Brick, camera: Frame) -> Bool {
  if @is_apart(other, camera.x) or @is_apart(other, camera.y) { return false }
  offset = @frame.origin.minus(other.frame.origin)
  var axes = @frame.axes()
  if @frame.x != other.frame.x or @frame.y != other.frame.y {
    axes.append(other.frame.axes())
    axes.append(
      @frame.axes().flat_map(mine => other.frame.axes().map(theirs => mine.cross(theirs)))
    )
  }

  gaps = axes.filter(axis => axis.length() > 0.01 and @is_apart(other, axis))
  not gaps.is_empty() and gaps.all(axis => offset.dot(axis) * camera.z.dot(axis) > 0.001)
}

// Bricks that touch count as apart.
fn Brick.is_apart(self, other: Brick, axis: Vector) -> Bool {
  distance = (@frame.origin.dot(axis) - other.frame.origin.dot(axis)).abs()
  distance >= 0.998 * (@reach(axis) + other.reach(axis))
}

fn Brick.reach(self, axis: Vector) -> F64 {
  @frame.x.dot(axis).abs() * @half.x
    + @frame.y.dot(axis).abs() * @half.y
    + @frame.z.dot(axis).abs() * @half.z
}
