// Rectangles on the floor plan, in centimeters. y grows toward the south, as it does on a screen.
import json { Json }

pub type Side = north | east | south | west
Side is Json

// Whether a wall on this side runs from west to east.
pub fn Side.is_horizontal(self) -> Bool { self is :north | :south }

// Whether going out through this side makes a coordinate larger (1) or smaller (-1).
pub fn Side.outward(self) -> Int {
  if self is :east | :south { 1 } else { -1 }
}

pub fn Side.opposite(self) -> Side { Side.all[(Int(self) + 2) % 4] }

// What a side is called on the plan.
pub fn Side.word(self) -> Str {
  match self {
    :north => "top"
    :east => "right"
    :south => "bottom"
    :west => "left"
  }
}

pub data Rect { left: Int, top: Int, right: Int, bottom: Int }

// The rectangle that has these two opposite corners.
pub fn Rect.between(a: (Int, Int), b: (Int, Int)) -> Rect {
  Rect { left: min(a.0, b.0), top: min(a.1, b.1), right: max(a.0, b.0), bottom: max(a.1, b.1) }
}

// A rectangle that's given by its extent along a wall on this side, and its extent through it.
pub fn Rect.on_wall(side: Side, along: (Int, Int), through: (Int, Int)) -> Rect {
  if side.is_horizontal() {
    Rect.between((along.0, through.0), (along.1, through.1))
  } else {
    Rect.between((through.0, along.0), (through.1, along.1))
  }
}

pub fn Rect.width(self) -> Int { @right - @left }
pub fn Rect.depth(self) -> Int { @bottom - @top }
pub fn Rect.is_empty(self) -> Bool { @left >= @right or @top >= @bottom }
pub fn Rect.middle(self) -> (Int, Int) { (@left + @width() / 2, @top + @depth() / 2) }

pub fn Rect.edge(self, side: Side) -> Int {
  match side {
    :north => @top
    :east => @right
    :south => @bottom
    :west => @left
  }
}

// Where the wall on this side begins and ends.
pub fn Rect.span(self, side: Side) -> (Int, Int) {
  if side.is_horizontal() { (@left, @right) } else { (@top, @bottom) }
}

// Whether it covers the square centimeter whose top left corner is (x, y).
pub fn Rect.has(self, x: Int, y: Int) -> Bool { @left <= x < @right and @top <= y < @bottom }

pub fn Rect.overlaps(self, other: Rect) -> Bool {
  @left < other.right and other.left < @right and @top < other.bottom and other.top < @bottom
}

// The part that both cover, if there's any.
pub fn Rect.shared(self, other: Rect) -> Rect? {
  part = Rect {
    left: max(@left, other.left),
    top: max(@top, other.top),
    right: min(@right, other.right),
    bottom: min(@bottom, other.bottom),
  }

  if part.is_empty() { none } else { part }
}

pub fn Rect.area_shared(self, other: Rect) -> Int {
  across = min(@right, other.right) - max(@left, other.left)
  down = min(@bottom, other.bottom) - max(@top, other.top)
  max(across, 0) * max(down, 0)
}

// Whether they overlap or share part of an edge.
pub fn Rect.adjoins(self, other: Rect) -> Bool {
  Rect { ..self, left: @left - 1, right: @right + 1 }.overlaps(other)
    or Rect { ..self, top: @top - 1, bottom: @bottom + 1 }.overlaps(other)
}

pub fn Rect.grown(self, by: Int) -> Rect {
  Rect { left: @left - by, top: @top - by, right: @right + by, bottom: @bottom + by }
}

pub fn Rect.moved(self, east: Int, south: Int) -> Rect {
  Rect { left: @left + east, top: @top + south, right: @right + east, bottom: @bottom + south }
}

// The smallest rectangle that covers both.
pub fn Rect.joined(self, other: Rect) -> Rect {
  Rect {
    left: min(@left, other.left),
    top: min(@top, other.top),
    right: max(@right, other.right),
    bottom: max(@bottom, other.bottom),
  }
}

pub spec fn is_covered(rects: [Rect], x: Int, y: Int) -> Bool {
  any rect in rects { rect.has(x, y) }
}

// What's left of the rectangle once the holes have been cut out of it.
pub fn Rect.without(self, holes: [Rect]) -> List<Rect> {
  claim every x: Int {
    every y: Int {
      is_covered(result, x, y) == (@has(x, y) and not is_covered(holes, x, y))
    }
  }

  var pieces: List<Rect> = [self]
  for hole in holes { pieces = cut(pieces, hole) }

  pieces
}

fn cut(rects: [Rect], hole: Rect) -> List<Rect> {
  claim every x: Int {
    every y: Int {
      is_covered(result, x, y) == (is_covered(rects, x, y) and not hole.has(x, y))
    }
  }

  var pieces = List<Rect>()
  for rect in rects { pieces.append(rect.around(hole)) }

  pieces
}

fn Rect.around(self, hole: Rect) -> List<Rect> {
  claim every x: Int {
    every y: Int {
      is_covered(result, x, y) == (@has(x, y) and not hole.has(x, y))
    }
  }

  if not @overlaps(hole) { return [self] }
  band = Rect { ..self, top: max(@top, hole.top), bottom: min(@bottom, hole.bottom) }
  var pieces = List<Rect>()
  if @top < hole.top { pieces.push(Rect { ..self, bottom: hole.top }) }
  if hole.bottom < @bottom { pieces.push(Rect { ..self, top: hole.bottom }) }
  if @left < hole.left { pieces.push(Rect { ..band, right: hole.left }) }
  if hole.right < @right { pieces.push(Rect { ..band, left: hole.right }) }
  pieces
}
