// The numbers that can be typed, and what a new one does to the home or the sofa.
import ../rules/home {
  Area, Door, Home, Length, highest_level, highest_rise, longest, most_steps, thickest_wall,
}
import ../rules/home_and_sofa { Project }
import ../rules/sofa { largest_measure }
import ./harm_checks { leads_elsewhere }
import ./items { Item }
import ./objections { Objection }
import ./obstacles { Dimension, with_length, with_obstacles_from }
import ./openings { wall_thickness }
import ./promises { is_valid, may_be_refused, spares_the_rest }
import ./room_size { remeasured }
import ./thickness { with_wall_thickness }

pub type SofaPart = length | depth | height | height_without_legs | arm_height | back_thickness
pub type AreaPart = height | width | depth
pub type StairsPart = steps | rise
pub type DoorPart = width | height | offset | wall

pub type Measurement =
  | sofa(SofaPart)
  | room(Size, AreaPart)
  | level(Size)
  | stairs(Size, StairsPart)
  | obstacle(Size, AreaPart)
  | door(Size, DoorPart)

// This is none for the sofa's.
pub fn Measurement.item(self) -> Item? {
  match self {
    :sofa(_) => none
    :room(index, _) | :level(index) | :stairs(index, _) => :room(index)
    :obstacle(index, _) => :obstacle(index)
    :door(index, _) => :door(index)
  }
}

// The same measurement, of the item that `find_again` gives for this one's.
pub fn Measurement.following(self, find_again: fn(Item) -> Item?) -> Measurement? {
  claim if result is some(found) {
    found.range() == @range() and found.rounding() == @rounding()
  }

  item = @item() else return self
  :room(index) | :obstacle(index) | :door(index) = try find_again(item)
  match self {
    :sofa(_) => self
    :room(_, part) => :room(index, part)
    :level(_) => :level(index)
    :stairs(_, part) => :stairs(index, part)
    :obstacle(_, part) => :obstacle(index, part)
    :door(_, part) => :door(index, part)
  }
}

// The least and the most that it can be.
pub fn Measurement.range(self) -> (Int, Int) {
  match self {
    :sofa(_) => (1, largest_measure)
    :level(_) => (-highest_level, highest_level)
    :stairs(_, :steps) => (1, most_steps)
    :stairs(_, :rise) => (1, highest_rise)
    :door(_, :offset) => (0, longest)
    :door(_, :wall) => (1, thickest_wall)
    :door(_, :width | :height) | :room(_, _) | :obstacle(_, _) => (1, longest)
  }
}

pub type Rounding = up | down

// A length is rounded against the sofa, since the nearest centimeter could make a way where there
// isn't one. This is none for a field that takes only whole numbers.
pub fn Measurement.rounding(self) -> Rounding? {
  match self {
    :sofa(_) | :obstacle(_, _) | :door(_, :wall) => :up
    :room(_, _) | :door(_, :width | :height) => :down
    :level(_) | :stairs(_, _) | :door(_, :offset) => none
  }
}

pub fn Measurement.takes_units(self) -> Bool { @rounding() is not none }

// This is none for the wall of a doorway that leads nowhere, and the steps of a room that isn't
// stairs.
pub fn Measurement.amount(self, within: Project) -> Int? {
  (home, sofa) = (within.home, within.sofa)
  match self {
    :sofa(:length) => sofa.length
    :sofa(:depth) => sofa.depth
    :sofa(:height) => sofa.height
    :sofa(:height_without_legs) => sofa.height_without_legs
    :sofa(:arm_height) => sofa.arm_height
    :sofa(:back_thickness) => sofa.back_thickness
    :room(index, part) => part.amount(home.rooms[index])
    :level(index) => home.rooms[index].level
    :stairs(index, :steps) => (try home.rooms[index].stairs).steps
    :stairs(index, :rise) => (try home.rooms[index].stairs).rise
    :obstacle(index, part) => part.amount(home.obstacles[index])
    :door(index, :width) => home.doors[index].width
    :door(index, :height) => home.doors[index].height
    :door(index, :offset) => home.doors[index].offset
    :door(index, :wall) => try wall_thickness(home, index)
  }
}

fn AreaPart.amount(self, area: Area) -> Int {
  match self {
    :height => area.height
    :width => area.width
    :depth => area.depth
  }
}

pub fn Measurement.set_to(self, number: Int, before: Project) -> Project fails Objection {
  // A number is never dropped or altered on the quiet, and never harms the rest of the home.
  claim if succeeds { @amount(result) == number }
  claim if succeeds { spares_the_rest(self, before.home, result.home) }

  // One that's valid is taken, unless there's a reason not to.
  claim if not is_valid(self, number, before.home) { fails }
  claim if is_valid(self, number, before.home) and fails objection {
    may_be_refused(self, number, before.home, objection)
  }

  (least, most) = @range()
  if not (least <= number <= most) { fail Objection.not_in_range }
  var changed = before
  match self {
    :sofa(:length) => changed.sofa.length = number
    :sofa(:depth) => changed.sofa.depth = number
    :sofa(:height) => changed.sofa.height = number
    :sofa(:height_without_legs) => changed.sofa.height_without_legs = number
    :sofa(:arm_height) => changed.sofa.arm_height = number
    :sofa(:back_thickness) => changed.sofa.back_thickness = number
    :room(index, :height) => changed.home.rooms[index].height = number
    :room(index, part) => {
      room = part.set_to(number, before.home.rooms[index])
      changed.home = remeasured(before.home, index, room)
    }
    :level(index) => changed.home.rooms[index].level = number
    :stairs(index, part) => {
      var stairs = before.home.rooms[index].stairs else fail Objection.no_stairs
      if part == :steps { stairs.steps = number } else { stairs.rise = number }
      changed.home.rooms[index].stairs = stairs
    }
    :obstacle(index, :height) => changed.home.obstacles[index].height = number
    :obstacle(index, part) => {
      dimension: Dimension = if part == :width { :width } else { :depth }
      changed.home.obstacles[index] =
        with_length(before.home.obstacles[index], before.home, dimension, number)
    }
    :door(index, :width) => {
      changed.home =
        with_door(before.home, index, Door { ..before.home.doors[index], width: number })
      if leads_elsewhere(before.home, changed.home) { fail Objection.leads_elsewhere }
    }
    :door(index, :height) => changed.home.doors[index].height = number
    :door(index, :offset) => changed.home =
      with_door(before.home, index, Door { ..before.home.doors[index], offset: number })
    :door(index, :wall) => changed.home = with_wall_thickness(before.home, index, number)
  }

  changed
}

fn with_door(home: Home, index: Size, door: Door) -> Home fails Objection {
  var changed = home
  changed.doors[index] = door
  with_obstacles_from(home, changed) else fail Objection.obstacle_off_the_plan
}

fn AreaPart.set_to(self, length: Length, area: Area) -> Area {
  match self {
    :height => Area { ..area, height: length }
    :width => Area { ..area, width: length }
    :depth => Area { ..area, depth: length }
  }
}
