// What a field is called, and what it says when it refuses some text.
import ../rules/home { Home }
import ./measurements { Measurement }
import ./objections { Objection }

pub fn label_of(measurement: Measurement, home: Home) -> Text {
  match measurement {
    :sofa(:length) => "Length"
    :sofa(:depth) => "Depth"
    :sofa(:height) => "Height with legs"
    :sofa(:height_without_legs) => "Height without legs"
    :sofa(:arm_height) => "Arm height with legs"
    :sofa(:back_thickness) => "Back thickness"
    :room(_, :height) => "Ceiling height"
    :level(_) => "Floor level"
    :stairs(_, :steps) => "Steps"
    :stairs(_, :rise) => "Rise of each step"
    :obstacle(_, :height) => "Height"
    :room(_, :width) | :obstacle(_, :width) => "Left to right"
    :room(_, :depth) | :obstacle(_, :depth) => "Top to bottom"
    :door(_, :width) => "Width in the frame"
    :door(_, :height) => "Height in the frame"
    :door(_, :wall) => "Wall thickness"
    :door(index, :offset) => {
      door = home.doors[index]
      "From {if door.side.is_horizontal() { "left" } else { "top" }} of {home.room_name(door.room)}"
    }
  }
}

pub fn explanation(measurement: Measurement, objection: Objection) -> Text {
  (least, most) = measurement.range()
  match objection {
    :not_in_range if measurement.takes_units() =>
      "Enter a length from {least} to {most} cm, such as 60, 60.5 or 24 in."
    :not_in_range => "Enter a whole number from {least} to {most}."
    :no_wall => "Give this doorway a room on both sides first."
    :no_stairs => "Make this room stairs first."
    :rooms_in_the_way => "That would join or part other rooms. Move those first."
    :thins_another_wall => "That would thin another doorway’s wall. Move its rooms first."
    :leads_elsewhere => "That would lead a doorway to a different room. Move its rooms first."
    :shifts_other_rooms => "That would shift two other rooms against each other. Move those first."
    :off_the_plan => "That would push a room off the edge of the plan."
    :obstacle_off_the_plan => "That would push an obstacle off the edge of the plan."
  }
}
