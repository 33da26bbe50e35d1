// Why a number can't be taken. One that's in range is only refused if it has to move other things,
// or is for something that isn't there.
pub type Objection =
  | not_in_range
  | no_wall
  | no_stairs
  | rooms_in_the_way
  | thins_another_wall
  | leads_elsewhere
  | shifts_other_rooms
  | off_the_plan
  | obstacle_off_the_plan
