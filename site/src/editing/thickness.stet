// Takes a new thickness for the wall that a doorway goes through.
import ../rules/home { Home }
import ./harm_checks { Subject, keeps_walls, reason_against }
import ./harms { does_no_harm }
import ./objections { Objection }
import ./openings { Thickness, room_behind, wall_thickness }
import ./preference { best_of, first_choice, joins }
import ./ways { Way, moved_out, push }

pub fn with_wall_thickness(home: Home, index: Size, thickness: Thickness) -> Home fails Objection {
  claim if succeeds {
    wall_thickness(result, index) == thickness and does_no_harm(home, result, :wall(index))
  }

  by = thickness - (wall_thickness(home, index) else fail Objection.no_wall)
  pushed = thickened(home, index, by, :far_with_others) else fail Objection.off_the_plan
  alone = thickened(home, index, by, :far_alone)
  usual = those_with_thickness(home, [pushed, alone], index, thickness)
  if usual.is_empty() { fail Objection.rooms_in_the_way }
  subject = Subject.wall(index)
  if not usual.any(it => keeps_walls(home, it, subject)) { fail Objection.thins_another_wall }

  pushed_back = thickened(home, index, by, :near_with_others)
  alone_back = thickened(home, index, by, :near_alone)
  others = those_with_thickness(home, [pushed_back, alone_back], index, thickness)
  if best_of(home, usual, others, subject) is some(best) { return best }

  first = first_choice(home, usual, subject) else panic("one of them keeps the walls")
  fail reason_against(home, [first], subject)
}

// The home after one way, unless that would take something off the plan.
fn thickened(home: Home, index: Size, by: Int, way: Way) -> Home? {
  door = home.doors[index]
  behind = room_behind(home, index) else panic("a doorway that has a wall has a room behind it")
  (staying, moving, toward) = if way.moves_near_side {
    (behind, door.room, door.side.opposite())
  } else {
    (door.room, behind, door.side)
  }

  if way.moves_others {
    push(home, staying, toward, by)
  } else {
    moved_out(home, [moving], toward, by)
  }
}

// Those in which the doorway's wall is that thick, and no rooms have been joined or parted for it.
fn those_with_thickness(
  home: Home,
  layouts: [Home?],
  door: Size,
  thickness: Thickness,
) -> List<Home> {
  joined = joins(home)
  layouts
    .filter_map(it => it)
    .filter(it => joins(it) == joined and wall_thickness(it, door) == thickness)
}
