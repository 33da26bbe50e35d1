// What `Measurement.set_to` promises of a number, for the claims alone.
import ../rules/home { Door, Home }
import ../rules/measured_home { stays_on_plan }
import ./harms {
  Growth, is_harmless, is_true_of, leads_no_doorway_elsewhere, opens_no_wall, shifts_no_other_rooms,
  thins_no_other_wall,
}
import ./items { Item }
import ./measurements { Measurement }
import ./objections { Objection }
import ./obstacles { holder_of }
import ./openings { room_behind }

// It's in the field's range, and isn't for the steps of a room that has none.
pub spec fn is_valid(measurement: Measurement, number: Int, home: Home) -> Bool {
  measurement.range().0 <= number <= measurement.range().1
    and if measurement is :stairs(index, _) {
      home.rooms.get(index) is some(room) and room.stairs is not none
    }
}

// The only times that a valid number is refused.
pub spec fn may_be_refused(
  measurement: Measurement,
  number: Int,
  home: Home,
  objection: Objection,
) -> Bool {
  match measurement {
    // Every way would do harm, and the reason that's given is a true one.
    :room(_, :width | :depth) => growth_for(measurement, number, home) is some(growth)
      and not is_harmless(home, growth)
      and is_true_of(objection, home, growth)
    :door(index, :width) => would_lead_elsewhere(home, index, number)
    :door(index, :offset) => is_held_back_by_an_obstacle(home, index, number)
    // When a wall's thickness is refused is only tested.
    :door(_, :wall) => true
    else => false
  }
}

// This is none unless the measurement is a room's width or depth.
spec fn growth_for(measurement: Measurement, number: Int, home: Home) -> Growth? {
  :room(room, part) = measurement else return none
  was = try home.rooms.get(room)
  match part {
    :width => Growth { room, wider: number - was.width, deeper: 0 }
    :depth => Growth { room, wider: 0, deeper: number - was.depth }
    :height => none
  }
}

// At this width, the doorway may fit a nearer room than it did, or no longer fit its own.
spec fn would_lead_elsewhere(home: Home, index: Size, width: Int) -> Bool {
  door = home.doors.get(index) else return false
  any after: Home {
    after.rooms == home.rooms
      and after.doors.get(index) == Door { ..door, width }
      and room_behind(home, index) is some(was)
      and room_behind(after, index) is some(now)
      and now != was
  }
}

// At this offset, the doorway could take one of its obstacles off the plan.
spec fn is_held_back_by_an_obstacle(home: Home, index: Size, offset: Int) -> Bool {
  door = home.doors.get(index) else return false
  by = offset - door.offset
  any obstacle in home.obstacles {
    holder_of(obstacle, home) == Item.door(index)
      and not (stays_on_plan(obstacle, (by, 0)) and stays_on_plan(obstacle, (0, by)))
  }
}

// A number never makes a way for the sofa elsewhere, by opening a wall or thinning another. Nor
// does a size rearrange the rest of the home. A doorway's place isn't a size.
pub spec fn spares_the_rest(measurement: Measurement, before: Home, after: Home) -> Bool {
  measured = if measurement is :door(door, _) { some(door) } else { none }
  after.doors.size == before.doors.size
    and opens_no_wall(before, after)
    and thins_no_other_wall(before, after, measured)
    and (measurement is :door(_, :offset) or leads_no_doorway_elsewhere(before, after))
    and match measurement {
      :room(index, :width | :depth) => shifts_no_other_rooms(before, after, [index])
      :door(index, :wall) => before.doors.get(index) is some(door)
        and room_behind(before, index) is some(behind)
        and shifts_no_other_rooms(before, after, [door.room, behind])
      else => true
    }
}
