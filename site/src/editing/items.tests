import random
import ../rules/examples { HomeExample }
import ../rules/fixtures { apartment }
import ../rules/home { Area }
import ../rules/rect { Side }
import ./doorways { with_doorway, with_doorway_at }
import ./drag { Drag }
import ./placing { stretched, with_room }
import ./room_size { remeasured }

test "a doorway or an obstacle is picked before the room that it's in" {
  expect item_at(apartment, 296, 370, 6) == Item.door(0)
  expect item_at(apartment, 300, 100, 6) == Item.obstacle(0)
  expect item_at(apartment, 400, 100, 6) == Item.room(2)
  expect item_at(apartment, 100, 100, 6) is none
}

test "stretching a room leaves its doorways where they are" {
  home = stretched(apartment, :room(0), Rect.between((0, 150), (280, 440)))
  expect home?.opening(0) == apartment.opening(0)
}

test "a new measurement keeps the wall to the next rooms" {
  width = each(200, 350)
  home = remeasured(apartment, 0, Area { ..apartment.rooms[0], width })
  expect home.rooms.map(it => it.x) == [0, width + 12, width + 12]
  expect home.obstacles[0].x == width + 12 and home.openings().size == 2
}

test "a smaller measurement doesn't pull one room into another" {
  (crowded, _) = with_room(apartment, Rect.between((0, 0), (280, 188))) else panic("it's in range")
  expect remeasured(crowded, 0, Area { ..crowded.rooms[0], width: 260 }).rooms[2].x == 292
}

test "a doorway goes only where there's a room on both sides" {
  expect with_doorway(apartment, 286, 100, 6) is none
  (home, door) = with_doorway(apartment, 286, 300, 6) else panic("that wall is shared")
  expect door.rect(home) == Rect.between((280, 230), (292, 310))
  expect with_doorway_at(apartment, 1, 900)?.doors[1].offset == 420 - 76
}

test "a room is found again after it's renamed or resized" {
  var changed = apartment
  if each(true, false) { changed.rooms[1].name = "Lobby" } else { changed.rooms[1].depth = 120 }
  expect Item.room(1).counterpart(apartment, changed) == Item.room(1)
}

fn floor_taken(obstacle: Area, room: Area) -> Int {
  across = min(obstacle.x + obstacle.width, room.x + room.width) - max(obstacle.x, room.x)
  down = min(obstacle.y + obstacle.depth, room.y + room.depth) - max(obstacle.y, room.y)
  max(across, 0) * max(down, 0)
}

type Edit = type_width | type_depth | drag_corner | drag_room

test "however any room is moved or resized, an obstacle takes as much of its own room as before" (
  seed: u32,
  example: HomeExample,
  kind: Edit,
) {
  var rng = random.new(seed), home = example.home()
  (own, edited) = (rng.below(home.rooms.size), rng.below(home.rooms.size))
  (room, width, depth) = (copy home.rooms[own], 13 + rng.below(18), 13 + rng.below(18))

  // It's often against a wall, or partly in one.
  x = (rng.below(3 * room.width) - room.width).clamp(
    -rng.below(13),
    room.width - width + rng.below(13),
  )
  y = (rng.below(3 * room.depth) - room.depth).clamp(
    -rng.below(13),
    room.depth - depth + rng.below(13),
  )
  home.obstacles = [Area { name: "", x: room.x + x, y: room.y + y, width, depth, height: 90 }]

  // One that stands in two rooms can't go with both.
  if home.rooms.count(it => floor_taken(home.obstacles[0], it) > 0) > 1 { return }

  // One that's mostly in a doorway goes with that, as obstacles.tests checks.
  taken = floor_taken(home.obstacles[0], room)
  if home.openings().any(it => it.rect.area_shared(home.obstacles[0].rect()) >= taken) { return }

  to = (rng.below(121) - 60, rng.below(121) - 60)
  size = 80 + rng.below(500)
  (across, down) = ([Side.east, Side.west][rng.below(2)], [Side.north, Side.south][rng.below(2)])
  drag = Drag { grip: :body(:room(edited)), from: (0, 0), to, slack: 0 }
  after = match kind {
    :type_width => remeasured(home, edited, Area { ..home.rooms[edited], width: size })
    :type_depth => remeasured(home, edited, Area { ..home.rooms[edited], depth: size })
    :drag_corner =>
      (Drag { ..drag, grip: :corner(:room(edited), across, down) }.result(home) else return).0
    :drag_room => (drag.result(home) else panic("it's still on the plan")).0
  }

  expect floor_taken(after.obstacles[0], after.rooms[own]) >= taken
}
