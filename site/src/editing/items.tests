import ../rules/examples { HomeExample }
import ./doorways { with_doorway, with_doorway_at }
import ./remeasure { remeasured }

const apartment = HomeExample.apartment.home()

test "a doorway or an obstacle is picked before the room that it's in" {
  expect item_at(apartment, 296, 370, 6) == Item.door(0)
  expect item_at(apartment, 300, 100, 6) == Item.obstacle(0)
  expect item_at(apartment, 400, 100, 6) == Item.room(2)
  expect item_at(apartment, 100, 100, 6) is none
}

test "a room takes its doorways with it when it's removed, and the rest stay put" {
  rest = without(apartment, :room(0))
  expect rest.doors.map(it => it.name) == ["Living room door"]
  expect rest.opening(0)?.rect == apartment.opening(1)?.rect
  expect rest.room_name(rest.goal) == "Living room"
  expect without(apartment, :room(1)).doors.is_empty()
  expect without(apartment, :room(2)).obstacles.is_empty()
}

test "stretching a room leaves its doorways where they are" {
  home = stretched(apartment, :room(0), Rect.between((0, 150), (280, 440)))
  expect home?.opening(0) == apartment.opening(0)
}

test "a new measurement keeps the wall to the next rooms" {
  width = each(200, 350)
  home = remeasured(apartment, 0, Area { ..apartment.rooms[0], width })
  expect home.rooms.map(it => it.x) == [0, width + 12, width + 12]
  expect home.obstacles[0].x == width + 12 and home.openings().size == 2
}

test "a smaller measurement doesn't pull one room into another" {
  (crowded, _) = with_room(apartment, Rect.between((0, 0), (280, 188))) else panic("it's in range")
  expect remeasured(crowded, 0, Area { ..crowded.rooms[0], width: 260 }).rooms[2].x == 292
}

test "a doorway goes only where there's a room on both sides" {
  expect with_doorway(apartment, 286, 100, 6) is none
  (home, door) = with_doorway(apartment, 286, 300, 6) else panic("that wall is shared")
  expect door.rect(home) == Rect.between((280, 230), (292, 310))
  expect with_doorway_at(apartment, 1, 900)?.doors[1].offset == 420 - 76
}

test "whatever is removed, each thing that's left is found again, and no other" {
  home = each(HomeExample.apartment, HomeExample.bungalow, HomeExample.cottage).home()
  for gone in all_items(home) {
    rest = without(home, gone)
    for item in all_items(home) {
      same = all_items(rest).first_where(it => it.name(rest) == item.name(home))
      expect item.after_removing(gone, home) == same and item.counterpart(home, rest) == same
    }
  }
}

test "of two obstacles that are just alike, only the one that's removed goes" {
  twins = Home { ..apartment, obstacles: apartment.obstacles + apartment.obstacles }
  expect Item.obstacle(0).after_removing(:obstacle(0), twins) is none
  expect Item.obstacle(1).after_removing(:obstacle(0), twins) == Item.obstacle(0)
  expect Item.obstacle(1).counterpart(twins, twins) == Item.obstacle(1)
}

test "a room is found again after it's renamed or resized" {
  var changed = apartment
  if each(true, false) { changed.rooms[1].name = "Lobby" } else { changed.rooms[1].depth = 120 }
  expect Item.room(1).counterpart(apartment, changed) == Item.room(1)
}
