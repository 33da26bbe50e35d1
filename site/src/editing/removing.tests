import ../rules/examples { HomeExample }
import ../rules/fixtures { apartment }

test "a room takes its doorways with it when it's removed, and the rest stay put" {
  rest = without(apartment, :room(0))
  expect rest.doors.map(it => it.name) == ["Living room door"]
  expect rest.opening(0)?.rect == apartment.opening(1)?.rect
  expect rest.room_name(rest.goal) == "Living room"
  expect without(apartment, :room(1)).doors.is_empty()
  expect without(apartment, :room(2)).obstacles.is_empty()
}

test "whatever is removed, each thing that's left is found again, and no other" {
  home = each(HomeExample.apartment, HomeExample.bungalow, HomeExample.cottage).home()
  for gone in all_items(home) {
    rest = without(home, gone)
    for item in all_items(home) {
      same = all_items(rest).first_where(it => it.name(rest) == item.name(home))
      expect after_removing(item, gone, home) == same and item.counterpart(home, rest) == same
    }
  }
}

test "of two obstacles that are just alike, only the one that's removed goes" {
  twins = Home { ..apartment, obstacles: apartment.obstacles + apartment.obstacles }
  expect after_removing(Item.obstacle(0), :obstacle(0), twins) is none
  expect after_removing(Item.obstacle(1), :obstacle(0), twins) == Item.obstacle(0)
  expect Item.obstacle(1).counterpart(twins, twins) == Item.obstacle(1)
}
