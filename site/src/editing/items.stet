// The things on a plan: naming them, and finding them.
import ../rules/home { Home, usual_wall }
import ../rules/rect { Rect }
import ./openings { doorway_through }

pub type Item = room(Size) | door(Size) | obstacle(Size)

// Those that are drawn on top come last.
pub fn all_items(home: Home) -> List<Item> {
  var items = List<Item>()
  for index, _ in home.rooms { items.push(:room(index)) }
  for index, _ in home.obstacles { items.push(:obstacle(index)) }
  for index, _ in home.doors { items.push(:door(index)) }
  items
}

pub fn Item.id(self) -> Text {
  match self {
    :room(index) => "room {index}"
    :door(index) => "door {index}"
    :obstacle(index) => "obstacle {index}"
  }
}

pub fn Item.name(self, home: Home) -> Text {
  match self {
    :room(index) => home.room_name(index)
    :door(index) => home.door_name(index)
    :obstacle(index) => home.obstacle_name(index)
  }
}

pub fn Item.rect(self, home: Home) -> Rect {
  match self {
    :room(index) => home.rooms[index].rect()
    :obstacle(index) => home.obstacles[index].rect()
    :door(index) => home.opening(index)?.rect else doorway_through(home, index, usual_wall)
  }
}

// `slack` makes thin things easier to hit.
pub fn item_at(home: Home, x: Int, y: Int, slack: Int) -> Item? {
  all_items(home)
    .last_where(item => item.rect(home).grown(if item is :room(_) { 0 } else { slack }).has(x, y))
}

pub fn renamed(take home: Home, item: Item, name: Str) -> Home {
  match item {
    :room(index) => home.rooms[index].name = name
    :door(index) => home.doors[index].name = name
    :obstacle(index) => home.obstacles[index].name = name
  }

  home
}

// Finds an item again after a change that wasn't made here, by its place or else by its name.
pub fn Item.counterpart(self, before: Home, after: Home) -> Item? {
  alike = all_items(after).filter(other => @is_same_kind(other))
  in_place = alike.filter(other => other.rect(after) == @rect(before))
  namesake = alike.first_where(other => other.name(after) == @name(before))
  if in_place.size == 1 { in_place[0] } else { namesake else try in_place.first() }
}

pub fn Item.is_same_kind(self, other: Item) -> Bool {
  (self, other) is (:room(_), :room(_)) | (:door(_), :door(_)) | (:obstacle(_), :obstacle(_))
}
