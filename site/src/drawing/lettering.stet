// Where the words go on the plan.
import ../rules/home { Area, Home }
import ../rules/rect { Rect }
import ../rules/vector { whole }

// Some text that begins at x, with its baseline at y.
pub data Line { text: Text, x: F64, y: F64, size: F64 }

// `level` is none at level 0.
pub data RoomLabel { name: Line, size: Line, level: Line? }

pub fn room_labels(home: Home, em: F64) -> List<RoomLabel> {
  clutter = clutter_in(home)
  List.filled_by(home.rooms.size, i => room_label(home.rooms[i], home.room_name(i), em, clutter))
}

fn room_label(room: Area, name: Text, em: F64, clutter: [Rect]) -> RoomLabel {
  // In a narrow room the lettering shrinks to fit.
  (least_wide, ems_deep) = if room.level == 0 { (4.0, 3.0) } else { (5.0, 4.0) }
  ems_wide = max(F64(name.char_count()) * 0.56, least_wide) + 1.0
  size = min(em, min(F64(room.width) / ems_wide, F64(room.depth) / ems_deep))
  place = clearest_corner(room.rect(), whole(size * ems_wide), whole(size * ems_deep), clutter)
  (x, y) = (F64(place.left) + size * 0.6, F64(place.top) + size * 1.3)
  level = Line { text: "Level {room.level}", x, y: y + size * 2.1, size: size * 0.85 }
  RoomLabel {
    name: Line { text: name, x, y, size },
    size: Line { text: "{room.width} × {room.depth}", x, y: y + size * 1.1, size: size * 0.85 },
    level: if room.level == 0 { none } else { level },
  }
}

fn clutter_in(home: Home) -> List<Rect> {
  home.obstacles.map(it => it.rect())
    + home.openings().filter_map(it => home.leaf(it.door)?.joined(it.rect))
}

fn clearest_corner(room: Rect, width: Int, depth: Int, clutter: [Rect]) -> Rect {
  var corners = List<Rect>()
  for top in [room.top, room.bottom - depth] {
    for left in [room.left, room.right - width] {
      corners.push(Rect { left, top, right: left + width, bottom: top + depth })
    }
  }

  corners.min_by(corner => clutter.count(it => it.overlaps(corner))) else room
}

// The font isn't known here, so this errs on the wide side.
fn ems_across(text: Str) -> F64 {
  var ems = 0.0
  for c in text.chars {
    ems += match c {
      ' ' | '.' | ':' | 'f' | 'i' | 'j' | 'l' | 'r' | 't' => 0.5
      'm' | 'w' => 1.1
      'a'..='z' | '0'..='9' => 0.75
      ' '..='~' | '×' => 1.1
      else => 1.4
    }
  }

  ems
}

fn Line.bounds(self) -> Rect {
  (right, top, bottom) = (@x + ems_across(@text) * @size, @y - @size, @y + @size * 0.3)
  Rect { left: whole(@x), top: whole(top), right: whole(right), bottom: whole(bottom) }.grown(1)
}

pub fn RoomLabel.bounds(self) -> List<Rect> {
  [some(@name), some(@size), @level].filter_map(it => it?.bounds())
}

// How far from a spot to put the middle of a label's baseline, so that the label covers none of
// `taken`. It goes above the spot if it can, and otherwise as near as there's room.
pub fn clear_offset(spot: (Int, Int), text: Str, em: F64, taken: [Rect]) -> (F64, F64) {
  // A phone's lettering is the largest, and it has a halo.
  size = em * 1.2
  half = ems_across(text) * size / 2.0
  var away = 0.0
  loop {
    (above, below, beside) = (-em - away, 0.6 * em + size + away, 0.6 * em + half + away)
    for (east, south) in [(0.0, above), (0.0, below), (beside, 0.3 * size), (-beside, 0.3 * size)] {
      line = Line { text, x: F64(spot.0) + east - half, y: F64(spot.1) + south, size }
      covered = line.bounds().grown(whole(0.2 * size))
      if not taken.any(it => it.overlaps(covered)) { return (east, south) }
    }

    away += em / 2.0
  }
}
