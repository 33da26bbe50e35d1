// Each is some ways to type the same thing, as it looks on a page.
const looks: List<List<Text>> = [
  [" ", "  ", "\t", "\n", "\u{a0}", "\u{2009}"],
  ["", "\u{200b}", "\u{ad}", "\u{feff}"],
  ["é", "e\u{301}"],
  ["Door"],
  [" #1"],
  [" #2"],
]

fn as_seen(text: Str) -> Text {
  var seen = "{text}"
  for ways in looks {
    for way in ways[1..] { seen = seen.replace(way, ways[0]) }
  }

  seen.split(' ').list().filter(word => not word.is_empty()).join(" ")
}

test "however names are typed, each label shows something, and no two look alike" (
  parts: [(u8, u8, u8); 3],
  is_numbered: Bool,
) {
  var names: List<Text> = ["", "", ""]
  for (look, one_way, another) in parts {
    ways = looks[Int(look) % looks.size]
    names[0].add(ways[Int(one_way) % ways.size])
    names[1].add(ways[Int(another) % ways.size])
  }

  names[2] = if is_numbered { "{names[0]}  #2" } else { "Gate" }
  seen = [0, 1, 2].map(index => as_seen(label(names, index, "Door")))
  expect Set.of(seen).size == 3 and seen.all(it => not it.is_empty())
  expect is_numbered or seen[2] == "Gate"
}
