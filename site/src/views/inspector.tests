import codec
import test_tabs { BrowserTab, css, open_tab }
import ../rules/fixtures { empty_rooms, house }
import ../verdicts { find_a_way }
import ../visits { enter, open_fields, open_with, text_of }

with test_tabs

fn open_stairs() -> BrowserTab {
  tab = open_with(house)
  open_fields(tab, "Stairs")
  tab
}

test "a room is made stairs, which say how high they go, and is made a room again" {
  tab = open_with(empty_rooms)
  open_fields(tab, "Hall")
  expect tab.value("Floor level") == "0" and not tab.is_visible("Steps")
  tab.type("Stairs go up to", "The left")
  enter(tab, "Steps", "3")
  enter(tab, "Rise of each step", "20")
  enter(tab, "Floor level", "-100")
  expect text_of(tab, "#reach") == "They reach level -40. Outside, at their top, is at level 0."
  tab.type("Stairs go up to", "The right")
  expect text_of(tab, "#reach") == "They reach level -40."
  expect text_of(tab, "#problem") == "Hall is stairs, so the sofa can't start or end there."
  expect tab.is_disabled("Find a way in")
  enter(tab, "Steps", "31")
  tab.type("Stairs go up to", "Not stairs")
  expect tab.count(css("#reach, #problem")) == 0 and not tab.is_visible("Steps")
  tab.click("Undo")
  expect tab.value("Steps") == "3" and tab.value("Rise of each step") == "20"
}

test "the stairs name a landing that's at another level, until that's undone" {
  tab = open_stairs()
  expect text_of(tab, "#reach") == "They reach level 234."
  open_fields(tab, "Landing")
  enter(tab, "Floor level", "230")
  open_fields(tab, "Stairs")
  expect text_of(tab, "#reach") == "They reach level 234. Landing, at their top, is at level 230."
  tab.click("Undo")
  expect text_of(tab, "#reach") == "They reach level 234."
}

test "a bad number of steps, rise or level is refused, with no verdict, until Escape" {
  tab = open_stairs()
  (field, used, range, texts) = each(
    ("Steps", "13", "1 to 30", ["0", "31", "2.5"]),
    ("Rise of each step", "18", "1 to 40", ["0", "41", "17.5"]),
    ("Floor level", "0", "-2000 to 2000", ["-2001", "2001", "-"]),
  )

  for text in texts {
    enter(tab, field, text)
    tab.click("Find a way in")
    expect not tab.is_visible("Stop") and tab.value(field) == text
    expect text_of(tab, ".field-error") == "Enter a whole number from {range}."
    expect text_of(tab, "#problem") == "Check “{field}” for Stairs."
    tab.press_in(field, "escape")
    expect tab.value(field) == used and tab.count(css("#problem")) == 0
  }
}

test "refused steps stay in sight when another tab makes the stairs a room" {
  (tab, other) = (open_stairs(), open_tab("/"))
  enter(tab, "Steps", "31")
  open_fields(other, "Stairs")
  other.type("Stairs go up to", "Not stairs")
  enter(tab, "Steps", "12")
  expect text_of(tab, ".field-error") == "Make this room stairs first."
  tab.press("escape")
  expect not tab.is_visible("Steps") and tab.count(css("#problem")) == 0
}

test "a reload and a link both keep the stairs and the levels" {
  tab = open_stairs()
  enter(tab, "Steps", "12")
  tab.click("Copy a link")
  friend = open_tab("/#{tab.copied()?.cut('#').1 else ""}", browser: "friend")
  tab.reload()
  for it in [tab, friend] {
    open_fields(it, "Stairs")
    expect it.value("Stairs go up to") == "east"
    expect text_of(it, "#reach") == "They reach level 216. Landing, at their top, is at level 234."
  }
}

// The page wrote this before it had levels.
const old_plan = """
  \{"home":\{"rooms":[\{"name":"Outside","x":0,"y":0,"width":300,"depth":300,"height":400},
  \{"name":"Hall","x":312,"y":90,"width":360,"depth":120,"height":240}],"doors":[\{"name":
  "Front door","room":0,"side":"east","offset":105,"width":90,"height":203,"hinge":"near",
  "opens_inward":false}],"obstacles":[],"start":0,"goal":1},"sofa":\{"length":210,"depth":92,
  "height":84,"height_without_legs":74,"arm_height":58,"back_thickness":22}}
  """

test "an old link opens with every room at level 0, and gets its old route" {
  set_time_limit(120s)
  tab = open_tab("/#plan={codec.base64(old_plan)}")
  tab.set_frame_rate(5)
  for room in ["Outside", "Hall"] {
    open_fields(tab, room)
    expect tab.value("Floor level") == "0" and not tab.is_visible("Steps")
  }

  find_a_way(tab)
  tab.click("Go to the tightest moment")
  expect tab.attribute("Replay position", "max") == "214" and tab.value("Replay position") == "50"
  expect tab.attribute(css("#plan .mark"), "transform") == "translate(300 195)"
}
