import codec
import json
import test_tabs { open_tab }
import ../rules/fixtures { empty_rooms, three_seater, two_rooms }
import ../visits { open_first_page, open_with, text_of }

with test_tabs

fn shared_address() -> Text {
  tab = open_with(two_rooms(77))
  tab.click("Copy a link")
  "/#{tab.copied()?.cut('#').1 else ""}"
}

test "a link opens the same home and sofa in a friend's browser" {
  friend = open_tab(shared_address(), browser: "friend")
  expect text_of(friend, ".door-width") == "77"
  expect text_of(friend, ".question") == "Will a 160 × 90 × 80 cm sofa get from Porch to Den?"
  expect not friend.address().contains("plan")
}

test "a link asks before it replaces someone's own plan" {
  address = shared_address()
  friend = open_tab("/", browser: "friend")
  friend.click("Examples")
  friend.click("Cottage with low ceilings")
  friend.visit(address)
  (choice, widths) = each(("Keep mine", "76 | 84"), ("Open it", "77"))
  friend.click(choice)
  expect text_of(friend, ".door-width") == widths
}

test "a link that's cut short is reported" {
  friend = open_tab(shared_address().first_bytes(90), browser: "friend")
  expect friend.is_visible("That link is damaged, so its plan couldn’t be opened.")
}

test "a link with a size that's out of range is reported, and leaves the home as it was" {
  (width, length, is_damaged) =
    each((2001, 210, true), (360, 401, true), (2000, 210, false), (360, 400, false))
  plan = json.encode(Project { home: empty_rooms, sofa: three_seater })
    .replace(`"width":360`, `"width":` + "{width}")
    .replace(`"length":210`, `"length":` + "{length}")
  tab = open_first_page()
  tab.visit("/#plan={codec.base64(plan)}")
  expect tab.is_visible("That link is damaged, so its plan couldn’t be opened.") == is_damaged
  expect text_of(tab, ".room-size")
    == if is_damaged { "280 × 240 | 420 × 108 | 420 × 310" } else { "300 × 300 | {width} × 120" }
  expect text_of(tab, ".question")
    .starts_with("Will a {if is_damaged { 210 } else { length }} × 92")
}
