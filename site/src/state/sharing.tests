import test_tabs { open_tab }
import ../rules/fixtures { two_rooms }
import ../visits { open_with, text_of }

with test_tabs

fn shared_address() -> Text {
  tab = open_with(two_rooms(77))
  tab.click("Copy a link")
  "/#{tab.copied()?.cut('#').1 else ""}"
}

test "a link opens the same home and sofa in a friend's browser" {
  friend = open_tab(shared_address(), browser: "friend")
  expect text_of(friend, ".door-width") == "77"
  expect text_of(friend, ".question") == "Will a 160 × 90 × 80 cm sofa get from Porch to Den?"
  expect not friend.address().contains("plan")
}

test "a link asks before it replaces someone's own plan" {
  address = shared_address()
  friend = open_tab("/", browser: "friend")
  friend.click("Examples")
  friend.click("Cottage with low ceilings")
  friend.visit(address)
  (choice, widths) = each(("Keep mine", "76 | 84"), ("Open it", "77"))
  friend.click(choice)
  expect text_of(friend, ".door-width") == widths
}

test "a link that's cut short is reported" {
  friend = open_tab(shared_address().first_bytes(90), browser: "friend")
  expect friend.is_visible("That link is damaged, so its plan couldn’t be opened.")
}
