import test_tabs { open_tab }
import ./helpers { go_to, mark, open_with, order_in, small_club }

with test_tabs

test "Undo goes back to where a change was made, and takes it back" {
  tab = open_with(small_club())
  expect tab.is_disabled("Undo") and tab.is_disabled("Redo")
  for sailor in ["B", "A"] { tab.click("Finish {sailor}") }
  go_to(tab, "Club rules")
  tab.click("Undo")
  expect order_in(tab, "gold") == "1 B"
  tab.press("ctrl+z")
  expect order_in(tab, "gold") == "" and tab.is_disabled("Undo")
  tab.press("ctrl+shift+z")
  tab.click("Redo")
  expect order_in(tab, "gold") == "1 B, 2 A"
}

test "a change that changes nothing isn't a step" {
  tab = open_with(small_club())
  mark(tab, "A", "Did not start")
  expect tab.is_disabled("Undo")
}

test "two tabs score one race together, and neither can undo the other's work" {
  first = open_with(small_club())
  second = open_tab("/")
  first.click("Finish C")
  second.click("Finish A")
  first.click("Finish B")
  expect order_in(second, "gold") == "1 C, 2 A, 3 B" and second.is_disabled("Undo")
  first.click("Undo")
  expect order_in(second, "gold") == "1 C, 2 A" and first.is_disabled("Undo")
}
