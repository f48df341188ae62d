import test_tabs { css }
import ../rules/fixtures { small_club }
import ./helpers { open_with }

with test_tabs

test "the desk says who moves as the results come in" {
  tab = open_with(small_club())
  expect tab.is_visible("Nobody changes fleet after this weekend.")
  for sailor in ["B", "A", "F"] { tab.click("Finish {sailor}") }
  expect tab.texts(css(".movers li"))
    == ["A 2nd in Gold Down to Silver", "F 1st in Silver Up to Gold"]
  tab.click("See the next fleets")
  expect tab.is_visible("Open weekend 2")
}
