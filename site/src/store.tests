// Two tabs share one saved season, and neither may erase what the other has saved.
import json
import test_tabs { BrowserTab, css }
import ./rules/shorthand { sail }
import ./views/helpers { open_with, order_in, small_club }

with test_tabs

fn saved_in(tab: BrowserTab) -> Season? {
  json.try_decode<Season>(try tab.stored(:unsent, "season"))
}

// A tab that's frozen, or in the back/forward cache, isn't told of another tab's saves.
fn save_unheard(tab: BrowserTab, season: Season) {
  tab.store(:unsent, "season", json.encode(season), is_heard: false)
}

test "a tab that slept through a race doesn't erase it, and goes on from there" {
  tab = open_with(small_club())
  var later = small_club()
  sail(edit later, "CA DEF GHI")
  save_unheard(tab, later)
  tab.click("Finish B")
  expect order_in(tab, "gold") == "1 C, 2 A" and saved_in(tab) == later
  expect tab.has_text(css(".toasts"), "another tab")
  tab.click("Finish B")
  tab.reload()
  expect order_in(tab, "gold") == "1 C, 2 A, 3 B" and order_in(tab, "silver") == "1 D, 2 E, 3 F"
}
