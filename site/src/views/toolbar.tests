import test_tabs { css, open_tab }
import ../rules/fixtures { small_club }
import ./helpers { go_to, mark, open_with, order_in, pits_of }

with test_tabs

test "Undo goes back to where a change was made, and takes it back" {
  tab = open_with(small_club())
  expect tab.is_disabled("Undo") and tab.is_disabled("Redo")
  for sailor in ["B", "A"] { tab.click("Finish {sailor}") }
  go_to(tab, "Club rules")
  tab.click("Undo")
  expect order_in(tab, "gold") == "1 B"
  tab.press("ctrl+z")
  expect order_in(tab, "gold") == "" and tab.is_disabled("Undo")
  tab.press("ctrl+shift+z")
  tab.click("Redo")
  expect order_in(tab, "gold") == "1 B, 2 A"
}

test "a change that changes nothing isn't a step" {
  tab = open_with(small_club())
  mark(tab, "A", "Did not start")
  expect tab.is_disabled("Undo")
}

test "two tabs score one race together, and neither can undo the other's work" {
  first = open_with(small_club())
  second = open_tab("/")
  first.click("Finish C")
  second.click("Finish A")
  first.click("Finish B")
  expect order_in(second, "gold") == "1 C, 2 A, 3 B" and second.is_disabled("Undo")
  first.click("Undo")
  expect order_in(second, "gold") == "1 C, 2 A" and first.is_disabled("Undo")
}

test "a downloaded season opens in another browser" {
  tab = open_with(small_club())
  tab.click("Finish B")
  tab.click("Download the season")
  [file] = tab.downloads() else panic("there's one download")
  other = open_tab("/", browser: "phone")
  other.add_file("season.json", "application/json", file.text().bytes)
  other.type(css("input[type=file]"), "season.json")
  other.click("Open it")
  expect other.texts(css("h1")) == ["Test Club"] and order_in(other, "gold") == "1 B"
}

test "a file that isn't a season changes nothing" {
  tab = open_with(small_club())
  tab.add_file("notes.json", "application/json", `{"club":"X","sailors":[],"weekends":[]}`.bytes)
  tab.type(css("input[type=file]"), "notes.json")
  expect tab.has_text(css(".toasts"), "That file isn't a season")
    and pits_of(tab, "gold") == "A B C"
}

test "a saved season that can't be read is reported, and set aside at the next save" {
  tab = open_tab("/")
  tab.store(:unsent, "season", "damaged")
  tab.reload()
  expect tab.has_text(css("main .alert"), "couldn't be read")
  tab.click("Add a race")
  expect tab.is_visible("Remove race 4") and tab.stored(:unsent, "season.unread") == "damaged"
}

test "a club starts its own season with no sailors, and every screen copes" {
  tab = open_tab("/")
  tab.click("Start your own")
  expect tab.is_disabled("Start the season")
  tab.type("Club name", "Pepin Runners")
  tab.click("Start the season")
  expect tab.texts(css("h1")) == ["Pepin Runners"] and tab.count(css(".name")) == 0
  for (screen, shows) in [
    ("Race board", "Nobody is in Gold this weekend."),
    ("Standings", "Gold hasn't raced this weekend."),
    ("Next fleets", "Nobody would be in Gold."),
  ] {
    go_to(tab, screen)
    expect tab.is_visible(shows)
  }

  tab.click("Undo")
  expect tab.texts(css("h1")) == ["Four Winds Ice Yacht Club"]
}

test "a new season can keep the sailors, in the fleets that they earned" {
  tab = open_with(small_club())
  for sailor in ["C", "A", "F"] { tab.click("Finish {sailor}") }
  tab.click("New season")
  tab.click("Start the season")
  go_to(tab, "Race board")
  expect order_in(tab, "gold") == "" and pits_of(tab, "gold") == "C B F"
}
