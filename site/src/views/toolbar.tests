import test_tabs { css, open_tab }
import ../rules/fixtures { small_club }
import ./helpers { go_to, mark, open_with, order_in, pits_of }

with test_tabs

test "Undo goes back to where a change was made, and takes it back" {
  tab = open_with(small_club())
  expect tab.is_disabled("Undo") and tab.is_disabled("Redo")
  for sailor in ["B", "A"] { tab.click("Finish {sailor}") }
  go_to(tab, "Club rules")
  tab.click("Undo")
  expect order_in(tab, "gold") == "1 B"
  tab.press("ctrl+z")
  expect order_in(tab, "gold") == "" and tab.is_disabled("Undo")
  tab.press("ctrl+shift+z")
  tab.click("Redo")
  expect order_in(tab, "gold") == "1 B, 2 A"
}

test "Undo takes back just the last 200 changes" {
  set_time_limit(120s)
  tab = open_with(small_club())
  tab.click("Finish A")
  for _ in 0..100 {
    tab.click("Add a race")
    tab.click("Remove race 2")
  }

  for _ in 0..200 {
    expect not tab.is_disabled("Undo")
    tab.click("Undo")
  }

  expect tab.is_disabled("Undo") and order_in(tab, "gold") == "1 A"
}

test "a change that changes nothing isn't a step" {
  tab = open_with(small_club())
  mark(tab, "A", "Did not start")
  expect tab.is_disabled("Undo")
}

test "a downloaded season opens in another browser" {
  tab = open_with(small_club())
  tab.click("Finish B")
  tab.click("Download the season")
  [file] = tab.downloads() else panic("there's one download")
  other = open_tab("/", browser: "phone")
  other.add_file("season.json", "application/json", file.text().bytes)
  other.type(css("input[type=file]"), "season.json")
  other.click("Open it")
  expect other.texts(css("h1")) == ["Test Club"] and order_in(other, "gold") == "1 B"
}

test "a file that isn't a season changes nothing" {
  tab = open_with(small_club())
  tab.add_file("notes.json", "application/json", `{"club":"X","sailors":[],"weekends":[]}`.bytes)
  tab.type(css("input[type=file]"), "notes.json")
  expect tab.has_text(css(".toasts"), "That file isn't a season")
    and pits_of(tab, "gold") == "A B C"
}
