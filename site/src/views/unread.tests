import json
import test_tabs { BrowserTab, css, open_tab }
import ../rules/fixtures { small_club }
import ./helpers { go_to }

with test_tabs

fn opened_on(text: Str) -> BrowserTab {
  tab = open_tab("/")
  tab.store(:unsent, "season", text)
  tab.reload()
  tab
}

fn warnings_in(tab: BrowserTab) -> Int { tab.count(css(".unread")) }

fn downloaded_from(tab: BrowserTab) -> List<Text> { tab.downloads().map(file => file.text()) }

test "an unreadable season outlasts changes and reloads, until it's discarded" {
  tab = opened_on(`{"club":`)
  expect tab.has_text(css(".unread"), "so this is the example")
  go_to(tab, "Sailors")
  tab.type("Name", "Zed")
  tab.click("Add sailor")
  expect tab.has_text(css(".unread"), "has been set aside")
  tab.reload()
  tab.click("Download its text")
  expect downloaded_from(tab) == [`{"club":`]
  tab.click("Discard it for good")
  expect warnings_in(tab) == 0
  tab.reload()
  go_to(tab, "Sailors")
  expect warnings_in(tab) == 0 and tab.is_visible("Edit Zed")
}

test "it's downloaded as it was stored, and can be discarded before any change" {
  text = each("", " Åse ⛵\r\n\t", `{"club":"X","sailors":[],"weekends":[]}`)
  tab = opened_on(text)
  tab.click("Download its text")
  expect downloaded_from(tab) == [text]
  tab.click("Discard it for good")
  expect warnings_in(tab) == 0
  tab.click("Add a race")
  tab.reload()
  expect warnings_in(tab) == 0 and tab.is_visible("Race 4")
}

test "a second unreadable season doesn't take the place of the first" {
  tab = opened_on("first")
  tab.click("Add a race")
  tab.store(:unsent, "season", "second")
  expect warnings_in(tab) == 2
  tab.click("Add a race")
  tab.reload()
  for _ in 0..2 {
    tab.click(css(".unread:first-child button", text: "Download its text"))
    tab.click(css(".unread:first-child button", text: "Discard it for good"))
  }

  expect downloaded_from(tab) == ["first", "second"] and warnings_in(tab) == 0
}

test "every tab keeps the warning, and loses it when one of them discards the text" {
  (first, second) = (opened_on("damaged"), open_tab("/"))
  first.click("Add a race")
  expect warnings_in(first) == 1 and warnings_in(second) == 1
  second.click("Discard it for good")
  expect warnings_in(first) == 0 and first.is_visible("Race 4")
}

test "a tab that slept doesn't discard the season that was saved in its place" {
  tab = opened_on("damaged")
  saved = json.encode(small_club())
  tab.store(:unsent, "season.unread", "damaged", is_heard: false)
  tab.store(:unsent, "season", saved, is_heard: false)
  tab.click("Discard it for good")
  expect warnings_in(tab) == 0 and tab.stored(:unsent, "season") == saved
}

test "the text isn't lost when there's no room to set it aside, and nor is the change" {
  tab = opened_on("damaged")
  tab.set_storage_full(true)
  tab.click("Add a race")
  tab.click("Download its text")
  expect downloaded_from(tab) == ["damaged"]
  tab.set_storage_full(false)
  tab.click("Discard it for good")
  expect warnings_in(tab) == 0 and tab.is_visible("Race 4")
}

test "a saved season that can't be read is reported, and set aside at the next save" {
  tab = opened_on("damaged")
  expect tab.has_text(css("main .alert"), "couldn't be read")
  tab.click("Add a race")
  expect tab.is_visible("Remove race 4") and tab.stored(:unsent, "season.unread") == "damaged"
}
