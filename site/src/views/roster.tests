import test_tabs { BrowserTab, css }
import ../rules/fixtures { season_of }
import ../rules/season { Season }
import ../rules/shorthand { sail }
import ./helpers { drag, go_to, open_with, order_in, pits_of, small_club }

with test_tabs

fn roster_of(season: Season) -> BrowserTab {
  tab = open_with(season)
  go_to(tab, "Sailors")
  tab
}

fn groups_on(tab: BrowserTab) -> List<Text> {
  ["gold", "silver", "bronze", "ashore"].map(it => tab.texts(css(".{it} .name")).join(" "))
}

test "a new sailor joins a fleet, once" {
  tab = roster_of(season_of("AB"))
  tab.type("Name", "  ")
  expect tab.is_disabled("Add sailor")
  tab.type("Name", " Åse ")
  tab.type("Sail number", "US 12")
  tab.type("Fleet", "Silver")
  tab.click("Add sailor")
  expect tab.texts(css(".silver .sailor > *")) == ["Åse", "US 12"] and tab.value("Name") == ""
  expect tab.texts(css(".silver header small")) == ["1 of 8 berths"]
  tab.type("Name", "åse")
  tab.press_in("Name", "enter")
  expect tab.is_visible("The club already has a sailor of that name.")
  go_to(tab, "Race board")
  expect pits_of(tab, "silver") == "Åse"
}

test "a full fleet takes nobody, and the form keeps what was typed" {
  tab = roster_of(small_club())
  tab.type("Name", "Zed")
  tab.click("Add sailor")
  expect tab.has_text(css(".toast"), "Bronze is full.") and tab.value("Name") == "Zed"
  expect groups_on(tab) == ["A B C", "D E F", "G H I", ""]
}

test "sailors are dragged between fleets, unless they have raced or there's no berth" {
  var season = small_club()
  sail(edit season, "A")
  tab = roster_of(season)
  tab.resize(1360, 900)
  drag(tab, "D", css(".gold .members"))
  expect tab.has_text(css(".toasts"), "Gold is full.")
  drag(tab, "A", css(".ashore .members"))
  expect tab.has_text(css(".toasts"), "They already have a result in Gold")
  drag(tab, "B", css(".ashore .members"))
  drag(tab, "D", css(".gold .members"))
  expect groups_on(tab) == ["A C D", "E F", "G H I", "B"]
}

test "a sailor who has raced can be renamed, and one who hasn't can leave too" {
  var season = small_club()
  sail(edit season, "A")
  tab = roster_of(season)
  tab.click("Edit A")
  expect tab.is_disabled(css("dialog select"))
  tab.type(css("dialog label:first-of-type input"), "Ann")
  tab.click("Save")
  tab.click("Edit B")
  tab.type(css("dialog select"), "Silver")
  tab.click("Save")
  expect tab.has_text(css(".toast"), "Silver is full.")
  tab.type(css("dialog select"), "Not racing")
  tab.click("Save")
  go_to(tab, "Race board")
  expect order_in(tab, "gold") == "1 Ann" and pits_of(tab, "gold") == "C"
}
