import test_tabs { BrowserTab, css }
import ../rules/fixtures { club_after, eleven_after, move_on }
import ../rules/season { Season }
import ../rules/shorthand { id, sail }
import ./helpers { fleets_on, go_to, go_to_weekend, mark, open_at, open_with, pits_of }

with test_tabs

fn proposed_after(order: Str) -> BrowserTab { open_at("Next fleets", club_after([order])) }

test "each sailor is listed in their next fleet, with the reason" {
  tab = proposed_after("BAC FED HG")
  expect tab.texts(css(".gold li"))
    == ["B 1st in Gold", "A 2nd in Gold", "F 1st in Silver Up to Gold"]
  expect tab.texts(css(".silver li"))
    == ["C 3rd in Gold Down to Silver", "E 2nd in Silver", "H 1st in Bronze Up to Silver"]
  expect tab.texts(css(".bronze li"))
    == ["D 3rd in Silver Down to Bronze", "G 2nd in Bronze", "I Missed the weekend"]
}

test "a winner who finds no berth is told so" {
  tab = proposed_after("FED")
  expect tab.texts(css(".silver li")) == [
    "F 1st in Silver, but Gold is full No berth",
    "E 2nd in Silver",
    "D 3rd in Silver, but Bronze is full No berth",
  ]

  expect tab.texts(css(".gold li small")) == List.filled(3, Text("Gold hasn't raced"))
  expect tab.texts(css(".fleet-heading small")) == List.filled(3, Text("3 of 3 berths"))
}

test "a disqualified starter stays for want of a finish, and frees no berth" {
  tab = proposed_after("ABC D! GHI")
  expect tab.texts(css(".silver li"))[0] == "D 1st in Silver, but finished no race"
  expect tab.texts(css(".gold li"))[2] == "C 3rd in Gold, but Silver is full No berth"
  expect tab.texts(css(".bronze li"))[0] == "G 1st in Bronze, but Silver is full No berth"
  expect tab.count(css(".move.up, .move.down")) == 0
}

test "a second missed weekend sends a sailor down" {
  tab = open_at("Next fleets", club_after(["B DEF", "BC DEF"]))
  expect tab.texts(css(".silver li"))[0] == "A Missed 2 weekends in a row Down to Silver"
}

fn row_of_a(tab: BrowserTab) -> Text {
  tab.texts(css(".fleet-card li")).filter(it => it.starts_with("A ")).join("")
}

// A stayed home on weekend 1, and weekend 2 has just been opened with ABD, CEFH and GIJK.
fn after_one_miss() -> Season { eleven_after(orders: ["BC DEFG HIJK"]) }

test "a correction across bad ice doesn't wipe out a missed weekend" {
  var season = after_one_miss()
  sail(edit season, "BD CEFH GIJK")
  for _ in 0..2 { move_on(edit season) }
  tab = open_with(season)
  expect pits_of(tab, "silver").has('A')
  go_to_weekend(tab, 1)
  mark(tab, "A", "On duty")
  tab.click("Move 2 sailors")
  go_to_weekend(tab, 4)
  for sailor in "BCDEFGHIJK".chars { tab.click("Finish {sailor}") }
  go_to(tab, "Next fleets")
  expect row_of_a(tab) == "A Missed 2 weekends in a row Down to Silver"
  expect fleets_on(tab) == ["B C D", "A E F H", "G I J K"]
}

// Gives weekend 2 these results, and has A stay home in Gold on weekend 3.
fn missed_again(take season: Season, second_weekend: Str) -> BrowserTab {
  sail(edit season, second_weekend)
  move_on(edit season)
  season.assign(id('A'), :gold)
  sail(edit season, "BD CEFH GIJK")
  open_at("Next fleets", season)
}

test "being in Not racing wipes out a missed weekend only if some fleet raced" {
  var season = after_one_miss()
  season.assign(id('A'), none)
  tab = missed_again(season, "")
  expect row_of_a(tab) == "A Missed 2 weekends in a row Down to Silver"
  expect fleets_on(tab) == ["B D C", "A E F G", "H I J K"]
  expect row_of_a(missed_again(season, "GIJK")) == "A Missed the weekend"
}

test "duty on a weekend of bad ice starts the count of missed weekends again" {
  tab = missed_again(after_one_miss(), "A*")
  expect row_of_a(tab) == "A Missed the weekend"
  expect fleets_on(tab) == ["B A C", "D E F G", "H I J K"]
}

test "a weekend that was drawn without a missed weekend shows as a correction, and moves nobody" {
  // Duty that's erased after the draw leaves just what an earlier version would have saved.
  var season = eleven_after(orders: ["A*BC DEFG HIJK"])
  season.assign(id('A'), none)
  move_on(edit season)
  season.assign(id('A'), :gold)
  sail(edit season, "BD CEFH GIJK")
  move_on(edit season)
  season.record(0, 0, id('A'), :erase)
  tab = open_with(season)
  expect pits_of(tab, "gold") == "B A C"
  expect tab.texts(css(".shifts li p"))
    == ["D would have been in Gold.", "A would have been in Silver."]
  tab.click("Move 2 sailors")
  expect pits_of(tab, "gold") == "B D C"
}
