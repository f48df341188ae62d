import test_tabs { BrowserTab, css, role }
import ../rules/fixtures { club_after, season_of, small_club }
import ../rules/season { Sailor }
import ../rules/shorthand { id, sail }
import ./helpers { go_to, open_at, open_with }

with test_tabs

// Opens a sailor's working from the standings, and returns what each of its steps says.
fn steps_for(tab: BrowserTab, sailor: Str) -> List<Text> {
  go_to(tab, "Standings")
  tab.click(role(:button, sailor))
  tab.texts(css(".steps > li > p"))
}

fn working_for(sailor: Str, orders: [Str]) -> BrowserTab {
  var season = season_of("ABCDE FG")
  for order in orders { sail(edit season, order) }
  tab = open_at("Standings", season)
  tab.click(role(:button, sailor))
  tab
}

test "a score is worked out from the finishes to the next fleet" {
  tab = working_for("A", ["ABC", "BCA!", "BA-", "BCA*", "BC"])
  expect tab.texts(css(".race")) == [
    "Race 1 Finished 1st 1",
    "Race 2 Disqualified: 3 starters + 1 4",
    "Race 3 Retired: 2 starters + 1 3",
    "Race 4 On duty: (1 + 4 + 3) ÷ 3 2 2/3",
    "Race 5 Did not start: 5 in the fleet + 1 6",
  ]

  expect tab.texts(css(".steps > li > p")) == [
    "With one drop for every 4 races, 5 races drop the 6 from race 5. A disqualification can't be dropped.",
    "1 + 4 + 3 + 2 2/3 = 10 2/3",
    "3rd of the 3 who sailed.",
    "3rd in Gold. That's a relegation place, so they go down to Silver.",
  ]
}

test "disqualifications may leave nothing to drop, and so may the club's rules" {
  var season = small_club()
  for _ in 0..4 { sail(edit season, "A!BC") }
  tab = open_with(season)
  expect steps_for(tab, "A")[..2] == [
    "With one drop for every 4 races, 4 races drop nothing. A disqualification can't be dropped.",
    "4 + 4 + 4 + 4 = 16",
  ]

  tab.click("Close")
  go_to(tab, "Club rules")
  tab.type("Dropped scores", "Every race counts")
  tab.click("Save the rules")
  expect steps_for(tab, "B")[..2] == ["The club counts every race.", "1 + 1 + 1 + 1 = 4"]
}

test "two drops are both named, and are the earliest of the worst" {
  var season = small_club()
  for race in 0..8 {
    sail(edit season, if race < 5 { "ABC" } else { "BAC" })
  }

  expect steps_for(open_with(season), "A")[..2] == [
    "With one drop for every 4 races, 8 races drop the 2 from race 6 and the 2 from race 7.",
    "1 + 1 + 1 + 1 + 1 + 2 = 7",
  ]
}

test "a winner who stays is told whether that's for want of a berth or of a finish" {
  expect steps_for(open_with(club_after(["FED"])), "F").last()
    == "1st in Silver, but Gold is full. A fleet is never overfilled, so they stay in Silver."
  expect steps_for(open_with(club_after(["D!"])), "D").last()
    == "1st in Silver, but finished no race. Going up needs a finish, so they stay in Silver."
}

test "a sailor's own ties are shown, and nobody else's" {
  tab = working_for("D", ["ABCD", "BADC"])
  expect tab.texts(css("dialog summary")) == ["D beats C Tied on 7, decided by race 2"]
  expect tab.is_visible("Nothing is dropped until 4 races have been sailed.")
  tab.click("Close")
  expect tab.count(css("dialog")) == 0
}

test "an absentee is told of the absence rule" {
  expect working_for("E", ["AB"]).texts(css(".steps > li > p")) == [
    "Started no race, so isn't ranked.",
    "Missed the weekend. Under the absence rule they keep their berth in Gold.",
  ]
}

test "duty with no race to average has no figure" {
  tab = working_for("C", ["ABC*", "AB", "ABC*", "ABC*"])
  expect tab.texts(css(".race"))[..2]
    == ["Race 1 On duty, with no race to average", "Race 2 Did not start: 5 in the fleet + 1 6"]
  expect tab.count(css(".race.dropped")) == 0
}

test "a missed race shows the size that it was scored by, and a later arrival isn't an absentee" {
  var season = season_of("ABCD")
  for order in ["ABC", "BC"] { sail(edit season, order) }
  for sailor in ["J", "K"] { season.add_sailor(Sailor { name: sailor }, :gold) }
  season.assign(id('D'), none)
  tab = open_at("Standings", season)
  tab.click(role(:button, "A"))
  expect tab.texts(css(".race"))[1] == "Race 2 Did not start: 4 in the fleet + 1 5"
  tab.click("Close")
  tab.click(role(:button, "J"))
  expect tab.is_visible(
    "Joined Gold after the racing began. That isn't an absence, so they stay in Gold."
  )
}
