import random
import test_tabs { BrowserTab, css, open_tab }
import ../rules/chance
import ../rules/corrections
import ../rules/fixtures { eleven_after, move_on, small_club }
import ../rules/season { Season }
import ../rules/shorthand { id }
import ./helpers { fleets_on, go_to, go_to_weekend, mark, open_with, order_in, pits_of }

with test_tabs

const keeps_sailors = "Keep the rules, and the sailors in their proposed fleets"

fn warnings_on(tab: BrowserTab) -> List<Text> { tab.texts(css("dialog .alert")) }

test "a club starts its own season with no sailors, and every screen copes" {
  tab = open_tab("/")
  tab.click("Start your own")
  expect tab.is_disabled("Start the season")
  tab.type("Club name", "Pepin Runners")
  tab.click("Start the season")
  expect tab.texts(css("h1")) == ["Pepin Runners"] and tab.count(css(".name")) == 0
  for (screen, shows) in [
    ("Race board", "Nobody is in Gold this weekend."),
    ("Standings", "Gold hasn't raced this weekend."),
    ("Next fleets", "Nobody would be in Gold."),
  ] {
    go_to(tab, screen)
    expect tab.is_visible(shows)
  }

  tab.click("Undo")
  expect tab.texts(css("h1")) == ["Four Winds Ice Yacht Club"]
}

test "a new season can keep the sailors, in the fleets that they earned" {
  tab = open_with(small_club())
  for sailor in ["C", "A", "F"] { tab.click("Finish {sailor}") }
  tab.click("New season")
  tab.click("Start the season")
  go_to(tab, "Race board")
  expect order_in(tab, "gold") == "" and pits_of(tab, "gold") == "C B F"
}

test "a new season warns of an open protest while it keeps the sailors, and can still go ahead" {
  var season = eleven_after()
  season.cancel_weekend()
  season.record(0, 0, id('D'), :protest("Port and starboard"))
  tab = open_with(season)
  tab.click("New season")
  expect warnings_on(tab) == ["1 protest is still open, and would never be heard."]
  tab.click(keeps_sailors)
  expect warnings_on(tab) == []
  tab.click(keeps_sailors)
  tab.click("Start the season")
  expect fleets_on(tab) == ["A B D", "C E F H", "G I J K", ""]
}

test "a new season warns of a correction's moves until they're made" {
  tab = open_with(eleven_after())
  go_to_weekend(tab, 1)
  mark(tab, "D", "Disqualified")
  tab.click("New season")
  expect warnings_on(tab) == ["3 moves can still be made after a correction, and would be lost."]
  tab.click("Start the season")
  expect fleets_on(tab) == ["A B D", "C E F H", "G I J K", ""]
  for step in ["Undo", "Move 3 sailors", "New season"] { tab.click(step) }
  expect warnings_on(tab) == []
  tab.click("Start the season")
  expect fleets_on(tab) == ["A B E", "C F G H", "D I J K", ""]
}

// A made-up season with corrections and protests, whose latest weekend may be blank or part sailed.
fn with_loose_ends(seed: Int) -> Season {
  var season = chance.any_season(seed), rng = random.new(seed)
  for _ in 0..1 + rng.below(2) { move_on(edit season) }
  for _ in 0..rng.below(30) { chance.correct(edit season, edit rng) }
  season
}

// The protests on all of a season's sheets, and the sailors whom its corrections would really move.
fn at_stake(season: Season) -> (Int, Int) {
  lines = season.weekends.flat_map(it => it.races).flat_map(it => it.lines)
  var settled = copy season
  settled.redraw()
  (
    lines.count(it => it.protest is not none),
    season.latest().entries.count(it => settled.latest().fleet_of(it.sailor) != it.fleet),
  )
}

const seasons_tried = 16

test "a new season counts just the protests and moves that it would lose, from any weekend" {
  set_time_limit(120s)
  season = with_loose_ends(each(0..seasons_tried))
  (protests, moves) = at_stake(season)
  tab = open_with(season)
  go_to_weekend(tab, 1)
  tab.click("New season")
  expect warnings_on(tab).map(it => it.words().list()[..2].join(" "))
    == [protests.with_noun("protest", "protests"), moves.with_noun("move", "moves")].filter(
      it => not it.starts_with("0 ")
    )
  tab.click(keeps_sailors)
  expect warnings_on(tab) == []
}

test "those seasons have both, neither and each alone, and moves that can no longer be made" {
  seasons = List.filled_by(seasons_tried, seed => with_loose_ends(seed))
  expect Set.of(seasons.map(at_stake).map(it => (it.0 > 0, it.1 > 0))).size == 4
  expect seasons.any(it => 0 < at_stake(it).1 < corrections.shifts(it).size)
}
