import test_tabs { css }
import ../rules/fixtures { club_after, move_on, season_of }
import ../rules/season { Season }
import ../rules/shorthand { id }
import ./helpers { open_at }

with test_tabs

// H wins Bronze and then Silver. On the second weekend, A is away.
fn rise_of_h() -> Season { club_after(["ABC DEF HGI", "DB HEC GFI"]) }

// The bands are 86 high and 6 apart, from 44 down, with a row every 24 from 19 into each.
test "the best climber is followed, from Bronze through Silver to Gold" {
  tab = open_at("Season", rise_of_h())
  expect tab.texts(css(".story")) == ["H: 1st in Bronze → 1st in Silver → Gold next"]
  expect tab.attribute(css(".followed .leg:not(.proposed)"), "d")
    == "M170 247C410 247 410 155 650 155"
  expect tab.attribute(css(".followed .leg.proposed"), "d") == "M650 155C890 155 890 111 1130 111"
  expect tab.attribute(css(".followed .stop.silver"), "transform") == "translate(650 155)"
  expect (tab.count(css(".leg")), tab.count(css(".leg.up")), tab.count(css(".leg.down")))
    == (18, 4, 4)
}

test "another sailor can be followed, and their absence is a hollow dot" {
  tab = open_at("Season", rise_of_h())
  tab.type("Follow", "A")
  expect tab.texts(css(".story")) == ["A: 1st in Gold → no starts in Gold → Gold next"]
  expect tab.texts(css(".followed .stop text")) == ["1"]
    and tab.count(css(".followed .hollow")) == 2
}

test "a correction leaves the track alone, and rings the fleet that it would have given" {
  var season = rise_of_h()
  season.record(0, 0, id('H'), :mark(:disqualified))
  tab = open_at("Season", season)
  expect tab.texts(css(".story")) == ["H: 3rd in Bronze → 1st in Silver → Gold next"]
  expect tab.count(css(".not-taken")) == 2
  expect tab.attribute(css(".followed .not-taken circle"), "cy") == "283"
}

test "a track is broken while its sailor is in no fleet" {
  var season = season_of("A")
  move_on(edit season)
  season.assign(id('A'), none)
  move_on(edit season)
  season.assign(id('A'), :silver)
  tab = open_at("Season", season)
  expect tab.count(css(".stop")) == 3 and tab.count(css(".leg")) == 1
}

test "a club with no sailors has no chart" {
  expect open_at("Season", season_of(""))
    .is_visible("Add some sailors, and their tracks will appear here.")
}
