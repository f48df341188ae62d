import test_tabs { css }
import ../rules/club { Berths, Settings }
import ../rules/fixtures { club_after, move_on, small_club }
import ../rules/season { Sailor }
import ../rules/shorthand { id }
import ./helpers { go_to, go_to_weekend, open_at, open_weekend, open_with, pits_of }

with test_tabs

test "opening a weekend puts the proposed fleets on a fresh board" {
  tab = open_at("Next fleets", club_after(["BAC FED HG"]))
  tab.click("Open weekend 2")
  expect tab.value("Date") == "2027-01-09"
    and tab.has_text(css("dialog"), "4 sailors change fleet.")
  tab.type("Date", "")
  expect tab.is_disabled("Draw the fleets")
  tab.type("Date", "2027-01-16")
  tab.type("Lake", " Green Lake ")
  tab.click("Draw the fleets")
  expect tab.texts(css(".weekend-tabs [aria-selected=true]")) == ["Weekend 2 Jan 16 · Green Lake"]
  expect ["gold", "silver", "bronze"].map(it => pits_of(tab, it)) == ["B A F", "C E H", "D G I"]
  go_to(tab, "Next fleets")
  expect tab.is_visible("Open weekend 3")
  go_to_weekend(tab, 1)
  expect tab.count(css(".lead button")) == 0
}

test "a weekend can be moved to another lake, or removed while it has no results" {
  tab = open_with(club_after(["BAC"]))
  open_weekend(tab, 2)
  tab.click("Edit weekend 2")
  tab.click("Remove this weekend")
  tab.click("Edit weekend 1")
  expect not tab.is_visible("Remove this weekend")
  tab.type("Lake", "Lake Pepin")
  tab.click("Save")
  expect tab.texts(css(".weekend-tabs [role=tab]")) == ["Weekend 1 Jan 2 · Lake Pepin"]
}

test "removing a weekend whose rules or roster were changed asks first, and says what's lost" {
  (changes_rules, changes_roster) = each((true, false), (false, true), (true, true))
  var season = small_club(), lost = List<Text>()
  move_on(edit season)
  if changes_rules {
    season.adopt(Settings {
      berths: Berths { gold: 4, silver: 3, bronze: 3 },
      exchange: 1,
      grace: none,
    })

    lost += ["Gold berths: 4", "Weekends a sailor may miss: any number"]
  }

  if changes_roster {
    season.assign(id('A'), none)
    season.assign(id('D'), :gold)
    season.add_sailor(Sailor { name: "J" }, :silver)
    lost += ["A was put in Not racing", "D was put in Gold", "J was put in Silver"]
  }

  tab = open_with(season)
  before = tab.stored(:unsent, "season")
  tab.click("Edit weekend 2")
  tab.click("Remove this weekend")
  expect tab.texts(css("dialog li")) == lost
  tab.click("Keep it")
  expect tab.stored(:unsent, "season") == before
  tab.click("Remove this weekend")
  tab.click("Remove it")
  expect tab.count(css(".weekend-tabs [role=tab]")) == 1 and tab.count(css("dialog, .toast")) == 0
}
