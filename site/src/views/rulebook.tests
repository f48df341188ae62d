import json
import test_tabs { BrowserTab, css, open_tab }
import ../rules/club { Berths, Fleet, Settings }
import ../rules/fixtures { eleven_after, move_on, season_of, small_club }
import ../rules/shorthand { sail }
import ./helpers { go_to, go_to_weekend, nets_on, open_at, open_weekend, open_with, saved_in }

with test_tabs

// Both weekends have two races in Gold.
fn rules_on_second_weekend() -> BrowserTab {
  var season = small_club()
  for order in ["ABC", "BAC"] { sail(edit season, order) }
  move_on(edit season)
  for order in ["ABC", "BA!C"] { sail(edit season, order) }
  open_at("Club rules", season)
}

test "the stated rules follow the settings" {
  tab = rules_on_second_weekend()
  expect tab.is_disabled("Save the rules")
  expect tab.has_text(css(".absence"), "After missing 2 weekends in a row they go down a fleet")
  expect tab.has_text(
    css(".scoring"),
    "For every 4 races, a sailor drops their worst score, but never",
  )
  tab.type("Club name", "Pepin Runners")
  tab.type("Promotion and relegation", "3 up and 3 down")
  tab.type("Dropped scores", "Every race counts")
  tab.type("Weekends a sailor may miss", "Any number")
  tab.click("Save the rules")
  expect tab.texts(css("h1")) == ["Pepin Runners"] and tab.is_visible("Every race counts.")
  expect tab.has_text(css(".absence"), "however long they're away")
  expect tab.has_text(css(".promotion"), "The top 3 in a fleet can go up, and the bottom 3 down.")
  expect tab.is_disabled("Save the rules")
}

test "the stated rules cover no promotion, no grace and a disqualification that can be dropped" {
  tab = open_at("Club rules", small_club())
  tab.type("Promotion and relegation", "Nobody moves on results")
  tab.type("Weekends a sailor may miss", "None")
  tab.click("A disqualification can be dropped")
  tab.click("Save the rules")
  expect tab.is_visible("Nobody changes fleet on their results.")
  expect tab.has_text(css(".absence"), "After missing a weekend they go down a fleet")
  expect tab.has_text(css(".scoring"), "a sailor drops their worst score, even a disqualification.")
}

test "new settings rescore the latest weekend, and no earlier one" {
  tab = rules_on_second_weekend()
  tab.type("Dropped scores", "One for every 2 races")
  tab.click("A disqualification can be dropped")
  tab.click("Save the rules")
  go_to(tab, "Standings")
  expect tab.texts(css(".gold .dropped")) == ["(2)", "(DSQ 4)", "(3)"]
  go_to_weekend(tab, 1)
  expect tab.count(css(".gold .dropped")) == 0
}

test "berths are refused if they aren't a number, or are too few for the fleet" {
  tab = rules_on_second_weekend()
  for typed in ["", "0", "lots"] {
    tab.type("Silver berths", typed)
    expect tab.is_disabled("Save the rules")
      and tab.is_visible("Each fleet needs from 1 to 99 berths.")
  }

  tab.type("Silver berths", "2")
  tab.click("Save the rules")
  expect tab.has_text(css(".toasts"), "Silver has more sailors than that.")
  tab.type("Silver berths", "5")
  tab.click("Save the rules")
  tab.click("Change the berths")
  go_to(tab, "Sailors")
  expect tab.texts(css(".fleet-heading small"))[..3]
    == ["3 of 3 berths", "3 of 5 berths", "3 of 3 berths"]
}

test "an earlier weekend is still explained by the rules that it was sailed under" {
  tab = rules_on_second_weekend()
  tab.type("Dropped scores", "Every race counts")
  tab.type("Gold berths", "9")
  tab.click("Save the rules")
  tab.click("Change the berths")
  go_to(tab, "Next fleets")
  expect tab.texts(css(".gold .fleet-heading small")) == ["3 of 9 berths"]
  go_to_weekend(tab, 1)
  expect tab.texts(css(".gold .fleet-heading small")) == ["3 of 3 berths"]
  go_to(tab, "Standings")
  tab.click(css(".link", text: "A"))
  expect tab.is_visible("Nothing is dropped until 4 races have been sailed.")
}

test "whoever a thin turnout spares is told both numbers, until the switch is turned off" {
  var season = season_of("ABCDEFGH")
  sail(edit season, "ABC")
  tab = open_at("Next fleets", season)
  expect tab.texts(css(".gold li"))[2] == "C 3rd in Gold, but only 3 of 8 started"
  go_to(tab, "Club rules")
  switch = "Nobody who sailed goes down if fewer than half started"
  expect tab.is_checked(switch) and tab.has_text(css(".promotion"), "fewer than half")
  tab.click(switch)
  tab.click("Save the rules")
  expect not tab.has_text(css(".promotion"), "fewer than half")
  tab.reload()
  go_to(tab, "Next fleets")
  expect tab.texts(css(".silver li")) == ["C 3rd in Gold Down to Silver"]
}

test "the championship's drops are saved by themselves, and the form follows an Undo" {
  tab = rules_on_second_weekend()
  tab.type("Championship drops", "None")
  tab.click("Save the rules")
  expect tab.has_text(css(".championship"), "No weekend is dropped.")
  tab.click("Undo")
  expect tab.has_text(css(".championship"), "For every 3 weekends that count")
  expect tab.is_disabled("Save the rules")
}

// Both weekends have finished in order.
fn rules_after_racing() -> BrowserTab {
  var season = eleven_after()
  sail(edit season, "ABD CEFH GIJK")
  open_with(season)
}

fn save_gold_berths(tab: BrowserTab, berths: Int) {
  go_to(tab, "Club rules")
  tab.type("Gold berths", "{berths}")
  tab.click("Save the rules")
}

fn has_net(tab: BrowserTab, sailor: Str, net: Int) -> Bool {
  go_to(tab, "Championship")
  nets_on(tab).contains(" {sailor} {net},")
}

test "new berths for a weekend that has had racing are saved only once the scorer agrees" {
  tab = rules_after_racing()
  save_gold_berths(tab, 6)
  expect tab.texts(css("dialog p")) == [
    "This weekend's championship scores go by its berths, so changing them rescores it.",
    "Opening the next weekend first leaves those scores alone.",
  ]

  tab.click("Cancel")
  expect tab.is_disabled("Undo") and has_net(tab, "C", 7)
  save_gold_berths(tab, 6)
  tab.click("Change the berths")
  expect tab.is_visible("The rules are saved.") and has_net(tab, "C", 10)
  tab.click("Undo")
  expect tab.is_disabled("Undo") and has_net(tab, "C", 7)
}

test "too few berths, other settings and the next weekend's berths need no question" {
  tab = rules_after_racing()
  save_gold_berths(tab, 2)
  expect tab.count(css("dialog")) == 0 and tab.has_text(css(".toasts"), "Gold has more sailors")
  tab.type("Gold berths", "3")
  tab.type("Dropped scores", "Every race counts")
  tab.click("Save the rules")
  expect tab.count(css("dialog")) == 0 and tab.is_visible("Every race counts.")
  open_weekend(tab, 3)
  save_gold_berths(tab, 6)
  expect tab.count(css("dialog")) == 0 and tab.is_disabled("Save the rules")
  expect has_net(tab, "C", 7)
}

test "the question about berths closes if another tab opens the next weekend" {
  first = rules_after_racing()
  second = open_tab("/")
  save_gold_berths(first, 6)
  open_weekend(second, 3)
  expect first.count(css("dialog")) == 0 and first.has_text(css(".toasts"), "another tab")
  expect first.value("Gold berths") == "6" and saved_in(first)?.latest().settings.berths.gold == 3
}

test "no berths that a weekend is scored by are changed unasked, and nothing else asks" {
  set_time_limit(120s)
  (results, has_raced) =
    each(("", false), ("A* C* G*", false), ("A", true), ("C-", true), ("G!", true))
  var before = eleven_after()
  before.adopt(Settings {
    ..before.latest().settings,
    berths: Berths { gold: 4, silver: 5, bronze: 5 },
  })

  sail(edit before, results)
  tab = open_with(before)

  // Each fleet has one berth to spare. The club's name is changed along with them.
  for fleet in Fleet.all {
    for added in [-2, -1, 0, 1] {
      tab.store(:unsent, "season", json.encode(before))
      tab.reload()
      go_to(tab, "Club rules")
      berths = Int(before.latest().settings.berths.of(fleet)) + added
      tab.type("{fleet.title} berths", "{berths}")
      tab.type("Club name", "Pepin Runners")
      tab.click("Save the rules")
      is_asked = tab.count(css("dialog")) == 1
      expect is_asked == (has_raced and added.abs() == 1)
      expect (saved_in(tab) == before) == (is_asked or added == -2)
      if added == -2 { continue }
      if is_asked { tab.click("Change the berths") }
      after = saved_in(tab) else panic("the season was saved")
      expect after.club == "Pepin Runners" and after.latest().settings.berths.of(fleet) == berths
    }
  }
}
