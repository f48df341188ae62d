import test_tabs { BrowserTab, css, role }
import ../rules/fixtures { season_of, two_weekends }
import ../rules/season { Sailor, Season }
import ../rules/shorthand { id, sail }
import ./helpers { go_to, go_to_weekend, open_with }

with test_tabs

// Letter paper, less margins of half an inch, in pixels.
const letter_width = 720

fn standings_of(season: Season, weekend: Int) -> BrowserTab {
  tab = open_with(season)

  // A test's tabs share one device, which an earlier one may have left printing.
  tab.set_printing(false)
  tab.resize(1360, 900)
  go_to(tab, "Standings")
  if weekend < season.weekends.size { go_to_weekend(tab, weekend) }
  tab
}

fn print_from(tab: BrowserTab) -> BrowserTab {
  tab.click("Print the sheet")
  tab.resize(letter_width, 960)
  tab.set_printing(true)
  tab
}

fn sheet_of(season: Season, weekend: Int) -> BrowserTab {
  print_from(standings_of(season, weekend))
}

fn protest_against_g() -> Season {
  var season = two_weekends()
  season.record(1, 0, id('G'), :protest("Tacked too close"))
  season
}

test "the sheet has the weekend, every score in rank order, each tie and a key, and no controls" {
  var season = season_of("ABCDE FG")
  for order in ["ABCD", "BC!AD-", "CDBA*", "CBAD"] { sail(edit season, order) }
  season.rename(id('B'), Sailor { name: "B", sail: "US 5120" })
  tab = sheet_of(season, 1)
  expect tab.texts(css("header")) == ["Test Club Weekend 1 · January 2, 2027 · Lake Mendota"]
  expect tab.texts(css(".standings tr")) == [
    "# Sailor Sail R1 R2 R3 R4 Total Net",
    "1 B US 5120 2 1 (3) 2 8 5",
    "2 A 1 2 AVG 2 (3) 8 5",
    "3 C (3) DSQ 5 1 1 10 7",
    "4 D 4 (RET 5) 2 4 15 10",
    "– E (DNS 6) DNS 6 DNS 6 DNS 6 – –",
  ]

  expect tab.texts(css(".standings p")) == [
    "B beats A. Tied on 5, decided by race 4.",
    "Silver didn't race this weekend.",
    "Bronze didn't race this weekend.",
  ]

  expect tab.has_text(css(".key"), "RET is retired") and tab.texts(css("button, [role=tab]")) == []
  tab.set_printing(false)
  expect tab.is_visible("Print the sheet") and not tab.is_visible(css(".printout"))
}

test "a sheet is provisional for the protests of its own weekend and earlier ones" {
  var season = protest_against_g()
  expect not sheet_of(season, 1).is_visible("Provisional")
  expect sheet_of(season, 2).texts(css(".provisional > *"))
    == ["Provisional", "Open protest against G, weekend 2, race 1: Tacked too close"]
  season.record(1, 0, id('G'), :dismiss)
  season.record(0, 0, id('A'), :protest(""))
  expect sheet_of(season, 2).texts(css(".provisional > *"))
    == ["Provisional", "Open protest against A, weekend 1, race 1"]
}

test "sorting the standings on the screen changes no sheet" {
  weekend = each(1, 2)
  unsorted = sheet_of(protest_against_g(), weekend).texts(css(".printout"))
  tab = standings_of(protest_against_g(), weekend)
  for _ in 0..2 { tab.click(css(".bronze th button", text: "Net")) }
  expect tab.texts(css(".bronze .link"))[0] == if weekend == 1 { "I" } else { "H" }
  expect unsorted.size == 1 and print_from(tab).texts(css(".printout")) == unsorted
}

test "the browser's own Print gives the sheet in Standings, and the page on any other screen" {
  tab = standings_of(two_weekends(), 2)
  tab.set_printing(true)
  expect tab.is_visible(css(".printout")) and not tab.is_visible(css("main"))
  tab.set_printing(false)
  go_to(tab, "Season")
  tab.set_printing(true)
  expect tab.is_visible(css("main")) and not tab.is_visible(css(".printout"))
}
