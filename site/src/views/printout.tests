import test_tabs { BrowserTab, css }
import ../rules/club { Berths, Settings }
import ../rules/fixtures { club_after, duty_rota, move_on, season_of, twelve_races, two_weekends }
import ../rules/season { Sailor, Season }
import ../rules/shorthand { id, sail }
import ./helpers { go_to, go_to_weekend, nets_on, open_with }

with test_tabs

// Letter paper, less margins of half an inch, in pixels.
const letter_width = 720

fn standings_of(season: Season, weekend: Int) -> BrowserTab {
  tab = open_with(season)

  // A test's tabs share one device, which an earlier one may have left printing.
  tab.set_printing(false)
  tab.resize(1360, 900)
  go_to(tab, "Standings")
  if weekend < season.weekends.size { go_to_weekend(tab, weekend) }
  tab
}

fn print_from(tab: BrowserTab) -> BrowserTab {
  tab.click("Print the sheet")
  tab.resize(letter_width, 960)
  tab.set_printing(true)
  tab
}

fn sheet_of(season: Season, weekend: Int) -> BrowserTab {
  print_from(standings_of(season, weekend))
}

fn protest_against_g() -> Season {
  var season = two_weekends()
  season.record(1, 0, id('G'), :protest("Tacked too close"))
  season
}

test "the sheet has the weekend, every score in rank order, each tie and a key, and no controls" {
  var season = season_of("ABCDE FG")
  for order in ["ABCD", "BC!AD-", "CDBA*", "CBAD"] { sail(edit season, order) }
  season.rename(id('B'), Sailor { name: "B", sail: "US 5120" })
  tab = sheet_of(season, 1)
  expect tab.texts(css("header")) == ["Test Club Weekend 1 · January 2, 2027 · Lake Mendota"]
  expect tab.texts(css(".standings tr")) == [
    "# Sailor Sail R1 R2 R3 R4 Total Net",
    "1 B US 5120 2 1 (3) 2 8 5",
    "2 A 1 2 AVG 2 (3) 8 5",
    "3 C (3) DSQ 5 1 1 10 7",
    "4 D 4 (RET 5) 2 4 15 10",
    "– E (DNS 6) DNS 6 DNS 6 DNS 6 – –",
  ]

  expect tab.texts(css(".standings p")) == [
    "B beats A. Tied on 5, decided by race 4.",
    "Silver didn't race this weekend.",
    "Bronze didn't race this weekend.",
  ]

  expect tab.has_text(css(".key"), "RET is retired") and tab.texts(css("button, [role=tab]")) == []
  tab.set_printing(false)
  expect tab.is_visible("Print the sheet") and not tab.is_visible(css(".printout"))
}

test "duty with no race to average is just AVG on the sheet" {
  tab = sheet_of(twelve_races(), 1)
  expect tab.texts(css(".standings.gold tr")).last() == "– C {"AVG ".repeat(12)}– –"
  expect tab.texts(css(".standings.silver tr"))[2]
    == "2 E 1 (2) (2) (2) 2 2 2 2 2 2 2 AVG 1 10/11 22 10/11 16 10/11"
}

test "a sheet is provisional for the protests of its own weekend and earlier ones" {
  set_time_limit(120s)
  var season = protest_against_g()
  expect not sheet_of(season, 1).is_visible("Provisional")
  expect sheet_of(season, 2).texts(css(".provisional > *"))
    == ["Provisional", "Open protest against G, weekend 2, race 1: Tacked too close"]
  season.record(1, 0, id('G'), :dismiss)
  season.record(0, 0, id('A'), :protest(""))
  expect sheet_of(season, 2).texts(css(".provisional > *"))
    == ["Provisional", "Open protest against A, weekend 1, race 1"]
}

test "sorting the standings on the screen changes no sheet" {
  set_time_limit(120s)
  weekend = each(1, 2)
  unsorted = sheet_of(protest_against_g(), weekend).texts(css(".printout"))
  tab = standings_of(protest_against_g(), weekend)
  for _ in 0..2 { tab.click(css(".bronze th button", text: "Net")) }
  expect tab.texts(css(".bronze .link"))[0] == if weekend == 1 { "I" } else { "H" }
  expect unsorted.size == 1 and print_from(tab).texts(css(".printout")) == unsorted
}

test "the browser's own Print gives the sheet in Standings, and the page on any other screen" {
  tab = standings_of(two_weekends(), 2)
  tab.set_printing(true)
  expect tab.is_visible(css(".printout")) and not tab.is_visible(css("main"))
  tab.set_printing(false)
  go_to(tab, "Season")
  tab.set_printing(true)
  expect tab.is_visible(css("main")) and not tab.is_visible(css(".printout"))
}

fn next_fleets_on(tab: BrowserTab) -> List<Text> { tab.texts(css(".next > div > div")) }

test "the latest weekend's sheet has the proposal, with its reasons, and the championship" {
  tab = sheet_of(protest_against_g(), 2)
  expect tab.is_visible("Proposed fleets for weekend 3")
  expect next_fleets_on(tab) == [
    "Gold A C (Up: 1st in Silver) D",
    "Silver B (Down: 3rd in Gold) F (Up: 1st in Bronze) G",
    "Bronze E (Down: 3rd in Silver) H I",
  ]

  expect nets_on(tab) == "A 3, D 5, B 5, C 7, E 11, G 12, F 13, H 16, I 19"
  expect tab.texts(css(".overall tr")).last() == "9 I Bronze 9 MISS 10 19"
  expect tab.texts(css(".overall .tie-line"))
    == ["D beats B. Tied on 5, decided by the best score."]
}

test "a move that found no berth is on the sheet, with its reason" {
  expect next_fleets_on(sheet_of(club_after(["FED"]), 1))[1]
    == "Silver D (Stays: 3rd in Silver, but Bronze is full) E F (Stays: 1st in Silver, but Gold is full)"
}

test "an earlier sheet has the fleets that really followed, even after a correction" {
  set_time_limit(120s)
  var season = protest_against_g()
  as_drawn: List<Text> = ["Gold A B D", "Silver C E G", "Bronze F H I"]
  tab = sheet_of(season, 1)
  expect tab.is_visible("Fleets for weekend 2") and next_fleets_on(tab) == as_drawn
  expect nets_on(tab) == "A 1, B 2, C 3, D 4, E 5, F 6, G 7, H 8, I 9"
  season.record(0, 0, id('D'), :mark(:disqualified))
  expect next_fleets_on(sheet_of(season, 1)) == as_drawn
}

test "an earlier sheet's averages, drops and sailors owe nothing to later weekends" {
  set_time_limit(120s)
  season = club_after(["AB", "BA*", "CBA"], exchange: 0)
  expect sheet_of(season, 2).texts(css(".overall tbody tr"))
    == ["1 A Gold 1 AVG 1 2", "2 B Gold 2 Gold 1 3"]
  expect sheet_of(club_after(["", "A"]), 1).is_visible("No weekend counts yet.")
}

test "the widest names and scores fit across Letter paper, and a long season loses no weekend" {
  set_time_limit(120s)
  berths = Berths { gold: 99, silver: 99, bronze: 99 }
  var season = season_of("  ABCD", settings: Settings { berths, exchange: 0, races_per_drop: 2 })
  season.weekends_per_drop = 2
  season.rename(id('A'), Sailor { name: "W".repeat(40), sail: "W".repeat(12) })
  for weekend in 0..25 {
    sail(edit season, if weekend < 12 { "BCA*" } else { "ABC" })
    move_on(edit season)
  }

  for race in 0..12 { sail(edit season, ["BAC!", "BC-A*", "CBA"][race % 3]) }
  tab = sheet_of(season, 26)
  expect not tab.overflows_horizontally(css("html, .printout, .printout :is(section, td, th)"))
  expect tab.texts(css(".standings th")).size == 12 + 5
  expect tab.texts(css(".overall thead")).map(it => it.split(' ').list().size - 4) == [12, 12, 2]
  expect tab.texts(css(".overall th")).filter(it => it.starts_with("W"))
    == List.filled_by(26, at => "W{at + 1}")
  expect tab.texts(css(".overall .code")).size == 3 * 26
}

// A fraction that had a line of its own would be in the middle of its cell, and not to the right.
fn are_figures_whole(tab: BrowserTab) -> Bool {
  cells = tab.bounding_boxes(css(".printout td:has(.fraction)"))
  fractions = tab.bounding_boxes(css(".printout td .fraction"))
  not cells.is_empty()
    and List
      .filled_by(cells.size, at => (cells[at], fractions[at]))
      .all(((cell, it)) => it.x + it.width / 2.0 > cell.x + cell.width / 2.0 + 1.0)
}

fn is_cut_off(tab: BrowserTab) -> Bool {
  tab.overflows_horizontally(css("html, .printout, .printout :is(section, td, th)"))
}

test "a number stays on one line with its fraction, with twelve races across" {
  tab = sheet_of(twelve_races(), 1)
  expect are_figures_whole(tab) and not is_cut_off(tab)
}

test "a sheet still fits when every column has a long fraction" {
  set_time_limit(120s)
  (size, weekends, races) = each((99, 1, 12), (14, 12, 1), (14, 25, 1))
  tab = sheet_of(duty_rota(size, weekends, races), weekends)
  expect are_figures_whole(tab) and not is_cut_off(tab)
}
