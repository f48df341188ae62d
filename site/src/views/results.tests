import test_tabs { BrowserTab, css, open_tab, role, wait }
import ../rules/chance { any_season }
import ../rules/club { Berths, Fleet, Settings }
import ../rules/fixtures { duty_rota, eleven_after, season_of, twelve_races }
import ../rules/model
import ../rules/points
import ../rules/season { Sailor, Season }
import ../rules/shorthand { sail }
import ./helpers { go_to, go_to_weekend, open_at, open_on_a_phone, open_with }

with test_tabs

fn standings_after(orders: [Str]) -> BrowserTab {
  var season = season_of("ABCDE FG")
  for order in orders { sail(edit season, order) }
  open_at("Standings", season)
}

test "the table has each score, what's dropped, and the totals" {
  tab = standings_after(["ABCD", "BC!AD-", "CDBA*", "CBAD"])
  expect tab.texts(css(".gold tbody tr:has(td + td)")) == [
    "1 B 2 1 (3) 2 8 5",
    "2 A 1 2 AVG 2 (3) 8 5",
    "3 C (3) DSQ 5 1 1 10 7 Down to Silver",
    "4 D 4 (RET 5) 2 4 15 10 Down to Silver",
    "– E (DNS 6) DNS 6 DNS 6 DNS 6 – –",
  ]

  expect tab.texts(css(".fleet-heading small"))
    == ["4 races, 1 drop", "0 races, 0 drops", "0 races, 0 drops"]
  expect tab.is_visible("Silver hasn't raced this weekend.")
}

test "a fraction is shown exactly, and sorts by its value" {
  tab = standings_after(["AB", "BA", "BA*"])
  expect tab.texts(css(".gold tbody tr:has(b)"))
    == ["1 B 2 1 1 4 4", "2 A 1 2 AVG 1 1/2 4 1/2 4 1/2"]
  expect tab.is_visible("No ties to break.")
  for _ in 0..2 { tab.click(role(:button, "Net")) }
  expect tab.texts(css(".gold tbody tr:has(b) .link")) == ["A", "B"]
}

test "duty with no race to average is just AVG, even where it would be dropped" {
  tab = open_with(twelve_races())
  go_to_weekend(tab, 1)
  go_to(tab, "Standings")
  expect tab.texts(css(".gold tbody tr:has(td + td)")).last() == "– C {"AVG ".repeat(12)}– –"
  expect tab.texts(css(".silver tbody .code, .silver tbody .fraction"))[..2] == ["AVG", "10/11"]
}

test "nothing in a row is cut off, with twelve races and long fractions" {
  tab = open_with(duty_rota(14, 1, 12))
  tab.resize(1360, 900)
  go_to(tab, "Standings")
  expect tab.texts(css("td")).has("(AVG 12 1/11)")
  expect not tab.overflows_horizontally(css("td"))
}

test "twelve races show the nets and tags at a width of 1360, with no scrolling" {
  tab = open_with(eleven_after(orders: List.filled(12, "ABC DEFG HIJK")))
  tab.resize(1360, 900)
  go_to_weekend(tab, 1)
  go_to(tab, "Standings")
  rows = tab.texts(css("tbody tr:has(b)"))
  expect rows[2].starts_with("3 C") and rows[2].ends_with("36 27 Down to Silver")
  expect rows[3].starts_with("1 D") and rows[3].ends_with("12 9 Up to Gold")
  expect tab.bounding_boxes(css(".card-top b, .move")).all(it => it.x + it.width < 1360.0)
  expect not tab.overflows_horizontally(css("html, .score-table, .scores, th, td"))
}

// The largest fleet, whose last few have the longest scores of each kind, both kept and dropped.
fn longest_scores(races: Int) -> Season {
  var season = season_of("", settings: Settings { berths: Berths { gold: 99 } })
  for sailor in 0..99 {
    season.add_sailor(Sailor { name: "Sailor {sailor + 1}" }, :gold)
  }

  for race in 0..races {
    if race > 0 { season.add_race(0) }
    for sailor in 0..98 { season.record(0, race, sailor, :place(none)) }
    season.record(0, race, 97, :mark(if race % 2 == 0 { :retired } else { :disqualified }))
  }

  // One place better in one race makes an average just short of a whole number.
  season.record(0, 0, 96, :place(95))
  season.record(0, races - 1, 96, :mark(:excused))
  season.record(0, races - 1, 95, :mark(:excused))
  season
}

test "any number of races fits a width of 1360, less a scroll bar, and no score is cut off" {
  set_time_limit(5m)
  tab = open_with(longest_scores(each(1..=12)))
  tab.resize(1360 - 17, 5000)
  go_to(tab, "Standings")
  expect tab.texts(css("tbody .link")).last() == "Sailor 99"
  expect not tab.overflows_horizontally(css("html, .score-table, .scores, th, td"))
}

test "a sailor who started no race still has a figure for each that they missed" {
  tab = standings_after(["AB", "ABC*", "ABC*", "AB"])
  expect tab.texts(css(".gold tbody tr:has(td + td)"))[2] == "– C (DNS 6) AVG AVG DNS 6 – –"
}

test "a tie that the best scores break stops at that step" {
  tab = standings_after(["BACD", "BCAD", "ADCB"])
  expect tab.texts(css("summary")) == ["B beats A Tied on 6, decided by the 2nd best score"]
  expect tab.texts(css(".tie li")) == ["Compare the scores that count, best first. B 1 1 4 A 1 2 3"]
  expect tab.texts(css("mark")) == ["1", "2"]
}

test "a tie that goes back through the races names the one that broke it" {
  tab = standings_after(["FG", "AB", "BA", "C"])
  expect tab.texts(css("summary")) == ["B beats A Tied on 9, decided by race 3"]
  expect tab.texts(css(".comparison")) == ["B 1 2 6 A 1 2 6", "B 6 1 2 A 6 2 1"]
  expect tab.texts(css("mark")) == ["1", "2"]
}

test "a tie in every race falls to the seeding" {
  tab = standings_after(["D-B-"])
  expect tab.is_visible("Level in every race, so the seeding stands: 2nd before 4th.")
  expect tab.texts(css("summary")) == ["B beats D Tied on 3, decided by seeding"]
}

test "the last sailor of the largest fleet is in the table" {
  var season = season_of("", settings: Settings { berths: Berths { gold: 99 } })
  for sailor in 0..99 {
    season.add_sailor(Sailor { name: "Sailor {sailor + 1}" }, :gold)
    season.record(0, 0, sailor, :place(none))
  }

  tab = open_at("Standings", season)
  tab.scroll_by(css("html"), 0, 9000)
  wait(1s)
  expect tab.texts(css("tbody tr:has(b)")).last() == "99 Sailor 99 99 99 99 Down to Silver"
}

test "each weekend of a made-up season shows the model's order, net scores and next fleets" {
  set_time_limit(120s)
  season = any_season(each(0..4))
  tab = open_with(season)
  for at, weekend in season.weekends {
    go_to_weekend(tab, at + 1)
    go_to(tab, "Standings")
    for fleet in Fleet.all {
      tallies = model.ranking(weekend, fleet)
      expect tab.texts(css(".{fleet.name} tbody tr:has(b) .link"))
        == tallies.map(it => "Sailor {it.sailor}")
      expect tab.texts(css(".{fleet.name} tbody .card-top b"))
        == tallies.map(it => points.show(it.kept.sum() * points.one / it.over))
    }

    go_to(tab, "Next fleets")
    next = model.next_fleets(season.weekends[..at + 1])
    for fleet in Fleet.all {
      expect tab.texts(css(".fleet-card.{fleet.name} .name")).sorted()
        == next.keys().filter(it => next[it] == fleet).map(it => "Sailor {it}").sorted()
    }
  }
}

fn right_edges_of_nets(tab: BrowserTab) -> List<F64> {
  go_to(tab, "Standings")
  tab.bounding_boxes(css(".gold tbody .card-top b")).map(it => (it.x + it.width).round())
}

test "on a phone, the example's nets line up whether or not a row has a tag" {
  tab = open_tab("/")
  tab.resize(390, 800)
  edges = right_edges_of_nets(tab)
  expect tab.count(css(".gold .move")) == 2 and edges == List.filled(7, edges[0])
}

test "on a phone, the nets line up beside the widest tag and the longest name" {
  var season = season_of("ABCD E", settings: Settings { berths: Berths { silver: 2 } })
  season.rename(2, Sailor { name: "W".repeat(40) })
  sail(edit season, "ABCD")
  tab = open_on_a_phone(season)
  edges = right_edges_of_nets(tab)
  expect tab.texts(css(".gold .move")) == ["No berth", "Down to Silver"]
  expect edges == List.filled(4, edges[0]) and not tab.overflows_horizontally(css("html, .next"))
}
