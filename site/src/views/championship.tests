import test_tabs { BrowserTab, css, role }
import ../rules/fixtures { club_after, duty_rota, four_weekends, small_club, two_weekends }
import ../rules/season { Sailor, Season }
import ./helpers { go_to, go_to_weekend, mark, nets_on, open_at, open_weekend, open_with }

with test_tabs

fn rows_in(tab: BrowserTab) -> List<Text> { tab.texts(css("tbody tr:has(b)")) }

test "the table marks drops, averages, missed weekends and the fleet sailed" {
  tab = open_at("Championship", four_weekends())
  expect tab.is_visible("3 weekends count, with 1 drop.")
  expect tab.texts(css("thead th")) == ["Sailor", "Net", "W1", "W2", "W4"]
  expect rows_in(tab) == [
    "1 D 3 (Silver 4) Gold 1 Gold 2",
    "2 A 3 Gold 1 Gold 2 (Gold 3)",
    "3 C 4 Gold 3 (Silver 4) Gold 1",
    "4 B 4 1/2 Gold 2 (Gold 3) AVG 2 1/2",
    "5 E 10 1/2 Silver 5 (Silver 6) AVG 5 1/2",
    "6 G 11 (Bronze 7) Silver 5 AVG 6",
    "7 F 12 1/2 Silver 6 (Bronze 7) AVG 6 1/2",
    "8 H 16 (Bronze 8) Bronze 8 AVG 8",
    "9 I 18 Bronze 9 (MISS 10) AVG 9",
  ]

  tab.resize(1360, 900)
  expect not tab.overflows_horizontally(css(".pin-first, td"))
  for _ in 0..2 { tab.click(role(:button, "Net")) }
  expect tab.texts(css("tbody .link")).join("") == "IHFGEBCAD"
}

test "ten weekends fit at a width of 1360, with even the longest scores whole" {
  set_time_limit(120s)
  var season = duty_rota(14, 10, 1)
  season.weekends_per_drop = 2
  season.rename(0, Sailor { name: "W".repeat(40) })
  tab = open_at("Championship", season)
  tab.resize(1360, 900)
  expect tab.texts(css("thead th")).last() == "W10"
  expect tab.texts(css("td")).has("(AVG 210 1/9)") and tab.texts(css("td")).has("(Bronze 211)")
  expect not tab.overflows_horizontally(css("html, .pin-first, td, th"))
}

test "a longer season's longer fractions aren't cut off" {
  set_time_limit(120s)
  var season = duty_rota(14, 12, 1)
  season.weekends_per_drop = 2
  tab = open_at("Championship", season)
  tab.resize(1360, 900)
  expect tab.texts(css("td")).has("AVG 201 10/11") and not tab.overflows_horizontally(css("td"))
}

test "the drops belong to the season, and outlast the weekend on which they were set" {
  tab = open_with(four_weekends())
  open_weekend(tab, 5)
  go_to(tab, "Club rules")
  tab.type("Championship drops", "None")
  tab.click("Save the rules")
  go_to(tab, "Race board")
  tab.click("Edit weekend 5")
  tab.click("Remove this weekend")
  expect tab.count(css("dialog")) == 0 and tab.count(css(".weekend-tabs [role=tab]")) == 4
  tab.reload()
  go_to(tab, "Championship")
  expect nets_on(tab).starts_with("A 6, D 7, B 7 1/2, C 8,")
}

test "the table is provisional until the last protest is heard, and is rescored at once" {
  tab = open_with(two_weekends())
  go_to_weekend(tab, 1)
  for sailor in ["A", "H"] {
    mark(tab, sailor, "Protest…")
    tab.click("Lodge the protest")
  }

  for decision in ["Uphold the protest against A", "Dismiss the protest against H"] {
    go_to(tab, "Championship")
    expect tab.has_text(css("main"), "This table is provisional")
    go_to(tab, "Race board")
    tab.click(decision)
  }

  expect tab.has_text(css(".shifts"), "A would have been in Silver.")
  go_to(tab, "Championship")
  expect nets_on(tab).starts_with("B 4, D 5, A 5, C 6,")
    and rows_in(tab)[2] == "3 A 5 Gold 3 Gold 2"
  expect not tab.has_text(css("main"), "provisional")
}

test "a season with no racing says that there's no table yet" {
  expect open_at("Championship", small_club())
    .is_visible("The table begins once a fleet has raced.")
}

test "a tie that the best score breaks stops at that step" {
  tab = open_at("Championship", two_weekends())
  expect tab.texts(css("summary")) == ["D beats B Tied on 5, decided by the best score"]
  expect tab.texts(css(".tie li")) == ["Compare the scores that count, best first. D 1 4 B 2 3"]
}

test "a tie that goes back through the weekends names the one that broke it" {
  tab = open_at("Championship", four_weekends())
  expect tab.texts(css("summary")) == ["D beats A Tied on 3, decided by weekend 4"]
  expect tab.texts(css(".comparison")) == ["D 1 2 A 1 2", "D 2 1 4 A 3 2 1"]
  expect tab.texts(css("mark")) == ["2", "3"]
}

test "a tie is exact between sailors who were ranked on different numbers of weekends" {
  tab = open_at("Championship", club_after(["ACB*", "BCA*", "BCA*"], exchange: 0))
  expect rows_in(tab)[..2] == ["1 B 2 (AVG 1) Gold 1 Gold 1", "2 A 2 Gold 1 AVG 1 (MISS 10)"]
  expect tab.texts(css("summary")) == ["B beats A Tied on 2, decided by weekend 3"]
  expect tab.texts(css(".comparison")) == ["B 1 1 A 1 1", "B 1 1 1 A 10 1 1"]
}

test "sailors who are level are shown to share the place" {
  tab = open_at("Championship", club_after(["ACB*", "BCA*"], exchange: 0))
  expect rows_in(tab) == ["1 A 2 Gold 1 AVG 1", "1 B 2 AVG 1 Gold 1", "3 C 4 Gold 2 Gold 2"]
  expect tab.texts(css("summary"))
    == ["A shares the place with B Tied on 2, and level on every weekend"]
  expect tab.texts(css(".tie li")).last() == "Level on every weekend, so they share the place."
  tab.click(role(:button, "B"))
  expect tab.is_visible("Shares 1st of the 3 in the championship.")
  expect tab.count(css("dialog summary")) == 1
}
