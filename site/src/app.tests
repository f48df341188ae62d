import test_tabs { css, open_tab }
import ./store { Screen }
import ./views/helpers { fleets_on, go_to, mark, open_weekend }

with test_tabs

test "a first visit shows the example club" {
  tab = open_tab("/")
  expect tab.texts(css("h1")) == ["Four Winds Ice Yacht Club"]
}

test "the README's first weekend goes as it's told there" {
  tab = open_tab("/")
  tab.click("Start your own")
  tab.type("Club name", "Pepin Runners")
  tab.click("Start the season")
  for at, name in ["Ann", "Ben", "Cal", "Dee", "Eli", "Fay"] {
    tab.type("Name", name)
    tab.type("Fleet", ["Gold", "Silver", "Bronze"][at / 2])
    tab.click("Add sailor")
  }

  go_to(tab, "Race board")
  for name in ["Ann", "Ben", "Cal", "Dee", "Eli", "Fay"] { tab.click("Finish {name}") }
  tab.click("Add a race")
  for name in ["Ann", "Ben", "Dee", "Cal", "Eli"] { tab.click("Finish {name}") }
  mark(tab, "Fay", "Retired")
  go_to(tab, "Standings")
  expect tab.texts(css("tbody tr:has(b)")) == [
    "1 Ann 1 1 2 2",
    "2 Ben 2 2 4 4 Down to Silver",
    "1 Dee 2 1 3 3 Up to Gold",
    "2 Cal 1 2 3 3 Down to Bronze",
    "1 Eli 1 1 2 2 Up to Silver",
    "2 Fay 2 RET 3 5 5",
  ]

  expect tab.texts(css("summary")) == ["Dee beats Cal Tied on 3, decided by race 2"]
  go_to(tab, "Next fleets")
  expect fleets_on(tab) == ["Ann Dee", "Ben Eli", "Cal Fay"]
  open_weekend(tab, 2)
  expect tab.is_visible("Finish Ann") and fleets_on(tab) == ["Ann Dee", "Ben Eli", "Cal Fay"]
}

test "every screen fits a phone" {
  set_time_limit(120s)
  tab = open_tab("/")
  tab.resize(360, 740)
  for screen in Screen.all {
    go_to(tab, screen.title)
    expect not tab.overflows_horizontally(css("html"))
  }
}

test "clicking and typing at random never breaks the page" {
  set_time_limit(120s)
  screen = each(Screen.all)
  tab = open_tab("/")
  go_to(tab, screen.title)
  tab.run_random_steps(40)
}
