import test_tabs { css, open_tab }
import ./store { Screen }
import ./views/helpers { go_to }

with test_tabs

test "a first visit shows the example club" {
  tab = open_tab("/")
  expect tab.texts(css("h1")) == ["Four Winds Ice Yacht Club"]
}

test "every screen fits a phone" {
  set_time_limit(120s)
  tab = open_tab("/")
  tab.resize(360, 740)
  for screen in Screen.all {
    go_to(tab, screen.title)
    expect not tab.overflows_horizontally(css("html"))
  }
}

test "clicking and typing at random never breaks the page" {
  set_time_limit(120s)
  screen = each(Screen.all)
  tab = open_tab("/")
  go_to(tab, screen.title)
  tab.run_random_steps(40)
}
