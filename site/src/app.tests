import test_tabs { css, open_tab }

test "a first visit shows the example club" with test_tabs {
  tab = open_tab("/")
  expect tab.texts(css("h1")) == ["Four Winds Ice Yacht Club"]
}
