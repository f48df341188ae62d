import test_tabs { BrowserTab, css, open_tab }
import ../rules/shorthand { sail }
import ./helpers { go_to, mark, open_with, order_in, small_club }

with test_tabs

fn protest_against(sailor: Str) -> BrowserTab {
  var season = small_club()
  sail(edit season, "ABC DEF GH")
  tab = open_with(season)
  mark(tab, sailor, "Protest…")
  tab.type("What happened", "Port and starboard")
  tab
}

test "a protest changes nothing until it's upheld, and then does what it said" {
  tab = protest_against("A")
  tab.click("Lodge the protest")
  expect order_in(tab, "gold") == "1 A, 2 B, 3 C" and tab.count(css(".protested")) == 1
  expect tab.texts(css(".hearing li")) == ["A in Silver, not Gold", "C in Gold, not Silver"]
  tab.click("Uphold the protest against A")
  expect order_in(tab, "gold") == "DSQ A, 1 B, 2 C" and tab.count(css(".hearing, .protested")) == 0
  expect tab.texts(css(".movers li"))[0] == "A 3rd in Gold Down to Silver"
}

test "a protest that's dismissed, or never lodged, leaves the result alone" {
  tab = protest_against("C")
  tab.click("Cancel")
  expect tab.count(css(".hearing")) == 0
  mark(tab, "C", "Protest…")
  expect tab.value("What happened") == ""
  tab.click("Lodge the protest")
  expect tab.is_visible("Upholding it would change nobody's fleet.")
  tab.click("Dismiss the protest against C")
  expect order_in(tab, "gold") == "1 A, 2 B, 3 C" and tab.count(css(".hearing")) == 0
}

test "opening a weekend warns of a protest that hasn't been heard" {
  tab = protest_against("A")
  tab.click("Lodge the protest")
  go_to(tab, "Next fleets")
  tab.click("Open weekend 2")
  expect tab.is_visible("1 protest is still to be heard, which may change the fleets.")
}

test "the example's old protest turns the board back, and moves nobody who has raced" {
  tab = open_tab("/")
  tab.click("Uphold the protest against Fritz Baumann")
  expect order_in(tab, "silver").starts_with("1 Hank Dombrowski, DSQ Fritz Baumann, 2 Mai Xiong")
  expect tab.texts(css(".shifts li")) == [
    "Fritz Baumann would have been in Silver. Stays in Gold, with results there already.",
    "Dale Schroeder would have been in Gold. Stays in Silver, with results there already.",
  ]
}
