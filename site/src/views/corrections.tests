import test_tabs { BrowserTab, css }
import ../rules/fixtures { club_after }
import ./helpers { go_to, go_to_weekend, mark, open_with, order_in, pits_of }

with test_tabs

// Opens the first weekend, after which the fleets were ABD, CEG and FHI.
fn first_weekend(second_weekends_race: Str) -> BrowserTab {
  tab = open_with(club_after(["ABC DEF GHI", second_weekends_race]))
  go_to_weekend(tab, 1)
  tab
}

test "a correction before the next racing is offered, and moves nobody until it's taken" {
  tab = first_weekend("")
  expect tab.has_text(css("aside"), "nobody's fleet would have changed")
  mark(tab, "G", "Disqualified")
  expect tab.is_visible("That correction changes the fleets that would have been drawn.")
  expect tab.texts(css(".shifts li")) == [
    "G would have been in Bronze. Hasn't raced in Silver yet, and can still move.",
    "H would have been in Silver. Hasn't raced in Bronze yet, and can still move.",
  ]

  go_to_weekend(tab, 2)
  expect pits_of(tab, "silver") == "C E G" and tab.count(css(".weekend-tabs .flag")) == 1
  tab.click("Move 2 sailors")
  expect pits_of(tab, "silver") == "C E H" and tab.count(css(".shifts, .weekend-tabs .flag")) == 0
}

test "a correction never takes anyone out of a race that they have sailed" {
  tab = first_weekend("DAB")
  mark(tab, "D", "Disqualified")
  expect tab.texts(css(".shifts h2")) == ["Weekend 2 would have differed"]
  expect tab.texts(css(".shifts li")) == [
    "D would have been in Bronze. Stays in Gold, with results there already.",
    "E would have been in Gold. Stays in Silver, since Gold has begun racing.",
    "F would have been in Silver. Stays in Bronze, since Silver is full.",
  ]

  expect tab.count(css(".shifts button")) == 0
  go_to_weekend(tab, 2)
  expect order_in(tab, "gold") == "1 D, 2 A, 3 B"
  go_to(tab, "Next fleets")
  expect tab.count(css(".shifts li")) == 3
}

test "a correction that changes no fleet says so" {
  tab = first_weekend("DAB")
  mark(tab, "I", "Retired")
  expect tab.has_text(css("aside"), "nobody's fleet would have changed")
    and tab.count(css(".toast")) == 0
}

test "a weekend that's over is reported, but not on the weekends after it" {
  tab = open_with(club_after(["ABC DEF GHI", "A", ""]))
  go_to_weekend(tab, 1)
  mark(tab, "G", "Retired")
  expect tab.texts(css(".shifts small")) == [
    "Stays in Silver, since that weekend is over.",
    "Stays in Bronze, since that weekend is over.",
  ]

  go_to_weekend(tab, 3)
  expect tab.count(css(".shifts")) == 0
}

test "a correction is offered past a weekend with no ice, which keeps its fleets" {
  tab = open_with(club_after(["ABC DEF GHI", "", ""]))
  go_to_weekend(tab, 1)
  mark(tab, "D", "Disqualified")
  expect tab.texts(css(".shifts h2")) == ["Weekend 3 would have differed"]
  expect tab.count(css("#weekend-2 .flag")) == 1 and tab.count(css(".weekend-tabs .flag")) == 1
  tab.click("Move 3 sailors")
  for (weekend, silver) in [(2, "C E G"), (3, "C G F")] {
    go_to_weekend(tab, weekend)
    expect pits_of(tab, "silver") == silver and tab.count(css(".shifts")) == 0
  }
}
