import test_tabs { BrowserTab, css, open_tab }
import ../rules/fixtures { club_after, two_weekends }
import ../rules/shorthand { id }
import ./helpers {
  begin_opening_weekend, drag, go_to, mark, nets_on, open_at, open_with, order_in, pits_of,
}

with test_tabs

fn protest_against(sailor: Str) -> BrowserTab {
  tab = open_with(club_after(["ABC DEF GH"]))
  mark(tab, sailor, "Protest…")
  tab.type("What happened", "Port and starboard")
  tab
}

test "a protest changes nothing until it's upheld, and then does what it said" {
  tab = protest_against("A")
  tab.click("Lodge the protest")
  expect order_in(tab, "gold") == "1 A, 2 B, 3 C" and tab.count(css(".protested")) == 1
  expect tab.texts(css(".hearing li")) == ["A in Silver, not Gold", "C in Gold, not Silver"]
  tab.click("Uphold the protest against A")
  expect order_in(tab, "gold") == "DSQ A, 1 B, 2 C" and tab.count(css(".hearing, .protested")) == 0
  expect tab.texts(css(".movers li"))[0] == "A 3rd in Gold Down to Silver"
}

test "a protest that's dismissed, or never lodged, leaves the result alone" {
  tab = protest_against("C")
  tab.click("Cancel")
  expect tab.count(css(".hearing")) == 0
  mark(tab, "C", "Protest…")
  expect tab.value("What happened") == ""
  tab.click("Lodge the protest")
  expect tab.is_visible("Upholding it would change nobody's fleet.")
  tab.click("Dismiss the protest against C")
  expect order_in(tab, "gold") == "1 A, 2 B, 3 C" and tab.count(css(".hearing")) == 0
}

test "opening a weekend warns of a protest that hasn't been heard" {
  tab = protest_against("A")
  tab.click("Lodge the protest")
  _ = begin_opening_weekend(tab, 2)
  expect tab.is_visible("1 protest is still to be heard, which may change the fleets.")
}

test "the example's old protest turns the board back, and moves nobody who has raced" {
  tab = open_tab("/")
  tab.click("Uphold the protest against Fritz Baumann")
  expect order_in(tab, "silver").starts_with("1 Hank Dombrowski, DSQ Fritz Baumann, 2 Mai Xiong")
  expect tab.texts(css(".shifts li")) == [
    "Fritz Baumann would have been in Silver. Stays in Gold, with results there already.",
    "Dale Schroeder would have been in Gold. Stays in Silver, with results there already.",
  ]
}

test "dragging a protested sailor to the pits asks first, and dragging another doesn't" {
  tab = protest_against("B")
  tab.click("Lodge the protest")
  tab.resize(1360, 900)
  drag(tab, "B", css(".gold .pits"))
  expect tab.texts(css("dialog :is(h2, q)"))
    == ["Drop the protest against B?", "Port and starboard"]
  tab.click("Keep it")
  expect order_in(tab, "gold") == "1 A, 2 B, 3 C" and tab.count(css(".hearing, .protested")) == 2
  drag(tab, "C", css(".gold .pits"))
  expect order_in(tab, "gold") == "1 A, 2 B" and tab.count(css("dialog")) == 0
}

test "just the marks that would drop a protest ask first, and declining changes nothing" {
  item = each("Did not start", "On duty", "Finished", "Retired", "Disqualified")
  tab = protest_against("B")
  tab.click("Lodge the protest")
  before = tab.stored(:unsent, "season")
  mark(tab, "B", item)
  if item is "Did not start" | "On duty" {
    tab.press("escape")
    expect tab.stored(:unsent, "season") == before and tab.count(css("dialog")) == 0
    mark(tab, "B", item)
    tab.click("Drop the protest")
    expect order_in(tab, "gold") == "1 A, 2 C" and tab.count(css("dialog, .hearing")) == 0
    expect pits_of(tab, "gold") == if item == "On duty" { "AVG B" } else { "B" }
  } else {
    expect tab.count(css("dialog")) == 0 and tab.count(css(".hearing")) == 1
  }
}

test "a protest says who would lead the championship, just when that would change" {
  var season = two_weekends()
  for sailor in "AH".bytes { season.record(0, 0, id(sailor), :protest("")) }
  tab = open_with(season)
  [against_a, against_h] = tab.texts(css(".hearing")) else panic("there are two")
  expect against_a.contains("If it's upheld, B would lead the championship.")
  expect against_h.starts_with("Protest against H") and not against_h.contains("lead")
}

test "coming to share the lead is a change" {
  var season = club_after(["ACB*", "CBA*"], exchange: 0)
  season.record(1, 0, id('C'), :protest(""))
  expect open_with(season).texts(css(".new-lead"))
    == ["If it's upheld, A and B would share the lead in the championship."]
}

test "ceasing to share the lead is a change, even if nobody's fleet would change" {
  var season = club_after(["ACB*", "BCA*"], exchange: 0)
  season.record(1, 0, id('B'), :protest(""))
  tab = open_at("Championship", season)
  expect nets_on(tab) == "A 2, B 2, C 4"
  go_to(tab, "Race board")
  expect tab.is_visible("Upholding it would change nobody's fleet.")
  expect tab.texts(css(".new-lead")) == ["If it's upheld, A would lead the championship."]
}

test "open protests are above the fleets on a phone, and beside them on a wide screen" {
  tab = open_tab("/")
  tab.resize(390, 800)
  (protest, gold) = (tab.bounding_box(css(".hearing")), tab.bounding_box(css("section.gold")))
  expect protest.y + protest.height <= gold.y
  tab.resize(1360, 900)
  expect tab.bounding_box(css(".hearing")).x > tab.bounding_box(css("section.bronze")).x
}
