import test_tabs { css, role }
import ../rules/fixtures { club_after, four_weekends }
import ./helpers { go_to, open_at }

with test_tabs

test "a name opens its working, from each weekend to the place" {
  tab = open_at("Championship", four_weekends())
  tab.click(role(:button, "F"))
  expect tab.texts(css("dialog .weekend")) == [
    "Weekend 1 3rd in Silver: 3 + 3 berths above 6",
    "Weekend 2 1st in Bronze: 1 + 6 berths above 7",
    "Weekend 4 Silver didn't race: (6 + 7) ÷ 2 6 1/2",
  ]

  expect tab.texts(css(".steps > li > p")) == [
    "With one drop for every 3 weekends, 3 weekends drop the 7 from weekend 2.",
    "6 + 6 1/2 = 12 1/2",
    "7th of the 9 in the championship.",
  ]

  expect tab.count(css("dialog summary")) == 0
}

test "the working says why a weekend was missed" {
  var season = club_after(["AB", "BA*", "BA*", "B", "B"], exchange: 0)
  season.assign(0, none)
  tab = open_at("Championship", season)
  tab.click(role(:button, "A"))
  expect tab.texts(css("dialog .weekend")) == [
    "Weekend 1 1st in Gold 1",
    "Weekend 2 On duty: (1) ÷ 1 1",
    "Weekend 3 On duty, but has had an average for each ranked weekend: 9 berths + 1 10",
    "Weekend 4 No result in Gold: 9 berths + 1 10",
    "Weekend 5 In no fleet: 9 berths + 1 10",
  ]
}

test "the working says why nothing is dropped" {
  tab = open_at("Championship", club_after(["ABC DEF GHI", "DAB"]))
  tab.click(role(:button, "D"))
  expect tab.texts(css(".steps > li > p")) == [
    "Nothing is dropped until 3 weekends count.",
    "4 + 1 = 5",
    "2nd of the 9 in the championship.",
  ]
  tab.click("Close")
  go_to(tab, "Club rules")
  tab.type("Championship drops", "None")
  tab.click("Save the rules")
  go_to(tab, "Championship")
  tab.click(role(:button, "D"))
  expect tab.texts(css(".steps > li > p"))
    == ["The club drops no weekend.", "4 + 1 = 5", "2nd of the 9 in the championship."]
}
