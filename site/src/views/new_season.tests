import test_tabs { BrowserTab, css }
import ../rules/fixtures { eleven_after }
import ../rules/shorthand { id }
import ./helpers { go_to_weekend, mark, open_with }

with test_tabs

const keeps_sailors = "Keep the rules, and the sailors in their proposed fleets"

fn warnings_on(tab: BrowserTab) -> List<Text> { tab.texts(css("dialog .alert")) }

fn fleets_after_starting(tab: BrowserTab) -> Text {
  tab.click("Start the season")
  ["gold", "silver", "bronze"].map(it => tab.texts(css(".{it} .name")).join("")).join(" ")
}

test "a new season warns of an open protest while it keeps the sailors, and can still go ahead" {
  var season = eleven_after()
  season.cancel_weekend()
  season.record(0, 0, id('D'), :protest("Port and starboard"))
  tab = open_with(season)
  tab.click("New season")
  expect warnings_on(tab) == ["1 protest is still open, and would never be heard."]
  tab.click(keeps_sailors)
  expect warnings_on(tab) == []
  tab.click(keeps_sailors)
  expect fleets_after_starting(tab) == "ABD CEFH GIJK"
}

test "a new season warns of a correction's moves until they're made" {
  tab = open_with(eleven_after())
  go_to_weekend(tab, 1)
  mark(tab, "D", "Disqualified")
  tab.click("New season")
  expect warnings_on(tab) == ["3 moves can still be made after a correction, and would be lost."]
  expect fleets_after_starting(tab) == "ABD CEFH GIJK"
  for step in ["Undo", "Move 3 sailors", "New season"] { tab.click(step) }
  expect warnings_on(tab) == []
  expect fleets_after_starting(tab) == "ABE CFGH DIJK"
}
