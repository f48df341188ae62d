import test_tabs { BrowserTab, css }
import ../rules/club { Berths, Settings }
import ../rules/fixtures { club_after, eleven_after, move_on, season_of, small_club }
import ../rules/season { Sailor, Season }
import ../rules/shorthand { id }
import ./helpers {
  drag, fleets_on, go_to, go_to_weekend, mark, open_at, open_on_a_phone, order_in, pits_of,
}

with test_tabs

test "a new sailor joins a fleet, once" {
  tab = open_at("Sailors", season_of("AB"))
  tab.type("Name", "  ")
  expect tab.is_disabled("Add sailor")
  tab.type("Name", " Åse ")
  tab.type("Sail number", "US 12")
  tab.type("Fleet", "Silver")
  tab.click("Add sailor")
  expect tab.texts(css(".silver .sailor > *")) == ["Åse", "US 12"] and tab.value("Name") == ""
  expect tab.texts(css(".silver header small")) == ["1 of 8 berths"]
  tab.type("Name", "åse")
  tab.press_in("Name", "enter")
  expect tab.is_visible("The club already has a sailor of that name.")
  go_to(tab, "Race board")
  expect pits_of(tab, "silver") == "Åse"
}

test "a full fleet takes nobody, and the form keeps what was typed" {
  tab = open_at("Sailors", small_club())
  tab.type("Name", "Zed")
  tab.click("Add sailor")
  expect tab.has_text(css(".toast"), "Bronze is full.") and tab.value("Name") == "Zed"
  expect fleets_on(tab) == ["A B C", "D E F", "G H I", ""]
}

test "sailors are dragged between fleets, unless they have raced or there's no berth" {
  tab = open_at("Sailors", club_after(["A"]))
  tab.resize(1360, 900)
  drag(tab, "D", css(".gold .members"))
  expect tab.has_text(css(".toasts"), "Gold is full.")
  drag(tab, "A", css(".ashore .members"))
  expect tab.has_text(css(".toasts"), "They already have a result in Gold")
  drag(tab, "B", css(".ashore .members"))
  drag(tab, "D", css(".gold .members"))
  expect fleets_on(tab) == ["A C D", "E F", "G H I", "B"]
}

test "a sailor who has raced can be renamed, and one who hasn't can leave too" {
  tab = open_at("Sailors", club_after(["A"]))
  tab.click("Edit A")
  expect tab.is_disabled(css("dialog select"))
  tab.type(css("dialog label:first-of-type input"), "Ann")
  tab.click("Save")
  tab.click("Edit B")
  tab.type(css("dialog select"), "Silver")
  tab.click("Save")
  expect tab.has_text(css(".toast"), "Silver is full.")
  tab.type(css("dialog select"), "Not racing")
  tab.click("Save")
  go_to(tab, "Race board")
  expect order_in(tab, "gold") == "1 Ann" and pits_of(tab, "gold") == "C"
}

test "a sailor can't be given another's name, but can have their own in other letters" {
  tab = open_at("Sailors", club_after(["ABC"]))
  name = css("dialog label:first-of-type input")
  tab.click("Edit A")
  tab.type(name, "b")
  expect tab.is_disabled("Save") and tab.is_visible("The club already has a sailor of that name.")
  tab.type(name, "a")
  tab.click("Save")
  go_to(tab, "Race board")
  expect order_in(tab, "gold") == "1 a, 2 B, 3 C"
}

fn offers_on(tab: BrowserTab) -> List<Text> {
  ["gold", "silver", "bronze", "ashore"].flat_map(group => {
    tab.texts(css(".{group} .promote")).map(it => "{group}: {it}")
  })
}

fn move_by_hand(tab: BrowserTab, sailor: Str, to: Str) {
  tab.click("Edit {sailor}")
  tab.type(css("dialog select"), to)
  tab.click("Save")
}

fn six_gold_berths() -> Season {
  var season = eleven_after()
  berths = Berths { gold: 6, silver: 4, bronze: 4 }
  season.adopt(Settings { ..season.latest().settings, berths })
  season
}

test "a spare berth is offered to the next in line, and Undo takes back one press at a time" {
  tab = open_at("Sailors", eleven_after())
  expect offers_on(tab) == []
  move_by_hand(tab, "B", "Not racing")
  expect offers_on(tab) == ["gold: Promote E"]
  tab.click("Promote E")
  expect offers_on(tab) == ["silver: Promote I"]
  tab.click("Promote I")
  expect fleets_on(tab) == ["A D E", "C F H I", "G J K", "B"] and offers_on(tab) == []
  for _ in 0..2 { tab.click("Undo") }
  expect fleets_on(tab) == ["A D", "C E F H", "G I J K", "B"]
}

test "a line ends with those who were ranked in the fleet below, and its promotions are saved" {
  tab = open_at("Sailors", six_gold_berths())
  for sailor in ["E", "F"] { tab.click("Promote {sailor}") }
  expect offers_on(tab) == ["silver: Promote I"]
  for sailor in ["I", "J"] { tab.click("Promote {sailor}") }
  tab.reload()
  go_to(tab, "Sailors")
  expect fleets_on(tab) == ["A B D E F", "C H I J", "G K", ""] and offers_on(tab) == []
}

test "removing a weekend asks first about a promotion, which was offered across bad ice" {
  var season = eleven_after()
  move_on(edit season)
  tab = open_at("Sailors", season)
  move_by_hand(tab, "B", "Not racing")
  tab.click("Promote E")
  go_to(tab, "Race board")
  tab.click("Edit weekend 3")
  tab.click("Remove this weekend")
  expect tab.texts(css("dialog li")) == ["B was put in Not racing", "E was put in Gold"]
}

test "the offer goes with the fleet's first start, and is for the latest weekend whichever is shown" {
  tab = open_at("Sailors", eleven_after())
  move_by_hand(tab, "B", "Not racing")
  go_to(tab, "Race board")
  tab.click("Finish A")
  go_to(tab, "Sailors")
  expect offers_on(tab) == []
  go_to(tab, "Race board")
  mark(tab, "A", "Did not start")
  go_to_weekend(tab, 1)
  go_to(tab, "Sailors")
  expect offers_on(tab) == ["gold: Promote E"]
}

fn offers_after(tab: BrowserTab, sailor: Str, result: Str) -> List<Text> {
  go_to(tab, "Race board")
  mark(tab, sailor, result)
  go_to(tab, "Sailors")
  offers_on(tab)
}

test "Gold's offer goes with Silver's first start, but not with Bronze's or with duty" {
  tab = open_at("Sailors", eleven_after())
  move_by_hand(tab, "B", "Not racing")
  expect offers_after(tab, "G", "Finished") == ["gold: Promote E"]
  expect offers_after(tab, "E", "Finished") == []
  expect offers_after(tab, "E", "On duty") == ["gold: Promote F"]
}

test "Silver's offer goes with Bronze's first start, and a move by hand still goes through" {
  tab = open_at("Sailors", eleven_after())
  move_by_hand(tab, "F", "Not racing")
  expect offers_on(tab) == ["silver: Promote I"]
  expect offers_after(tab, "G", "Finished") == []
  move_by_hand(tab, "I", "Silver")
  expect fleets_on(tab) == ["A B D", "C E H I", "G J K", "F"]
}

test "a double click promotes one sailor" {
  tab = open_at("Sailors", six_gold_berths())
  tab.double_click(css(".gold .promote"))
  expect fleets_on(tab) == ["A B D E", "C F H", "G I J K", ""]
}

test "a held Enter promotes one sailor, and the focus stays in the fleet when its button goes" {
  tab = open_at("Sailors", six_gold_berths())
  tab.focus("Promote E")
  tab.key_down("enter")
  tab.key_repeat("enter")
  tab.key_up("enter")
  expect fleets_on(tab)[0] == "A B D E" and tab.is_focused("Promote F")
  tab.press("enter")
  expect fleets_on(tab)[0] == "A B D E F" and tab.is_focused(css(".gold .offer"))
}

test "a berth that one tab fills is no longer offered in another" {
  var season = eleven_after()
  season.assign(id('B'), none)
  (first, second) = (open_at("Sailors", season), open_at("Sailors", season))
  expect offers_on(second) == ["gold: Promote E"]
  first.click("Promote E")
  expect offers_on(second) == ["silver: Promote I"] and fleets_on(second)[0] == "A D E"
}

test "the longest name fits on the button on a phone" {
  var season = six_gold_berths()
  season.rename(id('E'), Sailor { name: "W".repeat(40) })
  tab = open_on_a_phone(season)
  go_to(tab, "Sailors")
  expect tab.is_visible("Promote {"W".repeat(40)}")
  expect not tab.overflows_horizontally(css("html, .gold, .promote"))
}
