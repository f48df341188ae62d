// Opens the page on a given season, and reads it back.
import json
import test_tabs { BrowserTab, css, open_blank_tab, open_tab, role, wait }
import ../rules/season { Season }

pub fn open_with(season: Season) -> BrowserTab {
  tab = open_tab("/")
  tab.store(:unsent, "season", json.encode(season))
  tab.reload()
  tab
}

pub fn open_at(screen: Str, season: Season) -> BrowserTab {
  tab = open_with(season)
  go_to(tab, screen)
  tab
}

pub fn open_on_a_phone(season: Season) -> BrowserTab {
  tab = open_blank_tab()
  tab.add_touch_screen()
  tab.resize(390, 800)
  tab.visit("/")
  tab.store(:unsent, "season", json.encode(season))
  tab.reload()
  tab
}

pub fn saved_in(tab: BrowserTab) -> Season? {
  json.try_decode<Season>(try tab.stored(:unsent, "season"))
}

// A fleet's finishing order on the board, as in "1 B, RET A".
pub fn order_in(tab: BrowserTab, fleet: Str) -> Text {
  tab.texts(css(".{fleet} .order :is(.place, .code, .name)"))
    .chunks(2)
    .map(it => it.join(" "))
    .join(", ")
}

pub fn pits_of(tab: BrowserTab, fleet: Str) -> Text {
  tab.texts(css(".{fleet} .pits :is(.code, .name)")).join(" ")
}

// The names in each fleet as they're listed, from Gold down. Sailors has Not racing after those.
pub fn fleets_on(tab: BrowserTab) -> List<Text> {
  cards = ["gold", "silver", "bronze", "ashore"].map(it => ".fleet-card.{it}")
  cards.filter(it => tab.count(css(it)) > 0).map(it => tab.texts(css("{it} .name")).join(" "))
}

// The championship on the screen or on the printed sheet, as in "A 3, D 5".
pub fn nets_on(tab: BrowserTab) -> Text {
  tab.texts(css(".overall tbody :is(.link, .card-top b, td.who, td.net)"))
    .chunks(2)
    .map(it => it.join(" "))
    .join(", ")
}

pub fn mark(tab: BrowserTab, sailor: Str, item: Str) {
  tab.click("Mark {sailor}")
  tab.click(item)
}

pub fn go_to(tab: BrowserTab, screen: Str) { tab.click(role(:tab, screen)) }

pub fn go_to_weekend(tab: BrowserTab, number: Int) {
  tab.click(css("[role=tab]", showing: "Weekend {number}"))
}

// Goes as far as the dialog that opens a weekend, and returns the button that finishes it.
pub fn begin_opening_weekend(tab: BrowserTab, number: Int) -> Text {
  go_to(tab, "Next fleets")
  tab.click("Open weekend {number}")
  "Draw the fleets"
}

pub fn open_weekend(tab: BrowserTab, number: Int) { tab.click(begin_opening_weekend(tab, number)) }

// Lifts a sailor with the mouse, and holds them over the top of an element.
pub fn carry(tab: BrowserTab, sailor: Str, to: Str) {
  tab.point_at(css(".boats .name", text: sailor), 5.0, 5.0)
  tab.pointer_down()
  tab.point_at(css(".boats .name", text: sailor), 25.0, 5.0)
  wait(100ms)
  tab.point_at(to, 60.0, 8.0)
  wait(500ms)
}

pub fn drag(tab: BrowserTab, sailor: Str, to: Str) {
  carry(tab, sailor, to)
  tab.pointer_up()
  wait(1s)
}
