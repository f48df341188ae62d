// Whatever buttons a sailor's row has, picking up a row first makes no difference to what they do.
import json
import test_tabs { BoundingBox, BrowserTab, css, open_tab, wait }
import ../rules/fixtures { eleven_after, season_of }
import ../rules/season { Season }
import ../rules/shorthand { id, sail }
import ./helpers { fleets_on, go_to, open_at, open_with, order_in, pits_of }

with test_tabs

type Pointer = mouse | finger

fn press_with(tab: BrowserTab, pointer: Pointer, target: Str) {
  match pointer {
    :mouse => tab.click(target)
    :finger => tab.tap(target)
  }
}

// How many rows have been picked up by their handles.
fn rows_held(tab: BrowserTab) -> Int { tab.count(css(".boats [aria-pressed=true]")) }

const silver_so_far = "1 Elsa Lindqvist, 2 Greta Halvorsen, 3 Sven Tollefson, 4 Dale Schroeder"

fn with_elsa_held(pointer: Pointer) -> BrowserTab {
  tab = open_tab("/")
  press_with(tab, pointer, "Move Elsa Lindqvist")
  expect rows_held(tab) == 1
  tab
}

test "an arrow finishes its own sailor, and puts back one who was picked up" {
  pointer = each(Pointer.all)
  tab = with_elsa_held(pointer)
  press_with(tab, pointer, "Finish Mai Xiong")
  expect order_in(tab, "silver") == "{silver_so_far}, 5 Mai Xiong" and rows_held(tab) == 0
  tab.click("Undo")
  expect order_in(tab, "silver") == silver_so_far and tab.is_disabled("Undo")
  expect pits_of(tab, "silver") == "Mai Xiong Kit Delacroix Ingrid Maki"
}

test "a row's menu opens for its own sailor, and puts back one who was picked up" {
  pointer = each(Pointer.all)
  tab = with_elsa_held(pointer)
  press_with(tab, pointer, "Mark Dale Schroeder")
  expect order_in(tab, "silver") == silver_so_far and rows_held(tab) == 0
  press_with(tab, pointer, "Retired")
  expect order_in(tab, "silver") == silver_so_far.replace("4 Dale", "RET Dale")
}

test "a press that slips off an arrow doesn't move a sailor who was picked up" {
  tab = with_elsa_held(:mouse)
  tab.point_at("Finish Mai Xiong", 9.0, 9.0)
  tab.pointer_down()
  tab.point_at(css(".boats .name", text: "Mai Xiong"), 9.0, 9.0)
  tab.pointer_up()
  expect order_in(tab, "silver") == silver_so_far and rows_held(tab) == 0
}

test "a pencil edits its own sailor while another is picked up, who can still go to a name" {
  pointer = each(Pointer.all)
  var season = eleven_after()
  season.assign(id('B'), none)
  tab = open_at("Sailors", season)
  for target in ["Move C", "Edit A"] { press_with(tab, pointer, target) }
  expect tab.value(css("dialog label:first-of-type input")) == "A"
  tab.click("Cancel")
  expect fleets_on(tab) == ["A D", "C E F H", "G I J K", "B"] and rows_held(tab) == 0
  press_with(tab, pointer, "Move C")
  expect rows_held(tab) == 1
  press_with(tab, pointer, css(".name", text: "A"))
  expect fleets_on(tab) == ["A C D", "E F H", "G I J K", "B"]
}

// A and B have finished, and C and D are in the pits of different fleets.
fn under_way() -> Season {
  var season = season_of("ABC D")
  sail(edit season, "AB")
  season
}

fn start_again(tab: BrowserTab, screen: Str) {
  tab.store(:unsent, "season", json.encode(under_way()))
  tab.reload()
  go_to(tab, screen)
}

// These are read from the page, so that a button that's added to a row later is tried too.
fn buttons_in_rows(tab: BrowserTab) -> List<Text> {
  rows = tab.screen().lines().filter(line => line.starts_with("[Move "))
  rows.flat_map(row => row.split('[').list()[2..].map(it => Text(it.cut(']').0)))
}

// What's saved, the order of the rows, and whose menu or dialog is open.
fn outcome(tab: BrowserTab) -> (Text?, List<Text>, List<Text>) {
  wait(1s)
  opened = tab.texts(css(".boats li:has([aria-expanded=true]) .name"))
  fields = css("dialog label:first-of-type input")
  (
    tab.stored(:unsent, "season"),
    tab.texts(css(".boats .name")),
    if tab.count(fields) == 0 { opened } else { opened + [tab.value(fields)] },
  )
}

test "every button in a row does the same whichever row is picked up, and puts that row back" {
  set_time_limit(5m)
  (screen, pointer) = (each("Race board", "Sailors"), each(Pointer.all))
  tab = open_with(under_way())
  start_again(tab, screen)
  (untouched, buttons) = (outcome(tab), buttons_in_rows(tab))
  expect buttons.size >= 4
  for button in buttons {
    start_again(tab, screen)
    press_with(tab, pointer, button)
    expected = outcome(tab)
    expect expected != untouched

    // A row that the keys have carried off shifts the others as it goes back.
    for (held, steps) in [("A", 0), ("C", 0), ("A", 2)] {
      start_again(tab, screen)
      press_with(tab, pointer, "Move {held}")
      for _ in 0..steps { tab.press("down") }
      wait(1s)
      expect rows_held(tab) == 1
      press_with(tab, pointer, button)
      expect outcome(tab) == expected and rows_held(tab) == 0
    }
  }
}

test "the page stays where it is when a row that's out of sight is put back" {
  pointer = each(Pointer.all)
  tab = open_tab("/")
  tab.resize(390, 600)
  press_with(tab, pointer, "Move Bud Kowalski")
  tab.hover("Mark Tess Whitaker")
  wait(1s)
  row = css(".boats li", showing: "Tess Whitaker")
  before = tab.bounding_box(row)
  press_with(tab, pointer, "Mark Tess Whitaker")
  wait(1s)
  expect rows_held(tab) == 0 and tab.bounding_box(row) == before
  expect tab.bounding_box(css("[role=menu]"))
    .overlaps(BoundingBox { ..before, y: before.y - 10.0, height: before.height + 20.0 })
}
