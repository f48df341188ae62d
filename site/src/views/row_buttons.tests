// Whatever buttons a sailor's row has, picking up a row first makes no difference to what they do.
import json
import test_tabs { BoundingBox, BrowserTab, css, open_tab, wait }
import ../rules/fixtures { season_of }
import ../rules/season { Season }
import ../rules/shorthand { sail }
import ./helpers { Pointer, go_to, open_with, press_with, rows_held }

with test_tabs

// A and B have finished, and C and D are in the pits of different fleets.
fn under_way() -> Season {
  var season = season_of("ABC D")
  sail(edit season, "AB")
  season
}

fn start_again(tab: BrowserTab, screen: Str) {
  tab.store(:unsent, "season", json.encode(under_way()))
  tab.reload()
  go_to(tab, screen)
}

// These are read from the page, so that a button that's added to a row later is tried too.
fn buttons_in_rows(tab: BrowserTab) -> List<Text> {
  rows = tab.screen().lines().filter(line => line.starts_with("[Move "))
  rows.flat_map(row => row.split('[').list()[2..].map(it => Text(it.cut(']').0)))
}

// What's saved, the order of the rows, and whose menu or dialog is open.
fn outcome(tab: BrowserTab) -> (Text?, List<Text>, List<Text>) {
  wait(1s)
  opened = tab.texts(css(".boats li:has([aria-expanded=true]) .name"))
  fields = css("dialog label:first-of-type input")
  (
    tab.stored(:unsent, "season"),
    tab.texts(css(".boats .name")),
    if tab.count(fields) == 0 { opened } else { opened + [tab.value(fields)] },
  )
}

test "every button in a row does the same whichever row is picked up, and puts that row back" {
  set_time_limit(5m)
  (screen, pointer) = (each("Race board", "Sailors"), each(Pointer.all))
  tab = open_with(under_way())
  start_again(tab, screen)
  (untouched, buttons) = (outcome(tab), buttons_in_rows(tab))
  expect buttons.size >= 4
  for button in buttons {
    start_again(tab, screen)
    press_with(tab, pointer, button)
    expected = outcome(tab)
    expect expected != untouched

    // A row that the keys have carried off shifts the others as it goes back.
    for (held, steps) in [("A", 0), ("C", 0), ("A", 2)] {
      start_again(tab, screen)
      press_with(tab, pointer, "Move {held}")
      for _ in 0..steps { tab.press("down") }
      wait(1s)
      expect rows_held(tab) == 1
      press_with(tab, pointer, button)
      expect outcome(tab) == expected and rows_held(tab) == 0
    }
  }
}

test "the page stays where it is when a row that's out of sight is put back" {
  pointer = each(Pointer.all)
  tab = open_tab("/")
  tab.resize(390, 600)
  press_with(tab, pointer, "Move Bud Kowalski")
  tab.hover("Mark Tess Whitaker")
  wait(1s)
  row = css(".boats li", showing: "Tess Whitaker")
  before = tab.bounding_box(row)
  press_with(tab, pointer, "Mark Tess Whitaker")
  wait(1s)
  expect rows_held(tab) == 0 and tab.bounding_box(row) == before
  expect tab.bounding_box(css("[role=menu]"))
    .overlaps(BoundingBox { ..before, y: before.y - 10.0, height: before.height + 20.0 })
}
