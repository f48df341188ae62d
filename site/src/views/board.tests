import test_tabs { BrowserTab, css, open_tab, wait }
import ../rules/fixtures { club_after, move_on, season_of, small_club }
import ../rules/shorthand { sail }
import ./helpers {
  carry, drag, go_to, go_to_weekend, mark, open_on_a_phone, open_with, order_in, pits_of,
}

with test_tabs

fn after_one_race() -> BrowserTab { open_with(club_after(["ABC DE"])) }

test "sailors are finished with a tap each, and the order outlasts a reload" {
  tab = open_with(small_club())
  for sailor in ["C", "A", "E"] { tab.click("Finish {sailor}") }
  tab.reload()
  expect order_in(tab, "gold") == "1 C, 2 A" and pits_of(tab, "gold") == "B"
  expect order_in(tab, "silver") == "1 E" and pits_of(tab, "bronze") == "G H I"
  expect tab.texts(css(".fleets .fleet-heading small"))
    == ["2 of 3 started", "1 of 3 started", "0 of 3 started"]
}

test "sailors are dragged into place, out of the pits and back" {
  tab = after_one_race()
  tab.resize(1360, 900)
  drag(tab, "C", css(".gold .order"))
  expect order_in(tab, "gold") == "1 C, 2 A, 3 B"
  drag(tab, "F", css(".silver .order"))
  expect order_in(tab, "silver") == "1 F, 2 D, 3 E"
  drag(tab, "H", css(".bronze .order"))
  expect order_in(tab, "bronze") == "1 H"
  drag(tab, "A", css(".gold .pits"))
  expect order_in(tab, "gold") == "1 C, 2 B" and pits_of(tab, "gold") == "A"
}

test "a drag that's given up changes nothing, and none crosses into another fleet" {
  tab = after_one_race()
  tab.resize(1360, 900)
  carry(tab, "C", css(".gold .order"))
  tab.press("escape")
  tab.pointer_up()
  wait(1s)
  expect order_in(tab, "gold") == "1 A, 2 B, 3 C"
  drag(tab, "D", css(".gold .order"))
  expect order_in(tab, "gold") == "1 A, 2 B, 3 C" and order_in(tab, "silver") == "1 D, 2 E"
}

fn phone_after_one_race() -> BrowserTab { open_on_a_phone(club_after(["AB DE"])) }

fn name_of(sailor: Str) -> Text { css(".boats .name", text: sailor) }

// Rests a finger on a sailor until they lift, and slides them over the top of an element.
fn carry_by_finger(tab: BrowserTab, sailor: Str, to: Str) {
  tab.finger_down(name_of(sailor), 5.0, 5.0)
  wait(1s)
  tab.finger_move(to, 60.0, 8.0)
  wait(500ms)
}

fn let_go(tab: BrowserTab) {
  tab.finger_up()
  wait(1s)
}

test "a finger drags sailors into place, out of the pits and back" {
  tab = phone_after_one_race()
  carry_by_finger(tab, "B", css(".gold .order"))
  let_go(tab)
  expect order_in(tab, "gold") == "1 B, 2 A"
  carry_by_finger(tab, "C", css(".gold .order li:nth-child(2)"))
  let_go(tab)
  expect order_in(tab, "gold") == "1 B, 2 C, 3 A" and pits_of(tab, "gold") == ""
  carry_by_finger(tab, "B", css(".gold .pits"))
  let_go(tab)
  tab.reload()
  expect order_in(tab, "gold") == "1 C, 2 A" and pits_of(tab, "gold") == "B"
}

test "a finger drags by the handle at once, or taps it and then the new place" {
  tab = phone_after_one_race()
  tab.finger_down("Move B", 5.0, 5.0)
  tab.finger_move(css(".gold .order"), 20.0, 8.0)
  wait(500ms)
  let_go(tab)
  expect order_in(tab, "gold") == "1 B, 2 A"
  tab.tap("Move A")
  tab.tap(name_of("B"))
  wait(1s)
  expect order_in(tab, "gold") == "1 A, 2 B"
}

test "a swipe over a sailor scrolls the page, and changes no result" {
  tab = phone_after_one_race()
  top = tab.bounding_box(css(".gold .order")).y
  tab.finger_down(name_of("B"), 5.0, 5.0)
  tab.finger_move(css(".gold .order"), 60.0, 8.0)
  let_go(tab)
  expect tab.bounding_box(css(".gold .order")).y < top
  expect order_in(tab, "gold") == "1 A, 2 B" and tab.is_disabled("Undo")
}

test "a drag by finger that's interrupted changes nothing" {
  tab = phone_after_one_race()
  carry_by_finger(tab, "B", css(".gold .order"))
  expect tab.has_text(css("body"), "B is 1 of 2 in Gold finishing order.")
  tab.cancel_touch()
  wait(1s)
  expect order_in(tab, "gold") == "1 A, 2 B" and tab.is_disabled("Undo")
}

test "the keys move a sailor too" {
  tab = after_one_race()
  tab.focus("Move A")
  for key in ["space", "down", "space"] { tab.press(key) }
  expect order_in(tab, "gold") == "1 B, 2 A, 3 C"
}

test "a mark moves up those behind, and can be taken back" {
  tab = after_one_race()
  mark(tab, "A", "Disqualified")
  mark(tab, "B", "Retired")
  expect order_in(tab, "gold") == "DSQ A, RET B, 1 C"
  mark(tab, "A", "Finished")
  mark(tab, "B", "On duty")
  mark(tab, "C", "Did not start")
  expect order_in(tab, "gold") == "1 A" and pits_of(tab, "gold") == "AVG B C"
}

test "each race has its own order, and an empty one can be removed" {
  tab = after_one_race()
  tab.click("Add a race")
  tab.click("Finish B")
  expect order_in(tab, "gold") == "1 B" and not tab.is_visible("Remove race 2")
  go_to(tab, "Race 1")
  expect order_in(tab, "gold") == "1 A, 2 B, 3 C"
  go_to(tab, "Race 2")
  mark(tab, "B", "Did not start")
  expect order_in(tab, "gold") == ""
  tab.click("Remove race 2")
  expect order_in(tab, "gold") == "1 A, 2 B, 3 C"
}

test "each weekend shows its own fleets, and an empty fleet says so" {
  var season = season_of("AB CD")
  sail(edit season, "BA")
  move_on(edit season)
  tab = open_with(season)
  expect pits_of(tab, "gold") == "B" and pits_of(tab, "silver") == "A C D"
  go_to_weekend(tab, 1)
  expect order_in(tab, "gold") == "1 B, 2 A" and tab.is_visible("Nobody is in Bronze this weekend.")
}

test "Enter finishes one sailor after another, and the focus ends on the last" {
  tab = open_tab("/")
  tab.press_in("Finish Mai Xiong", "enter")
  for _ in 0..2 {
    expect tab.count(css(".silver .pits .finish:focus")) == 1
    tab.press("enter")
  }

  finishers = tab.texts(css(".silver .order .name"))
  expect finishers.size == 7 and finishers[4] == "Mai Xiong"
  expect tab.is_focused("Move {finishers[6]}")
}

test "the focus goes to the arrow below, which an Enter that's held down doesn't press" {
  tab = open_with(small_club())
  tab.focus("Finish E")
  tab.key_down("enter")
  tab.key_repeat("enter")
  tab.key_up("enter")
  expect order_in(tab, "silver") == "1 E" and tab.is_focused("Finish F")
}
