// Two tabs share one saved season, and neither may erase what the other has saved.
import json
import test_tabs { BrowserTab, css, open_tab }
import ./rules/fixtures { club_after, january, move_on, season_of, second_weekend, small_club }
import ./rules/season { Sailor }
import ./rules/shorthand { id }
import ./views/helpers {
  begin_opening_weekend, go_to, go_to_weekend, mark, open_weekend, open_with, order_in, saved_in,
}

with test_tabs

test "two tabs score one race together, and neither can undo the other's work" {
  first = open_with(small_club())
  second = open_tab("/")
  first.click("Finish C")
  second.click("Finish A")
  first.click("Finish B")
  expect order_in(second, "gold") == "1 C, 2 A, 3 B" and second.is_disabled("Undo")
  first.click("Undo")
  expect order_in(second, "gold") == "1 C, 2 A" and first.is_disabled("Undo")
}

// A tab that's frozen, or in the back/forward cache, isn't told of another tab's saves.
fn save_unheard(tab: BrowserTab, season: Season) {
  tab.store(:unsent, "season", json.encode(season), is_heard: false)
}

test "a tab that slept through a race doesn't erase it, and goes on from there" {
  tab = open_with(small_club())
  later = club_after(["CA DEF GHI"])
  save_unheard(tab, later)
  tab.click("Finish B")
  expect order_in(tab, "gold") == "1 C, 2 A" and saved_in(tab) == later
  expect tab.has_text(css(".toasts"), "another tab")
  tab.click("Finish B")
  tab.reload()
  expect order_in(tab, "gold") == "1 C, 2 A, 3 B" and order_in(tab, "silver") == "1 D, 2 E, 3 F"
}

// Every way that the page changes the season.
type Deed =
  | finish
  | retire
  | lodge
  | uphold
  | drop_protest
  | add_race
  | remove_race
  | redraw
  | edit_weekend
  | remove_weekend
  | open_weekend
  | add_sailor
  | edit_sailor
  | save_rules
  | new_season
  | load_example
  | open_file
  | undo
  | redo

// A blank second weekend, with a spare race and berth, an open protest and two moves on offer.
fn busy_season() -> Season {
  var season = second_weekend()
  season.record(0, 0, id('G'), :mark(:retired))
  season.record(0, 0, id('A'), :protest("Port and starboard"))
  season.assign(id('I'), none)
  season.add_race(1)
  season
}

// Takes every step of a deed but the last, and returns the control that finishes it.
fn prepare(tab: BrowserTab, deed: Deed) -> Text {
  match deed {
    :finish => "Finish A"
    :retire => {
      tab.click("Mark A")
      "Retired"
    }
    :lodge => {
      go_to_weekend(tab, 1)
      mark(tab, "B", "Protest…")
      "Lodge the protest"
    }
    :uphold => "Uphold the protest against A"
    :drop_protest => {
      go_to_weekend(tab, 1)
      mark(tab, "A", "On duty")
      "Drop the protest"
    }
    :add_race => "Add a race"
    :remove_race => "Remove race 2"
    :redraw => "Move 2 sailors"
    :edit_weekend | :remove_weekend => {
      tab.click("Edit weekend 2")
      tab.type("Lake", "Lake Pepin")
      if deed == :edit_weekend { return "Save" }
      tab.click("Remove this weekend")
      "Remove it"
    }
    :open_weekend => begin_opening_weekend(tab, 3)
    :add_sailor => {
      go_to(tab, "Sailors")
      tab.type("Name", "Zed")
      "Add sailor"
    }
    :edit_sailor => {
      go_to(tab, "Sailors")
      tab.click("Edit H")
      tab.type(css("dialog label:first-of-type input"), "Hal")
      "Save"
    }
    :save_rules => {
      go_to(tab, "Club rules")
      tab.type("Gold berths", "9")
      "Save the rules"
    }
    :new_season | :load_example => {
      tab.click("New season")
      if deed == :new_season { "Start the season" } else { "Load the example" }
    }
    :open_file => {
      tab.add_file("season.json", "application/json", json.encode(small_club()).bytes)
      tab.type(css("input[type=file]"), "season.json")
      "Open it"
    }
    :undo | :redo => {
      tab.click("Finish A")
      if deed == :undo { return "Undo" }
      tab.click("Undo")
      "Redo"
    }
  }
}

test "a change is saved just when the season on the screen is the one that's saved" {
  set_time_limit(5m)
  (deed, is_behind) = (each(Deed.all), each(false, true))
  tab = open_with(busy_season())
  last_step = prepare(tab, deed)
  var newest = saved_in(tab) else panic("the season was saved")
  if is_behind {
    newest.club = "Pepin Runners"
    save_unheard(tab, newest)
  }

  forms = tab.count(css("dialog form"))
  tab.click(last_step)
  expect (saved_in(tab) == newest) == is_behind
  if is_behind {
    expect tab.texts(css("h1")) == ["Pepin Runners"] and tab.has_text(css(".toasts"), "another tab")
    expect tab.count(css(".toolbar :is([aria-label=Undo], [aria-label=Redo]):disabled")) == 2

    // What was typed is still there to try again with.
    expect tab.count(css("dialog form")) == forms
  }
}

test "results that couldn't be saved are kept, and saved once there's room" {
  tab = open_with(small_club())
  tab.set_storage_full(true)
  for sailor in ["B", "A"] { tab.click("Finish {sailor}") }
  expect tab.has_text(css("body"), "couldn't be saved")
  tab.set_storage_full(false)
  tab.click("Finish C")
  tab.reload()
  expect order_in(tab, "gold") == "1 B, 2 A, 3 C"
}

test "renaming a sailor doesn't put back the fleet that another tab took them out of" {
  (first, second) = (open_with(small_club()), open_tab("/"))
  for tab in [first, second] {
    go_to(tab, "Sailors")
    tab.click("Edit I")
  }

  second.type(css("dialog select"), "Not racing")
  second.click("Save")
  if first.count(css("dialog")) == 0 { first.click("Edit I") }
  first.type(css("dialog label:first-of-type input"), "Ida")
  first.click("Save")
  expect second.texts(css(".ashore .name")) == ["Ida"]
}

test "a weekend's date and lake aren't written over one that another tab has just opened" {
  (first, second) = (open_with(small_club()), open_tab("/"))
  first.click("Edit weekend 1")
  first.type("Lake", "Lake Pepin")
  open_weekend(second, 2)
  first.click("Save")
  expect second.texts(css(".weekend-tabs small")) == ["Jan 2 · Lake Pepin", "Jan 9 · Lake Mendota"]
}

test "a protest that's being typed outlasts the next race's start in another tab" {
  (first, second) = (open_with(club_after(["ABC"])), open_tab("/"))
  mark(first, "A", "Protest…")
  first.type("What happened", "Port and starboard")
  second.click("Add a race")
  second.click("Finish A")
  first.click("Lodge the protest")
  expect second.texts(css(".hearing :is(small, q)")) == ["Weekend 1, race 1", "Port and starboard"]
}

// What another tab does to the busy season while a dialog is open in this one.
type Meanwhile =
  | finish
  | erase
  | uphold
  | redraw
  | move_day
  | next_weekend
  | cancel_weekend
  | replace

fn changed_by(meanwhile: Meanwhile) -> Season {
  var season = busy_season()
  match meanwhile {
    :finish => season.record(1, 1, id('C'), :place(none))
    :erase => season.record(0, 0, id('B'), :erase)
    :uphold => season.record(0, 0, id('A'), :uphold)
    :redraw => season.redraw()
    :move_day => season.describe(1, january(30), "Green Lake")
    :next_weekend => move_on(edit season)
    :cancel_weekend => season.cancel_weekend()
    :replace => season = season_of("A")
  }

  season
}

table touches_subject(deed: Deed, meanwhile: Meanwhile) -> Bool {
  _             | :replace                     => true
  :lodge        | :erase                       => true
  :drop_protest | :uphold                      => true
  :edit_sailor  | :redraw                      => true
  :edit_weekend | :move_day or :cancel_weekend => true
  :open_weekend | :move_day or :cancel_weekend or :next_weekend => true
  _             | _                            => false
}

test "a dialog saves just what was typed, where it was meant, or closes if that has changed" {
  set_time_limit(5m)
  deed = each(Deed.lodge, Deed.drop_protest, Deed.edit_sailor, Deed.edit_weekend, Deed.open_weekend)
  meanwhile = each(Meanwhile.all)
  tab = open_with(busy_season())
  last_step = prepare(tab, deed)
  var expected = changed_by(meanwhile)
  tab.store(:unsent, "season", json.encode(expected))
  if touches_subject(deed, meanwhile) {
    expect tab.count(css("dialog")) == 0
  } else {
    tab.click(last_step)
    match deed {
      :lodge => expected.record(0, 0, id('B'), :protest(""))
      :drop_protest => expected.record(0, 0, id('A'), :mark(:excused))
      :edit_sailor => expected.rename(id('H'), Sailor { name: "Hal" })
      :edit_weekend => expected.describe(1, january(9), "Lake Pepin")
      else => expected.open_weekend(january(16), "Lake Monona")
    }
  }

  expect saved_in(tab) == expected
  expect tab.has_text(css("body"), "another tab") == touches_subject(deed, meanwhile)
}

test "every screen follows when another tab replaces the season with a smaller one" {
  left_on = each(Screen.all)
  tab = open_tab("/")
  go_to(tab, left_on.title)
  if left_on is :standings | :championship { tab.click(css(".link", text: "Tess Whitaker")) }
  tab.store(:unsent, "season", json.encode(season_of("A")))
  expect tab.texts(css("h1")) == ["Test Club"] and not tab.has_text(css("main"), "Tess")
}

test "the question before removing a weekend closes when another tab changes what would be lost" {
  meanwhile = each(Meanwhile.finish, Meanwhile.redraw, Meanwhile.next_weekend)
  tab = open_with(busy_season())
  expect tab.is_visible(prepare(tab, :remove_weekend))
  tab.store(:unsent, "season", json.encode(changed_by(meanwhile)))
  expect not tab.is_visible("Remove it") and saved_in(tab) == changed_by(meanwhile)
}
