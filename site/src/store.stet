// The season, which is saved in the browser, and the part of it that's on the screen.
import storage
import extra/undo
import widgets/toasts
import ./rescue
import ./rules/championship
import ./rules/club { Fleet }
import ./rules/corrections
import ./rules/example
import ./rules/promotion { Proposal }
import ./rules/protests
import ./rules/race { Change, SailorId }
import ./rules/season { Season }
import ./rules/standings
import ./rules/weekend { Refusal }
import ./words

// After another tab's change, an Undo here would erase that tab's work.
live slot =
  storage.slot("season", example.sample, area: :unsent, on.outside_change: @history.clear())

pub live saved = @slot.value
pub live is_example = @saved.club == example.sample.club

// Whether the text that's stored isn't a season, so that `saved` is the example.
pub live is_unreadable = @slot.is_unreadable

pub fn read_again() { @slot.read_again() }

pub table Screen | title: Str {
  board          | "Race board"
  standings      | "Standings"
  next           | "Next fleets"
  season         | "Season"
  championship   | "Championship"
  roster         | "Sailors"
  rules          | "Club rules"
}

pub var screen = Screen.board

// With none, the page follows the latest weekend, and the last race that has a result.
var chosen_weekend: Size? = none
var chosen_race: Size? = none

// A version of the season remembers where it was made, so that Undo and Redo happen in sight.
data Place { screen: Screen = :board, weekend: Size = 0, race: Size = 0 }
data Version { season: Season, made_at: Place }

var changed_at = Place {}
var history = undo.History<Version>.new(max_steps: 200)

pub live can_undo = @history.can_undo()
pub live can_redo = @history.can_redo()

pub live weekend_at: Size = min(@chosen_weekend else @saved.last(), @saved.last())
pub live shown = @saved.weekends[@weekend_at]
pub live is_latest = @weekend_at == @saved.last()

live last_begun = @shown.races.find_last_where(race => not race.lines.is_empty()) else 0
pub live race_at: Size = min(@chosen_race else @last_begun, @shown.races.size - 1)

pub live tables = Fleet.all.map(fleet => standings.of(@shown, fleet))
pub live proposals = @saved.proposals(@weekend_at)
pub live protests = protests.open_protests(@saved)
pub live shifts = corrections.shifts(@saved)
pub live rounds = championship.rounds_of(@saved)
pub live overall = championship.table(@saved, @rounds)

pub fn proposal_for(sailor: SailorId) -> Proposal? {
  try @proposals.first_where(proposal => proposal.sailor == sailor)
}

pub fn show_screen(chosen: Screen) { @screen = chosen }

pub fn show_weekend(at: Size) {
  @chosen_weekend = at
  @chosen_race = none
}

pub fn show_race(at: Size) { @chosen_race = at }

// Stops following the latest race, so that another tab can't turn the board under a dialog.
pub fn stay() { (@chosen_weekend, @chosen_race) = (@weekend_at, @race_at) }

// Every change to the season goes through here. If it's refused, this says why and returns false.
pub fn change(make: fn(edit Season) fails Refusal) -> ignorable Bool {
  var next = copy @saved
  make(edit next) catch refusal {
    toasts.show(words.refusal(refusal), kind: :warning)
    return false
  }

  save(next)
}

pub fn start_over(with_season: Season, first_screen: Screen) -> ignorable Bool {
  if not save(with_season) { return false }
  (@screen, @chosen_weekend, @chosen_race) = (first_screen, none, none)
  true
}

fn save(next: Season) -> Bool {
  if next == @saved { return true }
  before = current()
  place = Place { screen: @screen, weekend: @weekend_at, race: @race_at }
  if not restore(Version { season: next, made_at: place }) { return false }
  @history.record(before)
  true
}

fn current() -> Version { Version { season: @saved, made_at: @changed_at } }

type Outdated {}

// A tab that was asleep hasn't heard what the others saved. Its change was chosen from an old
// screen, so this refuses it, and the page catches up instead.
fn restore(version: Version) -> Bool {
  on_screen = copy @saved
  @slot.change(newest => {
    if newest != on_screen { fail Outdated {} }
    newest = version.season
  }) catch _ {
    toasts.show(
      "The season was changed in another tab, so that wasn't done. Check it, and try again.",
      kind: :warning,
    )
    return false
  }

  @changed_at = version.made_at
  rescue.look_again()
  true
}

fn show_place(place: Place) {
  (@screen, @chosen_weekend, @chosen_race) = (place.screen, place.weekend, place.race)
}

pub fn step_back() {
  var version = current()
  if not @history.undo(edit version) { return }
  undone_at = copy @changed_at
  if restore(version) { show_place(undone_at) }
}

pub fn step_forward() {
  var version = current()
  if not @history.redo(edit version) { return }
  if restore(version) { show_place(version.made_at) }
}

// Changes a sailor's result in the race that's on the board.
pub fn record(sailor: SailorId, result: Change) -> ignorable Bool {
  (weekend, race) = (@weekend_at, @race_at)

  // Otherwise, erasing a race's only result would turn the board back to the race before.
  show_race(race)
  before = copy @shifts
  if not change(season => season.record(weekend, race, sailor, result)) { return false }
  if not @is_latest and @shifts != before and not @shifts.is_empty() {
    toasts.show("That correction changes the fleets that would have been drawn.")
  }

  true
}
