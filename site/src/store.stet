// The season, which is saved in the browser, and the part of it that's on the screen.
import storage
import widgets/toasts
import ./rules/club { Fleet }
import ./rules/corrections
import ./rules/example
import ./rules/promotion { Proposal }
import ./rules/race { Change, SailorId }
import ./rules/season { Season }
import ./rules/standings
import ./rules/weekend { Refusal }
import ./words

live slot = storage.slot("season", example.sample, area: :unsent)

pub live saved = @slot.value

pub table Screen | title: Str {
  board          | "Race board"
  standings      | "Standings"
  next           | "Next fleets"
  roster         | "Sailors"
  rules          | "Club rules"
}

pub var screen = Screen.board

// With none, the page follows the latest weekend, and the last race that has a result.
var chosen_weekend: Size? = none
var chosen_race: Size? = none

pub live weekend_at: Size = min(@chosen_weekend else @saved.last(), @saved.last())
pub live shown = @saved.weekends[@weekend_at]
pub live is_latest = @weekend_at == @saved.last()

live last_begun = @shown.races.find_last_where(race => not race.lines.is_empty()) else 0
pub live race_at: Size = min(@chosen_race else @last_begun, @shown.races.size - 1)

pub live tables = Fleet.all.map(fleet => standings.of(@shown, fleet))
pub live proposals = @saved.proposals(@weekend_at)
pub live protests = corrections.open_protests(@saved)
pub live shifts = corrections.shifts(@saved)

pub fn proposal_for(sailor: SailorId) -> Proposal? {
  try @proposals.first_where(proposal => proposal.sailor == sailor)
}

pub fn show_screen(chosen: Screen) { @screen = chosen }

pub fn show_weekend(at: Size) {
  @chosen_weekend = at
  @chosen_race = none
}

pub fn show_race(at: Size) { @chosen_race = at }

// Every change to the season goes through here. If it's refused, this says why and returns false.
pub fn change(make: fn(edit Season) fails Refusal) -> ignorable Bool {
  var next = copy @saved
  make(edit next) catch refusal {
    toasts.show(words.refusal(refusal), kind: :warning)
    return false
  }

  if next != @saved { @slot.set(next) }
  true
}

// Changes a sailor's result in the race that's on the board.
pub fn record(sailor: SailorId, result: Change) {
  (weekend, race) = (@weekend_at, @race_at)

  // Otherwise, erasing a race's only result would turn the board back to the race before.
  show_race(race)
  before = copy @shifts
  change(season => season.record(weekend, race, sailor, result))
  if not @is_latest and @shifts != before and not @shifts.is_empty() {
    toasts.show("That correction changes the fleets that would have been drawn.")
  }
}
