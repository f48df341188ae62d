// Builds weekends and seasons for the tests of the rules.
import time
import ./club { Fleet, Settings }
import ./race { Change, Mark, SailorId }
import ./season { Sailor, Season }
import ./weekend { Weekend }

pub fn january(day: Int) -> time.Date {
  time.Date.parse("2027-01-{day.zero_pad(2)}") else panic("January has no such day")
}

// In these tests a sailor is a letter, so that a fleet or a finishing order is a word.
pub fn id(letter: u8) -> SailorId { Int(letter) - Int('A') }

pub fn letters(sailors: [SailorId]) -> Text { sailors.map(it => "{Char(u8(it + 65))}").join("") }

// `fleets` is as "ABC DE FG", from Gold down.
pub fn weekend_of(fleets: Str, settings: Settings = Settings {}) -> Weekend {
  var weekend = Weekend(january(2), "Lake Mendota", settings)
  for at, members in fleets.split(' ').list() {
    for letter in members.bytes { weekend.enter(id(letter), Fleet.all[at]) }
  }

  weekend
}

pub fn fleets_of(weekend: Weekend) -> Text {
  Fleet.all.map(fleet => letters(weekend.members(fleet).sorted())).join(" ")
}

// Reads a finishing order such as "BA-C!D*", in which A retired, C was disqualified and D was on
// duty. Spaces mean nothing.
pub fn changes_in(order: Str) -> List<(SailorId, Change)> {
  var changes = List<(SailorId, Change)>(), sailor: SailorId = 0
  for letter in order.replace(" ", "").bytes {
    if letter is 'A'..='Z' { sailor = id(letter) }
    change: Change = match letter {
      '-' => :mark(:retired)
      '!' => :mark(:disqualified)
      '*' => :mark(:excused)
      else => :place(none)
    }

    changes.push((sailor, change))
  }

  changes
}

pub fn sailed(fleets: Str, orders: [Str], settings: Settings = Settings {}) -> Weekend {
  var weekend = weekend_of(fleets, settings: settings)
  for race, order in orders {
    if race > 0 { weekend.add_race() }
    for (sailor, change) in changes_in(order) { weekend.record(race, sailor, change) }
  }

  weekend
}

// The letters of `fleets` have to run from A, in order. Each sailor's name is their letter.
pub fn season_of(fleets: Str, settings: Settings = Settings {}) -> Season {
  var season = Season("Test Club", january(2), "Lake Mendota", settings: settings)
  for at, members in fleets.split(' ').list() {
    for letter in members.bytes {
      season.add_sailor(Sailor { name: "{Char(letter)}" }, Fleet.all[at])
    }
  }

  season
}

// Records a race on the latest weekend, after any that it has.
pub fn sail(edit season: Season, order: Str) {
  if not season.latest().is_blank() { season.add_race(season.last()) }
  for (sailor, change) in changes_in(order) {
    season.record(season.last(), season.latest().races.size - 1, sailor, change)
  }
}

pub fn move_on(edit season: Season) {
  season.open_weekend(january(2 + 7 * (season.weekends.size % 5)), "Lake Monona")
}
