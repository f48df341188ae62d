// Builds weekends for the tests of the rules.
import time
import ./club { Fleet, Settings }
import ./race { Change, Mark, SailorId }
import ./weekend { Weekend }

pub fn january(day: Int) -> time.Date {
  time.Date.parse("2027-01-{day.zero_pad(2)}") else panic("January has no such day")
}

// In these tests a sailor is a letter, so that a fleet or a finishing order is a word.
pub fn id(letter: u8) -> SailorId { Int(letter) - Int('A') }

pub fn letters(sailors: [SailorId]) -> Text { sailors.map(it => "{Char(u8(it + 65))}").join("") }

// `fleets` is as "ABC DE FG", from Gold down.
pub fn weekend_of(fleets: Str, settings: Settings = Settings {}) -> Weekend {
  var weekend = Weekend(january(2), "Lake Mendota", settings)
  for at, members in fleets.split(' ').list() {
    for letter in members.bytes { weekend.enter(id(letter), Fleet.all[at]) }
  }

  weekend
}

pub fn fleets_of(weekend: Weekend) -> Text {
  Fleet.all.map(fleet => letters(weekend.members(fleet).sorted())).join(" ")
}

// Reads a finishing order such as "BA-C!D*", in which A retired, C was disqualified and D was on
// duty. Spaces mean nothing.
pub fn changes_in(order: Str) -> List<(SailorId, Change)> {
  var changes = List<(SailorId, Change)>(), sailor: SailorId = 0
  for letter in order.replace(" ", "").bytes {
    if letter is 'A'..='Z' { sailor = id(letter) }
    change: Change = match letter {
      '-' => :mark(:retired)
      '!' => :mark(:disqualified)
      '*' => :mark(:excused)
      else => :place(none)
    }

    changes.push((sailor, change))
  }

  changes
}

pub fn sailed(fleets: Str, orders: [Str], settings: Settings = Settings {}) -> Weekend {
  var weekend = weekend_of(fleets, settings: settings)
  for race, order in orders {
    if race > 0 { weekend.add_race() }
    for (sailor, change) in changes_in(order) { weekend.record(race, sailor, change) }
  }

  weekend
}
