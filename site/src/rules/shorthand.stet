// A short way to write results, for the example season and for tests. Each sailor is a letter, so
// in the finishing order "BA-C!D*", B won, A retired, C was disqualified and D was on duty.
import ./race { Change, SailorId }
import ./season { Season }

pub fn id(letter: u8) -> SailorId { Int(letter) - Int('A') }

pub fn changes_in(order: Str) -> List<(SailorId, Change)> {
  var changes = List<(SailorId, Change)>(), sailor: SailorId = 0
  for letter in order.replace(" ", "").bytes {
    if letter is 'A'..='Z' { sailor = id(letter) }
    change: Change = match letter {
      '-' => :mark(:retired)
      '!' => :mark(:disqualified)
      '*' => :mark(:excused)
      else => :place(none)
    }

    changes.push((sailor, change))
  }

  changes
}

// Records a race on the latest weekend, after any that it has.
pub fn sail(edit season: Season, order: Str) {
  if not season.latest().is_blank() { season.add_race(season.last()) }
  for (sailor, change) in changes_in(order) {
    season.record(season.last(), season.latest().races.size - 1, sailor, change)
  }
}
