// The absence rule. A sailor who misses more weekends in a row than the club's grace goes down.
import ./club { Fleet, Settings }
import ./race { SailorId }
import ./weekend { Weekend }

// Counts back from the last of `weekends`. One on which the fleet didn't race is passed over, and
// the count starts again after a race, a turn of duty or a change of fleet.
pub fn missed_in_a_row(weekends: [Weekend], sailor: SailorId, fleet: Fleet) -> Size {
  // Bad ice is never held against anyone.
  claim result <= weekends.count(weekend => weekend.has_raced(fleet))

  var missed: Size = 0
  for weekend in reverse weekends {
    if weekend.fleet_of(sailor) != fleet or weekend.has_result(sailor) { break }
    if weekend.has_raced(fleet) { missed += 1 }
  }

  missed
}

pub fn is_past_grace(missed: Size, settings: Settings) -> Bool {
  settings.grace is some(grace) and missed > grace
}
