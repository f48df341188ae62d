// The absence rule. A sailor who misses more weekends in a row than the club's grace goes down.
import ./club { Fleet, Settings }
import ./race { SailorId }
import ./weekend { Weekend, spec_is_late, spec_had_racing, spec_has_raced, spec_has_result }

// The rule for the claims, from the sheets themselves.
pub spec fn spec_missed_in_a_row(weekends: [Weekend], sailor: SailorId, fleet: Fleet) -> Int {
  claim 0 <= result <= weekends.size

  last = weekends.last() else return 0
  is_member = last.entries.any(entry => entry.sailor == sailor and entry.fleet == fleet)
  is_elsewhere = spec_had_racing(last) and not is_member
  if is_elsewhere or spec_is_late(last, sailor, fleet) or spec_has_result(last, sailor) { return 0 }
  spec_missed_in_a_row(weekends[..weekends.size - 1], sailor, fleet)
    + Int(spec_has_raced(last, fleet))
}

// Counts back from the last of `weekends`. One on which the fleet didn't race is passed over, and
// the count starts again after a race, a turn of duty, a late arrival, or a weekend with any racing
// that the sailor spent outside the fleet.
pub fn missed_in_a_row(weekends: [Weekend], sailor: SailorId, fleet: Fleet) -> Size {
  claim result == spec_missed_in_a_row(weekends, sailor, fleet)

  // Bad ice is never held against anyone.
  claim result <= weekends.count(weekend => weekend.has_raced(fleet))

  var missed: Size = 0
  for at, weekend in reverse weekends {
    invariant missed + spec_missed_in_a_row(weekends[..at], sailor, fleet)
      == spec_missed_in_a_row(weekends, sailor, fleet)

    if weekend.has_result(sailor) or weekend.is_late(sailor, fleet) { break }
    if weekend.fleet_of(sailor) != fleet and weekend.had_racing() { break }
    if weekend.has_raced(fleet) { missed += 1 }
  }

  missed
}

// Strike out every weekend on which nobody raced and the sailor had no duty, and their count is the
// same, whichever fleets they were in on those.
pub proof fn bad_ice_changes_no_count(weekends: [Weekend], sailor: SailorId, fleet: Fleet) {
  claim spec_missed_in_a_row(weekends, sailor, fleet) == spec_missed_in_a_row(
    weekends.filter(it => spec_had_racing(it) or spec_has_result(it, sailor)),
    sailor,
    fleet,
  )

  if weekends.size > 0 {
    bad_ice_changes_no_count(weekends[..weekends.size - 1], sailor, fleet)
  }
}

pub fn is_past_grace(missed: Size, settings: Settings) -> Bool {
  settings.grace is some(grace) and missed > grace
}
