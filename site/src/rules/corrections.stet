// Works out whose fleet a correction would have changed.
import ./club { Fleet }
import ./draws { is_due }
import ./race { SailorId }
import ./season { Season }
import ./weekend { Weekend, spec_had_racing, spec_has_raced, spec_has_result }

// Whether a sailor can still be put in the fleet that they're due, or else why not.
pub type Remedy = can_move | has_raced | weekend_is_over | fleet_has_raced | fleet_is_full

// A sailor who is in `fleet` on a weekend, and would have been in `due`.
pub data Shift { weekend: Size, sailor: SailorId, fleet: Fleet, due: Fleet, remedy: Remedy }

pub fn shifts_on(season: Season, weekend: Size) -> List<Shift> {
  require weekend < season.weekends.size

  spec entries = season.weekends[weekend].entries

  // A weekend with no racing passes its corrections on, unless it's the latest.
  spec is_listed = weekend == season.weekends.size - 1 or spec_had_racing(season.weekends[weekend])
  claim if not is_listed { result.is_empty() }

  // On any other, everyone who is due in another fleet is listed, once, and nobody else.
  claim if is_listed {
    every entry in entries {
      is_due(season.weekends, weekend, entry, entry.fleet)
        or any shift in result { shift.sailor == entry.sailor }
    }
  }

  claim every shift in result {
    shift.weekend == weekend and shift.due != shift.fleet and any entry in entries {
      entry.sailor == shift.sailor
        and entry.fleet == shift.fleet
        and is_due(season.weekends, weekend, entry, shift.due)
    }
  }

  // It's the same list that a redraw goes by.
  claim if is_listed {
    every at, entry in entries {
      fleet = draws.due_on(season.weekends, weekend)[at].fleet
      (fleet == entry.fleet or any shift in result { shift.sailor == entry.sailor })
        and every shift in result { shift.sailor != entry.sailor or shift.due == fleet }
    }
  }

  claim result.all_distinct(shift => shift.sailor)
  claim every shift in result {
    shift.remedy == remedy_for(season, weekend, shift.sailor, shift.due)
  }

  // Nobody who has a result is offered a move.
  claim every shift in result {
    if season.weekends[weekend].has_result(shift.sailor) { shift.remedy == :has_raced }
  }

  if weekend < season.last() and not season.weekends[weekend].had_racing() { return [] }
  fleets = draws.due_on(season.weekends, weekend)
  var shifts = List<Shift>()
  for at, entry in season.weekends[weekend].entries {
    // These spare the prover a long search.
    invariant shifts.all_distinct(shift => shift.sailor)
    invariant every shift in shifts {
      every later in at..entries.size { entries[later].sailor != shift.sailor }
    }

    due = fleets[at].fleet
    if due == entry.fleet { continue }
    remedy = remedy_for(season, weekend, entry.sailor, due)
    shifts.push(Shift { weekend, sailor: entry.sailor, fleet: entry.fleet, due, remedy })
  }

  shifts
}

pub fn shifts(season: Season) -> List<Shift> {
  claim every weekend in 0..season.weekends.size {
    every shift in shifts_on(season, weekend) { result.has(shift) }
  }

  claim every shift in result {
    any weekend in 0..season.weekends.size { shifts_on(season, weekend).has(shift) }
  }

  List.filled_by(season.weekends.size, weekend => shifts_on(season, weekend)).flatten()
}

fn remedy_for(season: Season, weekend: Size, sailor: SailorId, due: Fleet) -> Remedy {
  require weekend < season.weekends.size
  spec sailed = season.weekends[weekend]
  spec is_latest = weekend == season.weekends.size - 1
  claim (result == :has_raced) == spec_has_result(sailed, sailor)
  claim if result == :weekend_is_over { not is_latest }
  claim if result == :fleet_has_raced { is_latest and spec_has_raced(sailed, due) }
  claim if result is :can_move | :fleet_is_full {
    is_latest
      and not spec_has_raced(sailed, due)
      and (result == :can_move) == (redrawn(season).latest().fleet_of(sailor) == due)
  }

  if season.weekends[weekend].has_result(sailor) { return :has_raced }
  if weekend < season.last() { return :weekend_is_over }
  if season.latest().has_raced(due) { return :fleet_has_raced }

  // Whether there's a berth depends on who else moves, so this tries the whole redraw.
  if redrawn(season).latest().fleet_of(sailor) == due { :can_move } else { :fleet_is_full }
}

fn redrawn(season: Season) -> Season {
  var trial = copy season
  trial.redraw()
  trial
}

// The moves that are made are just the ones that were offered.
pub proof fn offers_are_kept(season: Season) {
  claim if shifts_on(season, season.last()) returns offered {
    if redrawn(season) returns after { are_offers_kept(offered, season.latest(), after.latest()) }
  }
}

spec fn are_offers_kept(offered: [Shift], before: Weekend, after: Weekend) -> Bool {
  (every shift in offered {
    after.fleet_of(shift.sailor) == if shift.remedy == :can_move { shift.due } else { shift.fleet }
  })
    and (every entry in before.entries {
      after.fleet_of(entry.sailor) == entry.fleet
        or any shift in offered { shift.sailor == entry.sailor }
    })
    and every shift in offered {
      if shift.remedy == :fleet_is_full {
        after.size_of(shift.due) == after.settings.berths.of(shift.due)
      }
    }
}
