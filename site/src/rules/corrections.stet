// Works out whose fleet a correction would have changed, and what a protest would do if upheld.
import ./club { Fleet }
import ./draws { is_due }
import ./race { Mark, SailorId }
import ./season { Season }
import ./weekend { Weekend, had_ice, has_a_starter, is_on_a_sheet }

// Whether a sailor can still be put in the fleet that they're due, or else why not.
pub type Remedy = can_move | has_raced | weekend_is_over | fleet_has_raced | fleet_is_full

// A sailor who is in `fleet` on a weekend, and would have been in `due`.
pub data Shift { weekend: Size, sailor: SailorId, fleet: Fleet, due: Fleet, remedy: Remedy }

pub fn shifts_on(season: Season, weekend: Size) -> List<Shift> {
  require weekend < season.weekends.size

  spec entries = season.weekends[weekend].entries

  // A weekend with no racing passes its corrections on, unless it's the latest.
  spec is_listed = weekend == season.weekends.size - 1 or had_ice(season.weekends[weekend])
  claim if not is_listed { result.is_empty() }

  // On any other, everyone who is due in another fleet is listed, once, and nobody else.
  claim if is_listed {
    every entry in entries {
      is_due(season.weekends, weekend, entry, entry.fleet)
        or any shift in result { shift.sailor == entry.sailor }
    }
  }

  claim every shift in result {
    shift.weekend == weekend and shift.due != shift.fleet and any entry in entries {
      entry.sailor == shift.sailor
        and entry.fleet == shift.fleet
        and is_due(season.weekends, weekend, entry, shift.due)
    }
  }

  // It's the same list that a redraw goes by.
  claim if is_listed {
    every at, entry in entries {
      fleet = draws.due_on(season.weekends, weekend)[at].fleet
      (fleet == entry.fleet or any shift in result { shift.sailor == entry.sailor })
        and every shift in result { shift.sailor != entry.sailor or shift.due == fleet }
    }
  }

  claim result.all_distinct(shift => shift.sailor)
  claim every shift in result {
    shift.remedy == remedy_for(season, weekend, shift.sailor, shift.due)
  }

  // Nobody who has a result is offered a move.
  claim every shift in result {
    if season.weekends[weekend].has_result(shift.sailor) { shift.remedy == :has_raced }
  }

  if weekend < season.last() and not season.weekends[weekend].had_racing() { return [] }
  fleets = draws.due_on(season.weekends, weekend)
  var shifts = List<Shift>()
  for at, entry in season.weekends[weekend].entries {
    // These spare the prover a long search.
    invariant shifts.all_distinct(shift => shift.sailor)
    invariant every shift in shifts {
      every later in at..entries.size { entries[later].sailor != shift.sailor }
    }

    due = fleets[at].fleet
    if due == entry.fleet { continue }
    remedy = remedy_for(season, weekend, entry.sailor, due)
    shifts.push(Shift { weekend, sailor: entry.sailor, fleet: entry.fleet, due, remedy })
  }

  shifts
}

pub fn shifts(season: Season) -> List<Shift> {
  claim every weekend in 0..season.weekends.size {
    every shift in shifts_on(season, weekend) { result.has(shift) }
  }

  claim every shift in result {
    any weekend in 0..season.weekends.size { shifts_on(season, weekend).has(shift) }
  }

  List.filled_by(season.weekends.size, weekend => shifts_on(season, weekend)).flatten()
}

fn remedy_for(season: Season, weekend: Size, sailor: SailorId, due: Fleet) -> Remedy {
  require weekend < season.weekends.size
  spec sailed = season.weekends[weekend]
  spec is_latest = weekend == season.weekends.size - 1
  claim (result == :has_raced) == is_on_a_sheet(sailed, sailor)
  claim if result == :weekend_is_over { not is_latest }
  claim if result == :fleet_has_raced { is_latest and has_a_starter(sailed, due) }
  claim if result is :can_move | :fleet_is_full {
    is_latest
      and not has_a_starter(sailed, due)
      and (result == :can_move) == (redrawn(season).latest().fleet_of(sailor) == due)
  }

  if season.weekends[weekend].has_result(sailor) { return :has_raced }
  if weekend < season.last() { return :weekend_is_over }
  if season.latest().has_raced(due) { return :fleet_has_raced }

  // Whether there's a berth depends on who else moves, so this tries the whole redraw.
  if redrawn(season).latest().fleet_of(sailor) == due { :can_move } else { :fleet_is_full }
}

fn redrawn(season: Season) -> Season {
  var trial = copy season
  trial.redraw()
  trial
}

// The moves that are made are just the ones that were offered.
pub proof fn offers_are_kept(season: Season) {
  claim if shifts_on(season, season.last()) returns offered {
    if redrawn(season) returns after { are_offers_kept(offered, season.latest(), after.latest()) }
  }
}

spec fn are_offers_kept(offered: [Shift], before: Weekend, after: Weekend) -> Bool {
  (every shift in offered {
    after.fleet_of(shift.sailor) == if shift.remedy == :can_move { shift.due } else { shift.fleet }
  })
    and (every entry in before.entries {
      after.fleet_of(entry.sailor) == entry.fleet
        or any shift in offered { shift.sailor == entry.sailor }
    })
    and every shift in offered {
      if shift.remedy == :fleet_is_full {
        after.size_of(shift.due) == after.settings.berths.of(shift.due)
      }
    }
}

// A protest against `sailor` that hasn't been heard.
pub data Protest { weekend: Size, race: Size, sailor: SailorId, reason: Text }

pub spec fn is_open(protest: Protest, season: Season) -> Bool {
  protest.weekend < season.weekends.size
    and protest.race < season.weekends[protest.weekend].races.size
    and any line in season.weekends[protest.weekend].races[protest.race].lines {
      line.sailor == protest.sailor and line.protest == protest.reason
    }
}

pub fn open_protests(season: Season) -> List<Protest> {
  // None is overlooked, and none is made up.
  claim every protest: Protest { result.has(protest) == is_open(protest, season) }

  var protests = List<Protest>()
  for weekend, sailed in season.weekends {
    for race, sheet in sailed.races {
      invariant every it: Protest {
        protests.has(it) == (is_open(it, season) and (it.weekend, it.race) < (weekend, race))
      }

      spec earlier = protests
      for at, line in sheet.lines {
        invariant every it: Protest {
          protests.has(it)
            == (earlier.has(it)
              or (it.weekend == weekend and it.race == race and any done in sheet.lines[..at] {
                done.sailor == it.sailor and done.protest == it.reason
              }))
        }

        reason = line.protest else continue
        protests.push(Protest { weekend, race, sailor: line.sailor, reason })
      }
    }
  }

  protests
}

// A sailor whose next fleet hangs on a protest.
pub data Stake { sailor: SailorId, if_dismissed: Fleet, if_upheld: Fleet }

pub fn stakes(season: Season, protest: Protest) -> List<Stake> {
  spec before = season.proposals(protest.weekend)
  spec after = upheld(season, protest).proposals(protest.weekend)

  // Just those are listed whose proposed fleet would be different, with both fleets.
  claim every now in before {
    every then in after {
      if now.sailor == then.sailor and now.to != then.to {
        result.has(Stake { sailor: now.sailor, if_dismissed: now.to, if_upheld: then.to })
      }
    }
  }

  claim every stake in result {
    stake.if_dismissed != stake.if_upheld
      and (any now in before { now.sailor == stake.sailor and now.to == stake.if_dismissed })
      and (any then in after { then.sailor == stake.sailor and then.to == stake.if_upheld })
  }

  standing = season.proposals(protest.weekend)
  changed = upheld(season, protest).proposals(protest.weekend)
  List
    .filled_by(standing.size, at => Stake {
      sailor: standing[at].sailor,
      if_dismissed: standing[at].to,
      if_upheld: changed[at].to,
    })
    .filter(stake => stake.if_dismissed != stake.if_upheld)
}

// The season as it would be if the protest were upheld.
pub fn upheld(season: Season, protest: Protest) -> Season {
  claim result.weekends.size == season.weekends.size
  claim result.sailors == season.sailors
  claim every at, other in season.weekends {
    at == protest.weekend or identical(result.weekends[at], other)
  }

  claim if is_open(protest, season) {
    result.weekends[protest.weekend].races[protest.race].line_of(protest.sailor)?.mark
      == Mark.disqualified
  }

  var trial = copy season
  trial.record(protest.weekend, protest.race, protest.sailor, :uphold) catch _ {
    panic("a sailor who has a line is entered")
  }

  trial
}
