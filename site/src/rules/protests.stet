// The protests that are still to be heard, and what each would change if it were upheld.
import ./championship { leaders, rounds_of }
import ./club { Fleet }
import ./race { Mark, SailorId }
import ./rounds { Round }
import ./season { Season }

// A protest against `sailor` that hasn't been heard.
pub data Protest { weekend: Size, race: Size, sailor: SailorId, reason: Text }

spec fn is_open(protest: Protest, season: Season) -> Bool {
  protest.weekend < season.weekends.size
    and protest.race < season.weekends[protest.weekend].races.size
    and any line in season.weekends[protest.weekend].races[protest.race].lines {
      line.sailor == protest.sailor and line.protest == protest.reason
    }
}

pub fn open_protests(season: Season) -> List<Protest> {
  // None is overlooked, and none is made up.
  claim every protest: Protest { result.has(protest) == is_open(protest, season) }

  var protests = List<Protest>()
  for weekend, sailed in season.weekends {
    for race, sheet in sailed.races {
      invariant every it: Protest {
        protests.has(it) == (is_open(it, season) and (it.weekend, it.race) < (weekend, race))
      }

      spec earlier = protests
      for at, line in sheet.lines {
        invariant every it: Protest {
          protests.has(it)
            == (earlier.has(it)
              or (it.weekend == weekend and it.race == race and any done in sheet.lines[..at] {
                done.sailor == it.sailor and done.protest == it.reason
              }))
        }

        reason = line.protest else continue
        protests.push(Protest { weekend, race, sailor: line.sailor, reason })
      }
    }
  }

  protests
}

// A sailor whose next fleet hangs on a protest.
pub data Stake { sailor: SailorId, if_dismissed: Fleet, if_upheld: Fleet }

pub fn stakes(season: Season, protest: Protest) -> List<Stake> {
  spec before = season.proposals(protest.weekend)
  spec after = upheld(season, protest).proposals(protest.weekend)

  // Just those are listed whose proposed fleet would be different, with both fleets.
  claim every now in before {
    every then in after {
      if now.sailor == then.sailor and now.to != then.to {
        result.has(Stake { sailor: now.sailor, if_dismissed: now.to, if_upheld: then.to })
      }
    }
  }

  claim every stake in result {
    stake.if_dismissed != stake.if_upheld
      and (any now in before { now.sailor == stake.sailor and now.to == stake.if_dismissed })
      and (any then in after { then.sailor == stake.sailor and then.to == stake.if_upheld })
  }

  standing = season.proposals(protest.weekend)
  changed = upheld(season, protest).proposals(protest.weekend)
  List
    .filled_by(standing.size, at => Stake {
      sailor: standing[at].sailor,
      if_dismissed: standing[at].to,
      if_upheld: changed[at].to,
    })
    .filter(stake => stake.if_dismissed != stake.if_upheld)
}

// The season as it would be if the protest were upheld.
fn upheld(season: Season, protest: Protest) -> Season {
  claim result.weekends.size == season.weekends.size
  claim result.sailors == season.sailors
  claim every at, other in season.weekends {
    at == protest.weekend or identical(result.weekends[at], other)
  }

  claim if is_open(protest, season) {
    result.weekends[protest.weekend].races[protest.race].line_of(protest.sailor)?.mark
      == Mark.disqualified
  }

  var trial = copy season
  trial.record(protest.weekend, protest.race, protest.sailor, :uphold) catch _ {
    panic("a sailor who has a line is entered")
  }

  trial
}

// Who would lead if a protest were upheld, or none if that's who leads now. The caller passes the
// season's rounds, so that each protest has only its own weekend to score again.
pub fn lead_at_stake(season: Season, counted: [Round], protest: Protest) -> List<SailorId>? {
  claim if counted == rounds_of(season)
      and is_open(protest, season)
      and season.weekends[protest.weekend].had_racing() {
    then = leaders(season, rounds_of(upheld(season, protest)))
    if then == leaders(season, counted) { result is none } else { result == then }
  }

  trial = upheld(season, protest)
  after =
    leaders(season, rounds.rescored(counted, trial.weekends, protest.weekend, season.sailors.size))
  proof rounds.one_is_enough(season.weekends, trial.weekends, protest.weekend, season.sailors.size)
  if after == leaders(season, counted) { none } else { after }
}
