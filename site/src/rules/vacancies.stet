// Says who is next in line for a fleet's spare berth, and promotes them when the scorer asks.
import ./club { Fleet }
import ./draws
import ./race { SailorId }
import ./season { Season }
import ./standings
import ./weekend {
  Entry, Weekend, spec_had_racing, spec_has_finished, spec_has_raced, spec_has_result,
}

// Whether a sailor who was ranked in `below` on `raced` may go up from it on `latest`.
spec fn is_free_to_go(sailor: SailorId, below: Fleet, raced: Weekend, latest: Weekend) -> Bool {
  latest.entries.has(Entry { sailor, fleet: below, drawn: below })
    and spec_has_finished(raced, sailor)
    and not spec_has_result(latest, sailor)
}

// Whether `offered` was ranked, and at least as high as everyone who is free to go.
spec fn heads_the_line(offered: SailorId?, below: Fleet, raced: Weekend, latest: Weekend) -> Bool {
  order = standings.of(raced, below).ranked.map(row => row.card.sailor)
  (offered is none or any sailor in order { sailor == offered }) and every at, sailor in order {
    if is_free_to_go(sailor, below, raced, latest) {
      any ahead in 0..at + 1 { order[ahead] == offered }
    }
  }
}

spec fn is_last_with_ice(weekends: [Weekend], at: Int, before: Int) -> Bool {
  spec_had_racing(weekends[at])
    and every later in at + 1..before { not spec_had_racing(weekends[later]) }
}

// The sailor whom `fleet` offers its spare berth to on the latest weekend.
pub fn next_in_line(season: Season, fleet: Fleet) -> SailorId? {
  spec last = season.weekends.size - 1
  spec now = season.weekends[last]
  spec lower = if fleet == :gold { Fleet.silver } else { Fleet.bronze }
  spec is_open = fleet != :bronze
    and now.entries.count(entry => entry.fleet == fleet) < now.settings.berths.of(fleet)
    and not spec_has_raced(now, fleet)
    and not spec_has_raced(now, lower)

  // There's an offer just when the fleet is open and has a line, and it goes to the head of that.
  claim if result is some(sailor) {
    is_open and any at in 0..last {
      is_last_with_ice(season.weekends, at, last)
        and is_free_to_go(sailor, lower, season.weekends[at], now)
    }
  }

  claim every at in 0..last {
    if is_open and is_last_with_ice(season.weekends, at, last) {
      heads_the_line(result, lower, season.weekends[at], now)
    }
  }

  // Nobody goes up by staying home while their own fleet raced.
  claim every entry in now.entries {
    if result == entry.sailor { not spec_has_raced(now, entry.fleet) }
  }

  below = try Fleet.all.get(Int(fleet) + 1)
  latest = season.latest()
  if season.last() == 0 or not latest.has_room(fleet) { return none }
  if latest.has_raced(fleet) or latest.has_raced(below) { return none }

  source = season.weekends[draws.source_of(season.weekends, season.last())]
  order = standings.of(source, below).ranked.map(row => row.card.sailor)
  try order.first_where(sailor => {
    latest.draw_of(sailor) == below
      and latest.fleet_of(sailor) == below
      and source.has_finished(sailor)
      and not latest.has_result(sailor)
  })
}

// `named` is the sailor whom the scorer was offered. Nobody else goes up in their place.
pub fn promote(edit season: Season, named: SailorId, fleet: Fleet) {
  spec before = (old season).latest()
  spec is_next = next_in_line(old season, fleet) == named

  // An offer is never refused, and nothing else is acted on.
  claim succeeds
  claim if is_next { season.latest().fleet_of(named) == fleet } else { season == old season }

  // Nobody else moves, nobody goes further than one fleet up, and every draw and seed stands.
  claim season.latest().entries.size == before.entries.size and every at, was in before.entries {
    now = season.latest().entries[at]
    now == was
      or (was.sailor == named
        and Int(fleet) == Int(was.fleet) - 1
        and now == Entry { ..was, fleet })
  }

  // Nobody leaves a fleet that has raced.
  claim every at, was in before.entries {
    if spec_has_raced(before, was.fleet) { season.latest().entries[at] == was }
  }

  // No berth is made for them, and no fleet is overfilled.
  claim season.latest().settings == before.settings
  claim every it: Fleet { season.latest().size_of(it) <= before.settings.berths.of(it) }

  if next_in_line(season, fleet) == named { season.assign(named, fleet) }
}
