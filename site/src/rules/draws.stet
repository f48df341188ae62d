// Which fleet each sailor is due on a weekend, going by earlier results as they stand now. A
// correction changes that, even across bad ice, which is any run of weekends with no racing.
//
// The rule comes first, then the code that's proved to keep it, and then what follows from it.
import ./club { Fleet }
import ./promotion { Proposal }
import ./race { SailorId }
import ./weekend { Due, Entry, Weekend, spec_had_racing }

// The rule: an entry is due the fleet that it's in, unless another is due instead of its draw.
pub spec fn is_due(weekends: [Weekend], weekend: Size, entry: Entry, fleet: Fleet) -> Bool {
  opaque
  if weekend == 0 or weekend >= weekends.size { return fleet == entry.fleet }
  source = source_of(weekends, weekend)
  proposals = promotion.propose(weekends[..source + 1])
  proposed = proposals.first_where(it => it.sailor == entry.sailor)?.to
  instead = spec_due_instead(weekends[source + 1..weekend + 1], entry.sailor, proposed)
  fleet == (instead else entry.fleet)
}

// The fleet that a sailor is due instead of their draw on the last weekend of `run`. It's none if
// the draw stands, and with it any move by hand. The run starts just after the source, whose
// results now give the sailor `proposed`.
spec fn spec_due_instead(run: [Weekend], sailor: SailorId, proposed: Fleet?) -> Fleet? {
  last = try run.last()
  drawn = last.draw_of(sailor)

  // The first draw answers to the proposal, and so does one that a correction made.
  if run.size == 1 or (last.moved_across_bad_ice.has(sailor) and proposed is not none) {
    return if drawn is none or drawn == proposed { none } else { proposed }
  }

  // A draw that was only handed on from the weekend before leaves the same fleet due.
  earlier = spec_due_instead(run[..run.size - 1], sailor, proposed)
  stayed_in = run[run.size - 2].fleet_of(sailor)
  if drawn is none or drawn == stayed_in { return earlier }

  // Any other should have been the fleet that they were due, or else the one that they were in.
  due = if earlier is none { stayed_in } else { earlier }
  if drawn == due { none } else { due }
}

// The weekend whose results a later one's fleets rest on. That's the last before it that had
// racing, or else the first.
pub fn source_of(weekends: [Weekend], weekend: Size) -> Size {
  proved require 0 < weekend < weekends.size
  claim result < weekend and (result == 0 or spec_had_racing(weekends[result]))
  claim every between in result + 1..weekend { not spec_had_racing(weekends[between]) }

  weekends[..weekend].find_last_where(it => it.had_racing()) else 0
}

// What each entry of a weekend is due, in the order of those entries.
pub fn due_on(weekends: [Weekend], weekend: Size) -> List<Due> {
  require weekend < weekends.size
  claim result.size == weekends[weekend].entries.size
  claim every at, entry in weekends[weekend].entries {
    is_due(weekends, weekend, entry, result[at].fleet)
  }

  if weekend == 0 {
    return weekends[0].entries.map(entry => Due { fleet: entry.fleet })
  }

  source = source_of(weekends, weekend)
  proposals = promotion.propose(weekends[..source + 1])
  run = weekends[source + 1..weekend + 1]
  weekends[weekend].entries.map(entry => {
    proposed = proposals.first_where(it => it.sailor == entry.sailor)?.to
    fleet = due_instead(run, entry.sailor, proposed) else entry.fleet
    Due { fleet, is_across_bad_ice: run.size > 1 and proposed == fleet }
  })
}

fn due_instead(run: [Weekend], sailor: SailorId, proposed: Fleet?) -> Fleet? {
  proved require not run.is_empty()
  claim result == spec_due_instead(run, sailor, proposed)

  // No fleet comes from nowhere.
  claim result is none
    or result == proposed
    or any at in 0..run.size - 1 { result == run[at].fleet_of(sailor) }

  var due: Fleet? = none
  for at, weekend in run {
    invariant due == spec_due_instead(run[..at], sailor, proposed)

    drawn = weekend.draw_of(sailor)
    if at == 0 or (weekend.moved_across_bad_ice.has(sailor) and proposed is not none) {
      due = instead_of(drawn, proposed)
      continue
    }

    // A weekend with no racing hands its fleets on, so any other draw came from results that have
    // been erased.
    handed_on = run[at - 1].fleet_of(sailor)
    if drawn is not none and drawn != handed_on {
      due = instead_of(drawn, if due is none { handed_on } else { due })
    }
  }

  due
}

// A newcomer has no draw, so nothing can correct it.
fn instead_of(drawn: Fleet?, due: Fleet?) -> Fleet? {
  if drawn is none or due == drawn { none } else { due }
}

// Whether a sailor has the draw that the weekend before handed on, or none, on every weekend of
// `run` after the first.
spec fn is_handed_on(run: [Weekend], sailor: SailorId) -> Bool {
  every at in 1..run.size {
    drawn = run[at].draw_of(sailor)
    not run[at].moved_across_bad_ice.has(sailor)
      and (drawn is none or drawn == run[at - 1].fleet_of(sailor))
  }
}

// It follows that the proposal is usually compared with just one draw. That's the first of the run,
// or the one that a correction has since made.
pub proof fn one_draw_decides(run: [Weekend], sailor: SailorId, proposed: Fleet?) {
  require not run.is_empty()

  spec (first, last) = (run[0], run[run.size - 1])
  spec instead = spec_due_instead(run, sailor, proposed)
  claim if is_handed_on(run, sailor) { instead == instead_of(first.draw_of(sailor), proposed) }
  claim if last.moved_across_bad_ice.has(sailor) and proposed is not none {
    instead == instead_of(last.draw_of(sailor), proposed)
  }

  if run.size > 1 { one_draw_decides(run[..run.size - 1], sailor, proposed) }
}

// Whether a proposal now gives its sailor a fleet that they weren't drawn in, and aren't in.
spec fn contradicts(proposal: Proposal, entry: Entry) -> Bool {
  proposal.sailor == entry.sailor
    and entry.drawn is some(drawn)
    and proposal.to != drawn
    and proposal.to != entry.fleet
}

// In those cases, then, a sailor is due another fleet just when a proposal contradicts that draw,
// and it's the proposed one.
pub proof fn moves_just_when_contradicted(
  weekends: [Weekend],
  weekend: Size,
  entry: Entry,
  due: Fleet,
) {
  require 0 < weekend < weekends.size and weekends[weekend].entries.has(entry)
  require is_due(weekends, weekend, entry, due)

  spec source = source_of(weekends, weekend)
  spec run = weekends[source + 1..weekend + 1]
  spec proposals = promotion.propose(weekends[..source + 1])
  spec was_moved = weekends[weekend].moved_across_bad_ice.has(entry.sailor)
  spec as_drawn = if was_moved {
    entry
  } else {
    Entry { ..entry, drawn: run[0].draw_of(entry.sailor) }
  }

  claim if is_handed_on(run, entry.sailor)
      or (was_moved and proposals.any(it => it.sailor == entry.sailor)) {
    (every it in proposals {
      if contradicts(it, as_drawn) { due == it.to }
    })
      and (due == entry.fleet or any it in proposals { contradicts(it, as_drawn) and due == it.to })
  }

  one_draw_decides(run, entry.sailor, proposals.first_where(it => it.sailor == entry.sailor)?.to)
}
