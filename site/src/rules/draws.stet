// Follows a correction to the weekend that it lands on, through any on which no fleet raced.
import ./club { Fleet }
import ./race { SailorId }
import ./weekend { Weekend, had_ice }

// The weekend whose results a later one's fleets rest on. That's the last before it that had
// racing, or else the first.
pub fn source_of(weekends: [Weekend], weekend: Size) -> Size {
  proved require 0 < weekend < weekends.size
  claim result < weekend and (result == 0 or had_ice(weekends[result]))
  claim every between in result + 1..weekend { not had_ice(weekends[between]) }

  weekends[..weekend].find_last_where(it => it.had_racing()) else 0
}

// Whether a sailor has the draw that the weekend before handed on, or none, on every weekend of
// `run` after the first.
pub spec fn is_handed_on(run: [Weekend], sailor: SailorId) -> Bool {
  every at in 1..run.size {
    drawn = run[at].draw_of(sailor)
    not run[at].carried.has(sailor) and (drawn is none or drawn == run[at - 1].fleet_of(sailor))
  }
}

// The rule for `owed`, however the sailor's draw changed along the run.
pub spec fn debt(run: [Weekend], sailor: SailorId, proposed: Fleet?) -> Fleet? {
  last = try run.last()
  drawn = last.draw_of(sailor)

  // The first draw answers to the proposal, and so does one that a correction made.
  if run.size == 1 or (last.carried.has(sailor) and proposed is not none) {
    return if drawn is none or drawn == proposed { none } else { proposed }
  }

  // A draw that was only handed on leaves the debt as it was.
  (earlier, stayed_in) =
    (debt(run[..run.size - 1], sailor, proposed), run[run.size - 2].fleet_of(sailor))
  if drawn is none or drawn == stayed_in { return earlier }

  // Any other should have been the fleet that they were owed, or else the one that they were in.
  called_for = if earlier is none { stayed_in } else { earlier }
  if drawn == called_for { none } else { called_for }
}

// The fleet that a sailor is owed on the last weekend of `run`, or none if their draw stands, and
// with it any move by hand. The run starts just after the source, which now proposes `proposed`.
pub fn owed(run: [Weekend], sailor: SailorId, proposed: Fleet?) -> Fleet? {
  proved require not run.is_empty()
  claim result == debt(run, sailor, proposed)

  // The proposal is compared with the first draw, or with the one that a correction has since made.
  claim if is_handed_on(run, sailor) { result == instead_of(run[0].draw_of(sailor), proposed) }
  claim if run[run.size - 1].carried.has(sailor) and proposed is not none {
    result == instead_of(run[run.size - 1].draw_of(sailor), proposed)
  }

  claim result is none
    or result == proposed
    or any at in 0..run.size - 1 { result == run[at].fleet_of(sailor) }

  var owing: Fleet? = none
  for at, weekend in run {
    invariant owing == debt(run[..at], sailor, proposed)
    invariant if at > 0 and is_handed_on(run, sailor) {
      owing == instead_of(run[0].draw_of(sailor), proposed)
    }

    drawn = weekend.draw_of(sailor)
    if at == 0 or (weekend.carried.has(sailor) and proposed is not none) {
      owing = instead_of(drawn, proposed)
      continue
    }

    // A weekend with no racing hands its fleets on, so any other draw came from results that have
    // been erased.
    handed_on = run[at - 1].fleet_of(sailor)
    if drawn is not none and drawn != handed_on {
      owing = instead_of(drawn, if owing is none { handed_on } else { owing })
    }
  }

  owing
}

// A newcomer has no draw, so nothing can correct it.
pub fn instead_of(drawn: Fleet?, called_for: Fleet?) -> Fleet? {
  if drawn is none or called_for == drawn { none } else { called_for }
}
