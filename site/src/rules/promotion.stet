// Proposes the fleets for the next weekend.
import ./absence { spec_missed_in_a_row }
import ./berths { Request, crossings }
import ./club { Berths, Fleet, Settings }
import ./race { SailorId }
import ./standings { Standings, has_row }
import ./weekend {
  Weekend, spec_is_late, spec_scoring_size, spec_has_finished, spec_has_raced, spec_has_result,
}

// How a sailor's weekend went, as far as their fleet is concerned.
pub type Reason =
  | top(place: Int)
  | no_finish(place: Int)
  | middle(place: Int)
  | bottom(place: Int)
  | spared(place: Int, started: Int, size: Int)
  | away(weekends: Int)
  | away_too_long(weekends: Int)
  | on_duty
  | joined_late
  | no_racing

pub fn Reason.has_sailed(self) -> Bool {
  self is :top(_) | :no_finish(_) | :middle(_) | :bottom(_) | :spared(_, _, _)
}

// `position` is the sailor's row in their fleet's standings, where the absent come last.
pub data Proposal { sailor: SailorId, from: Fleet, position: Size, reason: Reason, to: Fleet }

// Where a sailor would go if every fleet had room.
pub table aim(from: Fleet, reason: Reason) -> Fleet {
  :silver | :top(_)                         => :gold
  :bronze | :top(_)                         => :silver
  :gold   | :bottom(_) or :away_too_long(_) => :silver
  :silver | :bottom(_) or :away_too_long(_) => :bronze
  _       | _                               => from
}

pub fn Proposal.aim(self) -> Fleet {
  // A promotion is one fleet up and a relegation one down, as far as there are fleets.
  claim Int(result) == match @reason {
    :top(_) => max(Int(@from) - 1, 0)
    :bottom(_) | :away_too_long(_) => min(Int(@from) + 1, 2)
    else => Int(@from)
  }

  aim(@from, @reason)
}

pub fn Proposal.is_promotion(self) -> Bool { Int(@to) < Int(@from) }

pub fn Proposal.is_relegation(self) -> Bool { Int(@to) > Int(@from) }

// Whether the sailor's move was refused for want of a berth.
pub fn Proposal.is_held(self) -> Bool { @to != @aim() }

// Whether a sailor has been away for longer than the club allows. There's nowhere below Bronze.
spec fn is_overdue(weekends: [Weekend], sailor: SailorId, fleet: Fleet) -> Bool {
  last = weekends.last() else return false
  grace = last.settings.grace else return false
  fleet != :bronze
    and spec_has_raced(last, fleet)
    and spec_missed_in_a_row(weekends, sailor, fleet) > grace
}

// Whether this is the reason for a sailor who started no race on the last of `weekends`.
spec fn is_absentees_reason(
  reason: Reason,
  weekends: [Weekend],
  sailor: SailorId,
  fleet: Fleet,
) -> Bool {
  last = weekends.last() else return false
  if not spec_has_raced(last, fleet) { return reason is :no_racing }
  if spec_has_result(last, sailor) { return reason is :on_duty }
  if spec_is_late(last, sailor, fleet) { return reason is :joined_late }
  match reason {
    :away(missed) => missed == spec_missed_in_a_row(weekends, sailor, fleet)
      and not is_overdue(weekends, sailor, fleet)
    :away_too_long(missed) => missed == spec_missed_in_a_row(weekends, sailor, fleet)
      and is_overdue(weekends, sailor, fleet)
    else => false
  }
}

// Whether a proposal has its sailor's row in `table`, and the reason that the rules give that row.
spec fn is_judged_right(proposal: Proposal, weekends: [Weekend], table: Standings) -> Bool {
  opaque
  last = weekends.last() else return false
  (fleet, place, ranked) = (proposal.from, proposal.position + 1, table.ranked.size)
  if place > ranked {
    return table.absent.get(proposal.position - ranked)?.sailor == proposal.sailor
      and is_absentees_reason(proposal.reason, weekends, proposal.sailor, fleet)
  }

  overdue = table.absent.count(card => is_overdue(weekends, card.sailor, fleet))
  is_top_half = place * 2 <= ranked + 1
  goes_up = fleet != :gold and is_top_half and place <= last.settings.exchange
  goes_down =
    fleet != :bronze and not is_top_half and ranked - place + overdue < last.settings.exchange
  is_thin = last.settings.spares_thin_turnout and ranked * 2 < table.scoring_size
  table.ranked[proposal.position].card.sailor == proposal.sailor and match proposal.reason {
    :top(said) => said == place and goes_up and spec_has_finished(last, proposal.sailor)
    :no_finish(said) => said == place and goes_up and not spec_has_finished(last, proposal.sailor)
    :bottom(said) => said == place and goes_down and not is_thin
    :spared(said, started, size) =>
      said == place and goes_down and is_thin and started == ranked and size == table.scoring_size
    :middle(said) => said == place and not goes_up and not goes_down
    else => false
  }
}

// How a fleet turned out for a weekend. Of its `size`, some `started` a race, and some are
// `overdue` under the absence rule.
data Turnout { fleet: Fleet, size: Int, started: Size, overdue: Size }

// The whole rule for a sailor who is ranked. Only the top half can go up, and only with a finish.
// Only the bottom half can go down, and each overdue absentee goes in place of one of them. If the
// turnout was thin and the club says so, the rest are spared.
fn judge_place(place: Size, turnout: Turnout, settings: Settings, has_finished: Bool) -> Reason {
  require 1 <= place <= turnout.started
  spec is_top_half = place * 2 <= turnout.started + 1
  spec is_last_few = turnout.started - place + turnout.overdue < settings.exchange

  // These are the promotion places, and who goes up from one.
  claim (result is :top(_) | :no_finish(_))
    == (turnout.fleet != :gold and is_top_half and place <= settings.exchange)
  claim if result is :top(_) | :no_finish(_) { (result is :top(_)) == has_finished }

  // These are the relegation places, and who goes down from one.
  claim (result is :bottom(_) | :spared(_, _, _))
    == (turnout.fleet != :bronze and not is_top_half and is_last_few)
  claim if result is :bottom(_) | :spared(_, _, _) {
    (result is :bottom(_))
      == (not settings.spares_thin_turnout or turnout.started * 2 >= turnout.size)
  }

  // The winner of a fleet is never in a relegation place, however few sailed.
  claim if place == 1 { result is not :bottom(_) | :spared(_, _, _) }

  Turnout { fleet, size, started, overdue } = turnout
  going_up = if fleet == :gold { 0 } else { min(settings.exchange, started.ceil_div(2)) }
  going_down = if fleet == :bronze { 0 } else { min(settings.exchange - overdue, started / 2) }
  if place <= going_up {
    return if has_finished { :top(place) } else { :no_finish(place) }
  }

  if place <= started - going_down { return :middle(place) }
  is_spared = settings.spares_thin_turnout and started * 2 < size
  if is_spared { :spared(place, started, size) } else { :bottom(place) }
}

// Judges a sailor who started no race on the last of `weekends`.
fn judge_absence(weekends: [Weekend], sailor: SailorId, fleet: Fleet) -> Reason {
  require not weekends.is_empty()
  claim result is not :top(_)
  claim is_absentees_reason(result, weekends, sailor, fleet)
  claim (result is :away_too_long(_)) == is_overdue(weekends, sailor, fleet)

  weekend = weekends[weekends.size - 1]
  if not weekend.has_raced(fleet) { return :no_racing }
  if weekend.has_result(sailor) { return :on_duty }
  if weekend.is_late(sailor, fleet) { return :joined_late }
  missed = absence.missed_in_a_row(weekends, sailor, fleet)
  goes_down = fleet != :bronze and absence.is_past_grace(missed, weekend.settings)
  if goes_down { :away_too_long(missed) } else { :away(missed) }
}

// Judges the sailor at `position` among a fleet's ranked, on the last of `weekends`.
fn judge_ranked(weekends: [Weekend], table: Standings, position: Size) -> Reason {
  require not weekends.is_empty() and position < table.ranked.size

  (weekend, fleet) = (weekends[weekends.size - 1], table.fleet)
  overdue =
    table.absent.count(card => judge_absence(weekends, card.sailor, fleet) is :away_too_long(_))
  turnout = Turnout { fleet, size: table.scoring_size, started: table.ranked.size, overdue }
  has_finished = weekend.has_finished(table.ranked[position].card.sailor)
  judge_place(position + 1, turnout, weekend.settings, has_finished: has_finished)
}

// Gives a sailor the reason for their row of `table`, and leaves them where they are for now.
fn judge(weekends: [Weekend], table: Standings, sailor: SailorId) -> Proposal {
  require not weekends.is_empty()
  proved require has_row(table, sailor)
  claim result.sailor == sailor and result.from == table.fleet
  claim is_judged_right(result, weekends, table) and result.position < table.size()
  claim if result.reason is :top(_) { spec_has_finished(weekends[weekends.size - 1], sailor) }

  position = table.row_of(sailor) else panic("every member has a row")
  reason = if position < table.ranked.size {
    judge_ranked(weekends, table, position)
  } else {
    judge_absence(weekends, sailor, table.fleet)
  }

  Proposal { sailor, from: table.fleet, position, reason, to: table.fleet }
}

// Promotions get spare berths first, from the winner down, and then relegations, from the last up.
fn turn_for_berth(proposal: Proposal, entries: Size) -> Int {
  if proposal.reason is :top(_) {
    Int(proposal.position) - entries
  } else {
    Int(entries) - proposal.position
  }
}

// How many are due to go from one fleet to another, and how many do.
spec fn due(proposals: [Proposal], from: Fleet, to: Fleet) -> Int {
  proposals.count(it => it.from == from and it.aim() == to)
}

spec fn moved(proposals: [Proposal], from: Fleet, to: Fleet) -> Int {
  proposals.count(it => it.from == from and it.to == to)
}

spec fn makes_every_trade(proposals: [Proposal]) -> Bool {
  opaque
  every a: Fleet {
    every b: Fleet {
      moved(proposals, a, b) >= min(due(proposals, a, b), due(proposals, b, a))
    }
  }
}

// Of two who are due the same move, the better goes up first and the worse goes down first.
spec fn goes_by_standings(proposals: [Proposal]) -> Bool {
  opaque
  every held in proposals {
    every mover in proposals {
      if held.to != held.aim() and mover.from == held.from and mover.to == held.aim() {
        if held.reason is :top(_) {
          mover.position <= held.position
        } else {
          mover.position >= held.position
        }
      }
    }
  }
}

// While a promotion waits for a berth in Silver, nobody comes down to it except in a trade.
spec fn puts_promotions_first(proposals: [Proposal]) -> Bool {
  opaque
  every held in proposals {
    if held.from == :bronze and held.to != held.aim() {
      moved(proposals, :gold, :silver) <= moved(proposals, :silver, :gold)
    }
  }
}

// Sends those who have been judged to their fleets, as far as there's room.
fn give_berths(judged: [Proposal], room: Berths) -> List<Proposal> {
  proved require every fleet in Fleet.all { judged.count(it => it.from == fleet) <= room.of(fleet) }
  proved require every it in judged { it.position < judged.size }
  claim result.size == judged.size
  claim every at, it in result { it == Proposal { ..judged[at], to: it.to } }
  claim every fleet in Fleet.all { result.count(it => it.to == fleet) <= room.of(fleet) }
  claim every it in result {
    it.to == it.aim()
      or (it.to == it.from and result.count(other => other.to == it.aim()) == room.of(it.aim()))
  }

  claim makes_every_trade(result)
  claim goes_by_standings(result)
  claim puts_promotions_first(result)

  requests =
    judged.map(it => Request { from: it.from, to: it.aim(), turn: turn_for_berth(it, judged.size) })
  granted = berths.allot(requests, room)
  settled = List.filled_by(judged.size, at => Proposal { ..judged[at], to: granted[at].to })
  prove every a: Fleet {
    every b: Fleet { moved(settled, a, b) == crossings(granted, a, b) }
  }

  prove every a: Fleet {
    every b: Fleet { due(settled, a, b) == crossings(requests, a, b) }
  }

  settled
}

// Gives a fleet to each sailor of the last of `weekends`. The earlier ones tell who has been away.
pub fn propose(weekends: [Weekend]) -> List<Proposal> {
  require not weekends.is_empty()
  spec last = weekends[weekends.size - 1]

  // Everyone is given one fleet.
  claim result.size == last.entries.size
  claim every at, entry in last.entries {
    result[at].sailor == entry.sailor and result[at].from == entry.fleet
  }

  // Each is judged by their own row of their fleet's standings, or else by the absence rule.
  claim every proposal in result {
    is_judged_right(proposal, weekends, standings.of(last, proposal.from))
  }

  // Promotions never overfill a fleet.
  claim every fleet in Fleet.all {
    result.count(it => it.to == fleet) <= last.settings.berths.of(fleet)
  }

  // A move is only refused if its fleet ends up full, and the sailor then stays where they were.
  claim every proposal in result {
    if proposal.to != proposal.aim() {
      proposal.to == proposal.from
        and result.count(it => it.to == proposal.aim()) == last.settings.berths.of(proposal.aim())
    }
  }

  // When there are too few berths, they go to the right sailors.
  claim makes_every_trade(result) and goes_by_standings(result) and puts_promotions_first(result)

  // Nobody goes up without a finish, and so nobody by staying home.
  claim every proposal in result {
    if Int(proposal.to) < Int(proposal.from) { spec_has_finished(last, proposal.sailor) }
  }

  // Where the club says so, turning out never costs a sailor their fleet when most stayed home.
  claim every proposal in result {
    table = standings.of(last, proposal.from)
    if last.settings.spares_thin_turnout
        and table.ranked.size * 2 < spec_scoring_size(last, proposal.from)
        and proposal.position < table.ranked.size {
      Int(proposal.to) <= Int(proposal.from)
    }
  }

  // Nobody skips a fleet.
  claim every proposal in result { -1 <= Int(proposal.to) - Int(proposal.from) <= 1 }

  weekend = weekends[weekends.size - 1]
  tables = Fleet.all.map(fleet => standings.of(weekend, fleet))
  judged = weekend.entries.map(it => judge(weekends, tables[Int(it.fleet)], it.sailor))
  give_berths(judged, weekend.settings.berths)
}

// Those who come down are seeded first in their new fleet, and those who come up last.
pub fn in_seeding_order(proposals: [Proposal]) -> List<Proposal> {
  proposals.sorted_by(it => (Int(it.from), it.position))
}
