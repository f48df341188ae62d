// Proposes the fleets for the next weekend.
import ./absence
import ./berths { Request }
import ./club { Fleet }
import ./race { SailorId }
import ./standings { Standings }
import ./weekend { Weekend }

// How a sailor's weekend went, as far as their fleet is concerned.
pub type Reason =
  | top(place: Int)
  | middle(place: Int)
  | bottom(place: Int)
  | away(weekends: Int)
  | away_too_long(weekends: Int)
  | on_duty
  | no_racing

// `position` is the sailor's row in their fleet's standings, where the absent come last.
pub data Proposal { sailor: SailorId, from: Fleet, position: Size, reason: Reason, to: Fleet }

// Where a sailor would go if every fleet had room.
pub table aim(from: Fleet, reason: Reason) -> Fleet {
  :silver | :top(_)                         => :gold
  :bronze | :top(_)                         => :silver
  :gold   | :bottom(_) or :away_too_long(_) => :silver
  :silver | :bottom(_) or :away_too_long(_) => :bronze
  _       | _                               => from
}

pub fn Proposal.aim(self) -> Fleet { aim(@from, @reason) }

pub fn Proposal.is_promotion(self) -> Bool { Int(@to) < Int(@from) }

pub fn Proposal.is_relegation(self) -> Bool { Int(@to) > Int(@from) }

// Whether the sailor's move was refused for want of a berth.
pub fn Proposal.is_held(self) -> Bool { @to != @aim() }

// Judges the sailor who came in `place` of `ranked`. Only the top half can go up and only the
// bottom half down, and each of the `overdue` absentees goes down in place of someone who sailed.
pub fn judge_place(
  fleet: Fleet,
  place: Size,
  ranked: Size,
  overdue: Size,
  exchange: Size,
) -> Reason {
  require 1 <= place <= ranked
  claim (result is :top(_)) == (fleet != :gold and place <= exchange and place * 2 <= ranked + 1)
  claim (result is :bottom(_))
    == (fleet != :bronze and ranked - place + overdue < exchange and place * 2 > ranked + 1)

  // The winner of a fleet never goes down, however few sailed.
  claim if place == 1 { result is not :bottom(_) }

  going_up = if fleet == :gold { 0 } else { min(exchange, ranked.ceil_div(2)) }
  going_down = if fleet == :bronze { 0 } else { min(exchange - overdue, ranked / 2) }
  if place <= going_up { return :top(place) }
  if place > ranked - going_down { return :bottom(place) }
  :middle(place)
}

// Judges a sailor who started no race on the last of `weekends`.
fn judge_absence(weekends: [Weekend], sailor: SailorId, fleet: Fleet) -> Reason {
  require not weekends.is_empty()
  claim result is not :top(_)

  weekend = weekends[weekends.size - 1]
  if not weekend.has_raced(fleet) { return :no_racing }
  if weekend.has_result(sailor) { return :on_duty }
  missed = absence.missed_in_a_row(weekends, sailor, fleet)
  is_overdue = fleet != :bronze and absence.is_past_grace(missed, weekend.settings)
  if is_overdue { :away_too_long(missed) } else { :away(missed) }
}

// Judges one sailor, and leaves them where they are for now.
fn judge(weekends: [Weekend], table: Standings, sailor: SailorId, fleet: Fleet) -> Proposal {
  require not weekends.is_empty()
  claim result.sailor == sailor and result.from == fleet
  claim if result.reason is :top(_) {
    any row in table.ranked { row.card.sailor == sailor }
  }

  at = table.position_of(sailor) else {
    position = table.ranked.size + (table.absent.find_where(card => card.sailor == sailor) else 0)
    reason = judge_absence(weekends, sailor, fleet)
    return Proposal { sailor, from: fleet, position, reason, to: fleet }
  }

  overdue =
    table.absent.count(card => judge_absence(weekends, card.sailor, fleet) is :away_too_long(_))
  exchange = weekends[weekends.size - 1].settings.exchange
  reason = judge_place(fleet, at + 1, table.ranked.size, overdue, exchange)
  Proposal { sailor, from: fleet, position: at, reason, to: fleet }
}

// Promotions get spare berths first, from the winner down, and then relegations, from the last up.
fn turn_for_berth(proposal: Proposal, entries: Size) -> Int {
  if proposal.reason is :top(_) {
    Int(proposal.position) - entries
  } else {
    Int(entries) - proposal.position
  }
}

// Gives a fleet to each sailor of the last of `weekends`. The earlier ones tell who has been away.
pub fn propose(weekends: [Weekend]) -> List<Proposal> {
  require not weekends.is_empty()
  spec last = weekends[weekends.size - 1]

  // Everyone is given one fleet.
  claim result.size == last.entries.size
  claim every at, entry in last.entries {
    result[at].sailor == entry.sailor and result[at].from == entry.fleet
  }

  // Promotions never overfill a fleet.
  claim every fleet in Fleet.all {
    result.count(it => it.to == fleet) <= last.settings.berths.of(fleet)
  }

  // A move is only refused if its fleet ends up full, and the sailor then stays where they were.
  claim every proposal in result {
    if proposal.is_held() {
      proposal.to == proposal.from
        and result.count(it => it.to == proposal.aim()) == last.settings.berths.of(proposal.aim())
    }
  }

  // Nobody goes up by staying home.
  claim every proposal in result {
    if proposal.is_promotion() { last.has_result(proposal.sailor) }
  }

  // Nobody skips a fleet.
  claim every proposal in result { -1 <= Int(proposal.to) - Int(proposal.from) <= 1 }

  weekend = weekends[weekends.size - 1]
  tables = Fleet.all.map(fleet => standings.of(weekend, fleet))
  judged = weekend.entries.map(it => judge(weekends, tables[Int(it.fleet)], it.sailor, it.fleet))
  requests =
    judged.map(it => Request { from: it.from, to: it.aim(), turn: turn_for_berth(it, judged.size) })
  granted = berths.allot(requests, weekend.settings.berths)
  List.filled_by(judged.size, at => Proposal { ..judged[at], to: granted[at].to })
}

// Those who come down are seeded first in their new fleet, and those who come up last.
pub fn in_seeding_order(proposals: [Proposal]) -> List<Proposal> {
  proposals.sorted_by(it => (Int(it.from), it.position))
}
