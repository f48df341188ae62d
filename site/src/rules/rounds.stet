// The weekends that count for the championship, and how each of them went for each sailor.
import ./club { Berths, Fleet }
import ./race { SailorId }
import ./standings { Standings }
import ./weekend { Weekend, spec_had_racing, spec_has_raced, spec_has_result }

pub type Outing =
  | ranked(fleet: Fleet, place: Int)
  | on_duty(Fleet)
  | no_racing(Fleet)
  | no_result(Fleet)
  | in_no_fleet

pub fn Outing.is_ranked(self) -> Bool { self is :ranked(_, _) }

pub fn Outing.is_excused(self) -> Bool { self is :on_duty(_) | :no_racing(_) }

// `weekend` is the position in the season, and `outings` has one for each of the club's sailors.
pub data Round { weekend: Size, berths: Berths, outings: List<Outing> }

// Someone who isn't in the club's list was in no fleet.
pub fn Round.outing_of(self, sailor: SailorId) -> Outing { @outings.get(sailor) else :in_no_fleet }

// Whether `outing` is what a weekend's own fleets and standings say of a sailor.
pub spec fn is_outing(outing: Outing, weekend: Weekend, sailor: SailorId) -> Bool {
  opaque
  fleet = weekend.fleet_of(sailor) else return outing is :in_no_fleet
  at = standings.of(weekend, fleet).ranked.find_where(row => row.card.sailor == sailor)
  if at is some(row) {
    return outing is :ranked(said, place) and said == fleet and place == row + 1
  }

  if spec_has_result(weekend, sailor) { return outing == :on_duty(fleet) }
  if spec_has_raced(weekend, fleet) {
    outing == :no_result(fleet)
  } else {
    outing == :no_racing(fleet)
  }
}

fn judge(weekend: Weekend, tables: [Standings], sailor: SailorId) -> Outing {
  fleet = weekend.fleet_of(sailor) else return :in_no_fleet
  if tables[Int(fleet)].position_of(sailor) is some(at) { return :ranked(fleet, at + 1) }

  // A result that isn't a start is a turn of duty.
  if weekend.has_result(sailor) { return :on_duty(fleet) }
  if weekend.has_raced(fleet) { :no_result(fleet) } else { :no_racing(fleet) }
}

spec fn is_above(mine: Outing, theirs: Outing) -> Bool {
  :ranked(fleet, place) = mine else return false
  :ranked(their_fleet, their_place) = theirs else return true
  Int(fleet) < Int(their_fleet) or (fleet == their_fleet and place < their_place)
}

pub fn round_of(weekend: Weekend, at: Size, sailors: Size) -> Round {
  claim result.weekend == at and result.berths == weekend.settings.berths
  claim result.outings.size == sailors
  claim every sailor, outing in result.outings { is_outing(outing, weekend, sailor) }

  // A ranked sailor scores better than everyone who is below them, in a lower fleet or missing.
  claim every mine in result.outings {
    every theirs in result.outings {
      if is_above(mine, theirs) {
        spec_cost(mine, result.berths) < spec_cost(theirs, result.berths)
      }
    }
  }

  tables = Fleet.all.map(fleet => standings.of(weekend, fleet))
  outings = List.filled_by(sailors, sailor => judge(weekend, tables, sailor))
  Round { weekend: at, berths: weekend.settings.berths, outings }
}

pub fn of(weekends: [Weekend], sailors: Size) -> List<Round> {
  // A weekend counts once any fleet has raced.
  claim result.map(round => Int(round.weekend))
    == range_list(0, weekends.size).filter(at => spec_had_racing(weekends[at]))
  claim every round in result {
    round.weekend < weekends.size
      and round == round_of(weekends[round.weekend], round.weekend, sailors)
  }

  var counted = List<Round>()
  for at, weekend in weekends {
    if weekend.had_racing() { counted.push(round_of(weekend, at, sailors)) }
  }

  counted
}

// Scores one weekend again, after a change to its results.
pub fn rescored(counted: [Round], weekends: [Weekend], at: Size, sailors: Size) -> List<Round> {
  counted.map(round => if round.weekend == at {
    round_of(weekends[at], at, sailors)
  } else {
    round
  })
}

// That's as good as scoring them all again, if no other weekend has changed.
pub proof fn one_is_enough(before: [Weekend], after: [Weekend], at: Size, sailors: Size) {
  claim if differ_only_at(before, after, at)
      and of(before, sailors) returns was
      and of(after, sailors) returns now {
    if rescored(was, after, at, sailors) returns again { again == now }
  }

  if differ_only_at(before, after, at)
      and of(before, sailors) returns was
      and of(after, sailors) returns now {
    same_weekends_count(before, after, before.size)
    prove was.map(round => Int(round.weekend)) == now.map(round => Int(round.weekend))
  }
}

proof fn same_weekends_count(before: [Weekend], after: [Weekend], count: Int) {
  require 0 <= count <= before.size and before.size == after.size
  require every at in 0..count { spec_had_racing(before[at]) == spec_had_racing(after[at]) }
  claim range_list(0, count).filter(at => spec_had_racing(before[at]))
    == range_list(0, count).filter(at => spec_had_racing(after[at]))

  if count > 0 { same_weekends_count(before, after, count - 1) }
}

pub spec fn differ_only_at(before: [Weekend], after: [Weekend], at: Size) -> Bool {
  at < before.size
    and before.size == after.size
    and spec_had_racing(before[at]) == spec_had_racing(after[at])
    and every other, weekend in before { other == at or identical(after[other], weekend) }
}

pub fn berths_above(fleet: Fleet, berths: Berths) -> Int {
  match fleet {
    :gold => 0
    :silver => berths.gold
    :bronze => berths.gold + berths.silver
  }
}

pub spec fn spec_cost(outing: Outing, berths: Berths) -> Int {
  match outing {
    :ranked(:gold, place) => place
    :ranked(:silver, place) => place + berths.gold
    :ranked(:bronze, place) => place + berths.gold + berths.silver
    else => berths.gold + berths.silver + berths.bronze + 1
  }
}

// The whole points for an outing, unless it's given an average.
pub fn cost(outing: Outing, berths: Berths) -> Int {
  claim result == spec_cost(outing, berths)

  match outing {
    :ranked(fleet, place) => place + berths_above(fleet, berths)
    else => berths_above(:bronze, berths) + berths.bronze + 1
  }
}
