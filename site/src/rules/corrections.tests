import json
import random
import ./chance
import ./club { Berths, Settings }
import ./fixtures { fleets_of, move_on, season_of, second_weekend }
import ./model
import ./shorthand { id, sail }
import ./race { Change, Mark }
import ./season { Sailor }

// After this, E should have gone up, D down, and F nowhere.
fn disqualify_d(edit season: Season) { season.record(0, 0, id('D'), :mark(:disqualified)) }

fn listed(season: Season) -> List<Text> {
  shifts(season).map(it => "{season.name_of(it.sailor)} {it.due.name} {it.remedy.name}")
}

test "a correction before any racing moves a ring of sailors through full fleets" {
  var season = second_weekend()
  expect listed(season) == []
  disqualify_d(edit season)
  expect listed(season) == ["D bronze can_move", "E gold can_move", "F silver can_move"]
  expect fleets_of(season.latest()) == "ABD CEG FHI"
  season.redraw()
  expect fleets_of(season.latest()) == "ABE CFG DHI" and listed(season) == []
}

test "a sailor who has raced stays, and keeps the berth that another was due" {
  var season = second_weekend()
  sail(edit season, "ADB")
  disqualify_d(edit season)
  expect listed(season)
    == ["D bronze has_raced", "E gold fleet_has_raced", "F silver fleet_is_full"]
  season.redraw()
  expect fleets_of(season.latest()) == "ABD CEG FHI"
  season.assign(id('C'), none)
  season.redraw()
  expect fleets_of(season.latest()) == "ABD EFG HI"
}

test "two sailors trade places, though a third with an earlier turn has to wait for a berth" {
  var season = second_weekend()
  sail(edit season, "BD")
  season.record(0, 0, id('A'), :place(none))
  season.record(0, 0, id('H'), :place(id('G')))
  expect listed(season) == [
    "A silver fleet_is_full",
    "C gold fleet_has_raced",
    "G bronze can_move",
    "H silver can_move",
  ]
  season.redraw()
  expect fleets_of(season.latest()) == "ABD CEH FGI"
}

test "a weekend that's over is never redrawn" {
  var season = second_weekend()
  sail(edit season, "A")
  move_on(edit season)
  disqualify_d(edit season)
  expect shifts(season).map(it => (it.weekend, it.remedy))
    == List.filled(3, (1, Remedy.weekend_is_over))
  before = copy season
  season.redraw()
  expect season == before
}

test "a correction passes through a weekend with no ice, and can be taken back" {
  var season = second_weekend()
  move_on(edit season)
  disqualify_d(edit season)
  expect shifts_on(season, 1) == []
  expect listed(season) == ["D bronze can_move", "E gold can_move", "F silver can_move"]
  season.redraw()
  expect season.weekends[1..].map(fleets_of) == ["ABD CEG FHI", "ABE CFG DHI"]
  expect listed(season) == []
  season.record(0, 0, id('D'), :mark(:finished))
  expect listed(season) == ["D gold can_move", "E silver can_move", "F bronze can_move"]
}

test "moves across bad ice are saved under the name that they've always had" {
  var season = second_weekend()
  move_on(edit season)
  disqualify_d(edit season)
  season.redraw()
  saved = json.encode(season)
  expect saved.contains(`"carried":[3,4,5]`) and json.decode<Season>(saved) == season
}

test "a correction that has passed through bad ice moves nobody out of a race" {
  var season = second_weekend()
  move_on(edit season)
  sail(edit season, "D")
  disqualify_d(edit season)
  expect shifts(season).map(it => it.weekend) == [2, 2, 2]
  expect listed(season)
    == ["D bronze has_raced", "E gold fleet_has_raced", "F silver fleet_is_full"]
  season.redraw()
  expect fleets_of(season.latest()) == "ABD CEG FHI"
}

test "a correction that's taken back leaves no trace, or can be redrawn again" {
  var season = second_weekend()
  disqualify_d(edit season)
  season.redraw()
  season.record(0, 0, id('D'), :mark(:finished))
  expect listed(season).size == 3
  season.redraw()
  expect season == second_weekend()
}

test "moves that were made before the ice failed aren't listed again" {
  var season = second_weekend()
  disqualify_d(edit season)
  season.redraw()
  for _ in 0..2 { move_on(edit season) }
  expect listed(season) == []
}

test "a correction is listed once, on the first weekend with racing, and duty isn't racing" {
  var season = second_weekend()
  sail(edit season, "D*")
  move_on(edit season)
  sail(edit season, "A")
  move_on(edit season)
  disqualify_d(edit season)
  expect shifts(season).map(it => (it.weekend, it.remedy))
    == List.filled(3, (2, Remedy.weekend_is_over))
}

test "erasing a weekend's results takes back the moves that they made, but none made by hand" {
  var season = season_of("AB CD", settings: Settings { exchange: 1 })
  sail(edit season, "A")
  move_on(edit season)
  season.assign(id('A'), :bronze)
  season.add_sailor(Sailor { name: "E" }, :silver)
  sail(edit season, "A E")
  for _ in 0..2 { move_on(edit season) }
  for sailor in "AE".bytes { season.record(1, 0, id(sailor), :erase) }
  expect listed(season) == ["E silver can_move", "A bronze can_move"]
  season.redraw()
  season.assign(id('A'), :gold)
  expect listed(season) == []
}

test "a move by hand isn't taken for a correction" {
  var season = second_weekend()
  season.assign(id('A'), none)
  season.assign(id('I'), :gold)
  season.assign(id('A'), :bronze)
  expect listed(season) == []
}

test "a sailor who was taken out of the racing and put back is still reached by a correction" {
  var season = second_weekend()
  season.assign(id('D'), none)
  season.assign(id('D'), :gold)
  disqualify_d(edit season)
  expect listed(season) == ["D bronze can_move", "E gold can_move", "F silver can_move"]
}

test "finding that an absentee did sail reaches two weekends on" {
  var season = season_of("AB")
  for _ in 0..2 {
    sail(edit season, "B")
    move_on(edit season)
  }

  expect fleets_of(season.latest()) == "B A "
  season.adopt(Settings { exchange: 0 })
  season.record(0, 0, id('A'), :place(id('B')))
  expect shifts_on(season, 2).map(it => (it.sailor, it.due)) == [(id('A'), Fleet.gold)]
}

type Anyone = Int where 0 <= it <= 8

type Step =
  | finish(Anyone)
  | correct(u8, Anyone, Mark)
  | assign(Anyone, Fleet?)
  | next_weekend
  | redraw

test "a redraw moves just those who were told that they can move" (steps: List<Step>) {
  var season = second_weekend()
  for step in steps.first_items(30) {
    match step {
      :finish(sailor) => season.record(season.last(), 0, sailor, :place(none)) catch _ {}
      :correct(back, sailor, mark) => season.record(
        Int(back) % season.weekends.size,
        0,
        sailor,
        :mark(mark),
      ) catch _ {}
      :assign(sailor, fleet) => season.assign(sailor, fleet) catch _ {}
      :next_weekend => move_on(edit season)
      :redraw => {
        before = copy season
        promised = shifts(season).filter(it => it.remedy == :can_move)
        season.redraw()
        for entry in before.latest().entries {
          due = promised.first_where(it => it.sailor == entry.sailor)?.due
          expect season.latest().fleet_of(entry.sailor) == (due else entry.fleet)
        }
      }
    }
  }
}

// The fleet that the model gave each sailor on each weekend. The tests below keep this themselves,
// so that they don't rest on what the season remembers in `drawn`.
type Draws = Map<(Int, Int), Draw>

// A draw is across bad ice if a correction made it, past weekends with no racing.
data Draw { fleet: Fleet, is_across_bad_ice: Bool = false }

// What the last weekend with racing before `at`, or else the first, now gives a sailor.
fn earned(season: Season, at: Int, sailor: Int) -> Fleet? {
  if follows_bad_ice(season, at) { return earned(season, at - 1, sailor) }
  try model.next_fleets(season.weekends[..at]).get(sailor)
}

fn follows_bad_ice(season: Season, at: Int) -> Bool {
  at > 1 and not model.had_racing(season.weekends[at - 1])
}

// The fleet that a sailor should have been given on a weekend, if it's not the one that they were.
fn correction(season: Season, draws: Draws, at: Int, sailor: Int) -> Fleet? {
  draw = draws.get((at, sailor))
  var due = earned(season, at, sailor)
  if follows_bad_ice(season, at) and (due is none or draw?.is_across_bad_ice != true) {
    earlier = correction(season, draws, at - 1, sailor)
    stayed_in = season.weekends[at - 1].entries.first_where(it => it.sailor == sailor)?.fleet
    if draw is none or draw?.fleet == stayed_in { return earlier }
    due = if earlier is none { stayed_in } else { earlier }
  }

  if due == (try draw).fleet { none } else { due }
}

// Checks the list against the model's fleets for the results as they stand now.
fn check_shifts(season: Season, draws: Draws) {
  var expected = List<(Int, Int, Fleet, Fleet)>()
  for at in 1..season.weekends.size {
    if at < season.weekends.size - 1 and not model.had_racing(season.weekends[at]) { continue }
    for entry in season.weekends[at].entries {
      due = correction(season, draws, at, entry.sailor) else continue
      if due != entry.fleet { expected.push((at, entry.sailor, entry.fleet, due)) }
    }
  }

  found = shifts(season)
  expect found.map(it => (Int(it.weekend), Int(it.sailor), it.fleet, it.due)) == expected
  for shift in found {
    weekend = season.weekends[shift.weekend]
    if weekend.races.any(race => race.lines.any(line => line.sailor == shift.sailor)) {
      expect shift.remedy == :has_raced
    } else if shift.weekend < season.weekends.size - 1 {
      expect shift.remedy == :weekend_is_over
    } else if not model.ranking(weekend, shift.due).is_empty() {
      expect shift.remedy == :fleet_has_raced
    } else {
      expect shift.remedy is :can_move | :fleet_is_full
    }
  }
}

// Takes the moves on offer, and checks that what the scorer was told comes true.
fn check_redraw(edit season: Season, edit draws: Draws) {
  before = copy season
  told = shifts_on(season, season.last())
  season.redraw()
  latest = season.latest()
  expect latest.races == before.latest().races
  for entry in before.latest().entries {
    due = told.first_where(it => it.sailor == entry.sailor and it.remedy == :can_move)?.due
    expect latest.fleet_of(entry.sailor) == (due else entry.fleet)
    fleet = due else continue
    at = (Int(season.last()), Int(entry.sailor))
    is_across_bad_ice = follows_bad_ice(season, at.0) and earned(season, at.0, at.1) == fleet
    draws[at] = Draw {
      fleet,
      is_across_bad_ice: is_across_bad_ice or draws.get(at)?.is_across_bad_ice == true,
    }
  }

  waiting = told.filter(it => it.remedy == :fleet_is_full)
  for a in waiting {
    expect model.members(latest, a.due).size == latest.settings.berths.of(a.due)

    // Two sailors who could simply trade places aren't both told that there's no room.
    expect not waiting.any(b => b.fleet == a.due and b.due == a.fleet)
  }

  // One press makes every move that can be made.
  expect shifts(season).all(it => it.remedy != :can_move)
}

// Plays a season in which the scorer keeps going back to old results. It returns that season, with
// all that was listed on the way.
pub fn play(seed: Int) -> (Season, List<Shift>) {
  var rng = random.new(seed)
  var season = chance.new_club(edit rng), draws = Draws(), seen = List<Shift>()
  for _ in 0..1 + rng.below(4) {
    if rng.chance(0.7) { chance.sail_weekend(edit season, edit rng) }
    for sailor, fleet in model.next_fleets(season.weekends) {
      draws[(season.weekends.size, sailor)] = Draw { fleet }
    }

    move_on(edit season)
    for _ in 0..3 {
      chance.meddle(edit season, edit rng)
      for _ in 0..rng.below(10) { chance.correct(edit season, edit rng) }
      check_shifts(season, draws)
      seen += shifts(season)
      if rng.chance(0.7) { check_redraw(edit season, edit draws) }
    }
  }

  (season, seen)
}

test "corrections name just the sailors whose fleet they change" (seed: Int) { _ = play(seed) }

test "the made-up corrections reach every remedy" {
  seen = List.filled_by(100, seed => play(seed).1).flatten()
  for remedy in Remedy.all { expect seen.count(it => it.remedy == remedy) >= 5 }
}

// What's listed, whatever the order of seeding.
fn moves_in(season: Season) -> List<(Int, Text)> {
  shifts(season)
    .map(it => (Int(it.sailor), "{it.fleet.name} {it.due.name} {it.remedy.name}"))
    .sorted()
}

type Deed = correct(Anyone, Mark) | assign(Anyone, Fleet?) | join(Fleet) | redraw | bad_ice

fn carry_out(edit season: Season, deed: Deed) {
  match deed {
    :correct(sailor, mark) => season.record(0, 0, sailor, :mark(mark))
    :assign(sailor, fleet) => season.assign(sailor, fleet) catch :not_entered {}
    :join(fleet) => season.add_sailor(Sailor { name: "New" }, fleet)
    :redraw => season.redraw()
    :bad_ice => move_on(edit season)
  }
}

test "weekends with no ice change nothing that a correction lists or does" (seed: Int) {
  roomy = Settings { berths: Berths { gold: 99, silver: 99, bronze: 99 }, exchange: 1 }
  var unbroken = season_of("ABC DEF GHI", settings: roomy), rng = random.new(seed)
  sail(edit unbroken, "ABC DEF GHI")
  move_on(edit unbroken)
  var broken = copy unbroken
  for _ in 0..40 {
    // These are Silver's sailors, who can be due in any fleet.
    sailor = 3 + rng.below(3)
    deed: Deed = match rng.below(12) {
      0..=3 => :correct(sailor, Mark.all[rng.below(4)])
      4..=6 => :assign(sailor, Fleet.all.get(rng.below(4)))
      7 => :join(Fleet.all[rng.below(3)])
      8 | 9 => :redraw
      else => :bad_ice
    }

    empty_weekends = broken.weekends[1..broken.last()].list()
    carry_out(edit broken, deed)
    if deed is not :bad_ice { carry_out(edit unbroken, deed) }
    broken = json.decode<Season>(json.encode(broken))
    expect moves_in(broken) == moves_in(unbroken)
    expect shifts(broken).all(it => it.weekend == broken.last())
    expect Fleet.all.all(
      it => broken.latest().members(it).sorted() == unbroken.latest().members(it).sorted()
    )
    expect broken.weekends[1..1 + empty_weekends.size] == empty_weekends
  }
}
