import ./club { Berths, Settings }
import ./fixtures { fleets_of, move_on, season_of }
import ./shorthand { id, sail }
import ./race { Change, Mark }

const tight = Settings { berths: Berths { gold: 3, silver: 3, bronze: 3 }, exchange: 1 }

// The second weekend's fleets are ABD, CEG and FHI.
fn second_weekend() -> Season {
  var season = season_of("ABC DEF GHI", settings: tight)
  sail(edit season, "ABC DEF GHI")
  move_on(edit season)
  season
}

// After this, E should have gone up, D down, and F nowhere.
fn disqualify_d(edit season: Season) { season.record(0, 0, id('D'), :mark(:disqualified)) }

fn listed(season: Season) -> List<Text> {
  shifts(season).map(it => "{season.name_of(it.sailor)} {it.due.name} {it.remedy.name}")
}

test "a correction before any racing moves a ring of sailors through full fleets" {
  var season = second_weekend()
  expect listed(season) == []
  disqualify_d(edit season)
  expect listed(season) == ["D bronze can_move", "E gold can_move", "F silver can_move"]
  expect fleets_of(season.latest()) == "ABD CEG FHI"
  season.redraw()
  expect fleets_of(season.latest()) == "ABE CFG DHI" and listed(season) == []
}

test "a sailor who has raced stays, and keeps the berth that another was due" {
  var season = second_weekend()
  sail(edit season, "ADB")
  disqualify_d(edit season)
  expect listed(season)
    == ["D bronze has_raced", "E gold fleet_has_raced", "F silver fleet_is_full"]
  season.redraw()
  expect fleets_of(season.latest()) == "ABD CEG FHI"
  season.assign(id('C'), none)
  season.redraw()
  expect fleets_of(season.latest()) == "ABD EFG HI"
}

test "a weekend that's over is never redrawn" {
  var season = second_weekend()
  move_on(edit season)
  disqualify_d(edit season)
  expect shifts(season).map(it => (it.weekend, it.remedy))
    == List.filled(3, (1, Remedy.weekend_is_over))
  before = copy season
  season.redraw()
  expect season == before
}

test "a correction that's taken back leaves no trace, or can be redrawn again" {
  var season = second_weekend()
  disqualify_d(edit season)
  season.redraw()
  season.record(0, 0, id('D'), :mark(:finished))
  expect listed(season).size == 3
  season.redraw()
  expect season == second_weekend()
}

test "a move by hand isn't taken for a correction" {
  var season = second_weekend()
  season.assign(id('A'), none)
  season.assign(id('I'), :gold)
  season.assign(id('A'), :bronze)
  expect listed(season) == []
}

test "finding that an absentee did sail reaches two weekends on" {
  var season = season_of("AB")
  for _ in 0..2 {
    sail(edit season, "B")
    move_on(edit season)
  }

  expect fleets_of(season.latest()) == "B A "
  season.adopt(Settings { exchange: 0 })
  season.record(0, 0, id('A'), :place(id('B')))
  expect shifts_on(season, 2).map(it => (it.sailor, it.due)) == [(id('A'), Fleet.gold)]
}

test "an open protest says whose fleet hangs on it" {
  var season = second_weekend()
  season.record(0, 0, id('G'), :protest("Tacked too close"))
  season.record(0, 0, id('I'), :protest("Missed a mark"))
  [first, second] = open_protests(season) else panic("there are two")
  expect stakes(season, first) == [
    Stake { sailor: id('G'), if_dismissed: :silver, if_upheld: :bronze },
    Stake { sailor: id('H'), if_dismissed: :bronze, if_upheld: :silver },
  ]

  expect stakes(season, second) == []
}

type Anyone = Int where 0 <= it <= 8

type Step =
  | finish(Anyone)
  | correct(u8, Anyone, Mark)
  | assign(Anyone, Fleet?)
  | next_weekend
  | redraw

test "a redraw moves just those who were told that they can move" (steps: List<Step>) {
  var season = second_weekend()
  for step in steps.first_items(30) {
    match step {
      :finish(sailor) => season.record(season.last(), 0, sailor, :place(none)) catch _ {}
      :correct(back, sailor, mark) => season.record(
        Int(back) % season.weekends.size,
        0,
        sailor,
        :mark(mark),
      ) catch _ {}
      :assign(sailor, fleet) => season.assign(sailor, fleet) catch _ {}
      :next_weekend => move_on(edit season)
      :redraw => {
        before = copy season
        promised = shifts(season).filter(it => it.remedy == :can_move)
        season.redraw()
        for entry in before.latest().entries {
          due = promised.first_where(it => it.sailor == entry.sailor)?.due
          expect season.latest().fleet_of(entry.sailor) == (due else entry.fleet)
        }
      }
    }
  }
}
