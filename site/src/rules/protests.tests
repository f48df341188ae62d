import random
import ./chance { any_season, close_season }
import ./corrections
import ./fixtures { second_weekend }
import ./model
import ./shorthand { id }

test "an open protest says whose fleet hangs on it" {
  var season = second_weekend()
  season.record(0, 0, id('G'), :protest("Tacked too close"))
  season.record(0, 0, id('I'), :protest("Missed a mark"))
  [first, second] = open_protests(season) else panic("there are two")
  expect stakes(season, first) == [
    Stake { sailor: id('G'), if_dismissed: :silver, if_upheld: :bronze },
    Stake { sailor: id('H'), if_dismissed: :bronze, if_upheld: :silver },
  ]

  expect stakes(season, second) == []
}

// Checks that each protest is listed, and that upholding it moves just those who were named.
fn check_protests(season: Season) -> List<Stake> {
  protests = open_protests(season)
  lines = season.weekends.flat_map(it => it.races).flat_map(it => it.lines)
  expect protests.size == lines.count(line => line.protest is not none)
  var all = List<Stake>()
  for protest in protests {
    var upheld = copy season, dismissed = copy season
    upheld.record(protest.weekend, protest.race, protest.sailor, :mark(:disqualified))
    dismissed.record(protest.weekend, protest.race, protest.sailor, :dismiss)
    expect open_protests(dismissed) == protests.filter(it => it != protest)
    after = model.next_fleets(upheld.weekends[..protest.weekend + 1])
    var expected = List<Stake>()
    for sailor, fleet in model.next_fleets(dismissed.weekends[..protest.weekend + 1]) {
      if after[sailor] != fleet {
        expected.push(Stake { sailor, if_dismissed: fleet, if_upheld: after[sailor] })
      }
    }

    expect stakes(season, protest) == expected
    all += expected
  }

  all
}

test "a protest names just the sailors whose fleet it would change" (seed: Int) {
  _ = check_protests(corrections.play(seed).0)
}

test "those seasons have protests that matter" {
  expect List.filled_by(100, seed => check_protests(corrections.play(seed).0)).flatten().size >= 5
}

fn models_leaders(season: Season) -> List<SailorId> {
  model.championship(season.weekends, season.sailors.size, season.weekends_per_drop)
    .filter(it => it.place == 1)
    .map(it => SailorId(it.sailor))
    .sorted()
}

test "a protest names the leaders that upholding it would give, just when they'd be different" {
  var changes = 0, others = 0
  for seed in 0..100 {
    var season = if seed % 2 == 0 { any_season(seed) } else { close_season(seed) }
    var rng = random.new(seed)
    for _ in 0..20 { chance.correct(edit season, edit rng) }
    for protest in open_protests(season) {
      var heard = copy season
      heard.record(protest.weekend, protest.race, protest.sailor, :mark(:disqualified))
      told = lead_at_stake(season, rounds_of(season), protest)
      expect (told is none) == (models_leaders(heard) == models_leaders(season))
      expect told is none or told == models_leaders(heard)
      if told is none { others += 1 } else { changes += 1 }
    }
  }

  expect changes >= 10 and others >= 10
}
