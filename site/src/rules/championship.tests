import random
import ./chance { any_season, close_season }
import ./club { Berths, Fleet, Settings }
import ./fixtures { club_after, four_weekends, two_weekends }
import ./model
import ./season { Sailor }
import ./shorthand { id }

fn table_of(season: Season) -> List<Row> { table(season, rounds_of(season)) }

fn nets(season: Season) -> Text {
  table_of(season)
    .map(row => {
      net = points.show(row.contender.merit.net, parts: row.contender.campaign.parts)
      "{season.name_of(row.sailor())} {net}"
    })
    .join(", ")
}

test "the lowest net wins, and a tie goes to the best score" {
  expect nets(two_weekends()) == "A 3, D 5, B 5, C 7, E 11, G 12, F 13, H 16, I 19"
}

test "three weekends that count drop one, unless the club drops none" {
  var season = four_weekends()
  expect nets(season) == "D 3, A 3, C 4, B 4 1/2, E 10 1/2, G 11, F 12 1/2, H 16, I 18"
  season.weekends_per_drop = none
  expect nets(season).starts_with("A 6, D 7, B 7 1/2, C 8,")
}

test "a correction rescores by the fleets that were really sailed in" {
  var season = two_weekends()
  season.record(0, 0, id('A'), :mark(:disqualified))
  expect nets(season).starts_with("B 4, D 5, A 5, C 6,")
}

test "a newcomer isn't listed, and a sailor who is taken out still is" {
  var season = two_weekends()
  season.adopt(Settings { berths: Berths { gold: 4, silver: 3, bronze: 3 } })
  before = table_of(season)
  season.add_sailor(Sailor { name: "J" }, :gold)
  season.assign(id('I'), none)
  expect table_of(season).map(row => row.contender.merit) == before.map(row => row.contender.merit)
  expect nets(season) == "A 3, D 5, B 5, C 8, E 12, G 13, F 14, H 17, I 20"
}

test "sailors who are level share a place, and the next is skipped" {
  level = club_after(["ACB*", "BCA*"], exchange: 0)
  expect nets(level) == "A 2, B 2, C 4" and table_of(level).map(row => row.place) == [1, 1, 3]
  parted = club_after(["ACB*", "BCA*", "BCA*"], exchange: 0)
  expect nets(parted) == "B 2, A 2, C 4" and table_of(parted).map(row => row.place) == [1, 2, 3]
}

test "an average of thirteen weekends is exact" {
  var season = club_after(List<Str>.filled(12, "ABC") + ["BAC", "BCA*"], exchange: 0)
  season.weekends_per_drop = none
  expect nets(season) == "A 15 1/13, B 26, C 41"
}

test "a season with no racing has an empty table" { expect table_of(club_after(["A*", ""])) == [] }

fn check_against_the_model(season: Season) {
  rows = table_of(season)
  expected = model.championship(season.weekends, season.sailors.size, season.weekends_per_drop)
  expect rows.map(row => (Int(row.sailor()), row.place))
    == expected.map(it => (it.sailor, it.place))
  common = model.common_parts(season.weekends)
  for at, placing in expected {
    Contender { campaign, merit } = rows[at].contender
    expect campaign.scores.map(it => common.mul_int(it.points))
      == placing.all.map(it => it.mul_int(campaign.parts))
    expect common.mul_int(merit.net) == model.net_of(placing).mul_int(campaign.parts)
    for round, score in campaign.scores { expect score.is_dropped == placing.dropped.has(round) }
  }
}

test "any season has the model's table" (seed: Int, interval: DropInterval?) {
  var seasons = [any_season(seed), close_season(seed)], rng = random.new(seed)
  for edit season in seasons {
    season.weekends_per_drop = interval
    check_against_the_model(season)
    for _ in 0..5 { chance.correct(edit season, edit rng) }
    check_against_the_model(season)
  }
}

test "the made-up seasons reach fractions, spent averages and each step of a tie break" {
  var scores = List<(campaigns.Score, Int)>(), steps = List<Text>()
  for seed in 0..300 {
    rows = table_of(if seed % 2 == 0 { any_season(seed) } else { close_season(seed) })
    for row in rows {
      scores += row.contender.campaign.scores.map(it => (it, row.contender.campaign.parts))
    }

    for tie in ties(rows) {
      expect (tie.decider() is :shared_place) == (tie.ahead.place == tie.behind.place)
      steps.push(tie.decider().name)
    }
  }

  expect scores.count(((score, parts)) => score.points % parts != 0) >= 5
  expect scores.count(
    ((score, _)) => score.outcome.outing.is_excused() and not score.outcome.is_average
  ) >= 5
  for step in ["best_scores", "latest_event", "shared_place"] {
    expect steps.count(it => it == step) >= 3
  }

  expect not steps.has("net")
}

test "a season is exact even if no Int could hold a common denominator for its averages" {
  // Each sailor is ranked on a different prime number of weekends, and on duty after that.
  primes = [163, 157, 151, 149, 139, 137, 131, 127, 113]
  orders = List.filled_by(primes[0], weekend => {
    List
      .filled_by(9, at => (at + weekend) % 9)
      .map(it => "{Char(u8(65 + it))}{if weekend < primes[it] { "" } else { "*" }}")
      .join("")
  })

  check_against_the_model(club_after(orders.map(it => it[..]), exchange: 0))
}

test "a ranked sailor scores better than those below them, in a lower fleet or missing" (
  seed: Int,
) {
  season = any_season(seed)
  rows = table_of(season)
  for at, round in rounds_of(season) {
    scored = Map.of(rows, row => {
      campaign = row.contender.campaign
      (
        Int(row.sailor()),
        (campaign.scores[at].points / campaign.parts, campaign.scores[at].outcome.is_average),
      )
    })

    order = Fleet.all
      .flat_map(it => model.ranking(season.weekends[round.weekend], it))
      .map(it => it.sailor)
    for place, sailor in order {
      for other, (theirs, is_average) in scored {
        if not is_average and not order[..place + 1].has(other) { expect scored[sailor].0 < theirs }
      }
    }
  }
}

test "a change to the roster alters the scores of nobody whose fleet it leaves alone" (seed: Int) {
  var season = any_season(seed), rng = random.new(seed)
  for _ in 0..10 {
    chance.correct(edit season, edit rng)
    (before, was) = (table_of(season), copy season.latest())
    if rng.chance(0.2) { season.redraw() } else { chance.change_roster(edit season, edit rng) }
    after = table_of(season)
    expect after.size == before.size
    for row in before {
      if season.latest().fleet_of(row.sailor()) == was.fleet_of(row.sailor()) {
        expect after.any(it => it.contender == row.contender)
      }
    }
  }
}
