import ./chance { any_season }
import ./club { Settings }
import ./fixtures { letters, sailed, weekend_of }
import ./model
import ./race { Change, Mark }

fn gold_after(orders: [Str]) -> Standings { of(sailed("ABCD", orders), :gold) }

fn Standings.order(self) -> Text { letters(@ranked.map(row => row.card.sailor)) }

fn Standings.first_tie(self) -> Decider { Tie { ahead: @ranked[0], behind: @ranked[1] }.decider() }

test "the lowest total wins, and whoever started nothing isn't ranked" {
  gold = gold_after(["CAB", "CBA", "BCAD*"])
  expect gold.order() == "CBA" and gold.first_tie() == :net
  expect gold.ranked.map(row => points.show(row.merit.net)) == ["4", "6", "8"]
  expect letters(gold.absent.map(card => card.sailor)) == "D"
}

test "a tie goes to the better scores, though the other won the last race" {
  // B has 1, 1, 4 and A has 2, 3, 1.
  gold = gold_after(["BACD", "BCAD", "ADCB"])
  expect gold.order() == "BACD" and gold.first_tie() == :best_scores(1)
}

test "then it goes to the last race, even a dropped one" {
  // Both keep 1, 2, 2. In the last race, B drops a 3 and A drops a 4.
  gold = gold_after(["ABCD", "BACD", "CADB", "DBCA"])
  expect gold.ranked[0].merit.best_first == gold.ranked[1].merit.best_first
  expect gold.order() == "BACD" and gold.first_tie() == :latest_event(0)
}

test "a last race that both missed passes the tie to the one before" {
  gold = gold_after(["AB", "BA", "C"])
  expect gold.order() == "BAC" and gold.first_tie() == :latest_event(1)
}

test "sailors with the same score in every race stay as they were seeded" {
  gold = gold_after(["C-B-"])
  expect gold.order() == "BC" and gold.first_tie() == :seeding(1, 2)
}

test "a race that only another fleet sailed doesn't count" {
  weekend = sailed("AB CD", ["AB CD", "DC A*", "BA"])
  expect of(weekend, :gold).races == [0, 2] and of(weekend, :silver).races == [0, 1]
  expect of(weekend, :bronze).size() == 0
}

fn compare_with_model(weekend: Weekend, fleet: Fleet) {
  (table, tallies) = (of(weekend, fleet), model.ranking(weekend, fleet))
  expect table.ranked.map(row => Int(row.card.sailor)) == tallies.map(it => it.sailor)
  expect table.absent.map(card => Int(card.sailor))
    == model.members(weekend, fleet).filter(sailor => tallies.all(it => it.sailor != sailor))
  for at, tally in tallies {
    row = table.ranked[at]
    expect row.card.scores.map(it => it.points * tally.over) == tally.all.map(it => it * points.one)
    expect row.card.gross() * tally.over == tally.all.sum() * points.one
    expect row.merit.net * tally.over == tally.kept.sum() * points.one
  }
}

type Sailor = Int where 0 <= it <= 4
type RaceNumber = Int where 0 <= it <= 5

test "the standings match a slow model" (results: List<(RaceNumber, Sailor, Mark?)>) {
  var weekend = weekend_of("ABCDE", settings: Settings { races_per_drop: 2 })
  for _ in 0..5 { weekend.add_race() }
  for (race, sailor, mark) in results {
    weekend.record(race, sailor, if mark is some(given) { :mark(given) } else { :place(none) })
  }

  compare_with_model(weekend, :gold)
}

test "every fleet's standings match the model, under any settings" (seed: Int) {
  for weekend in any_season(seed).weekends {
    for fleet in Fleet.all { compare_with_model(weekend, fleet) }
  }
}

// This keeps the test above honest, should the made-up seasons ever get tamer.
test "the made-up seasons reach every tie break, a fraction and a dropped disqualification" {
  var deciders = Set<Text>(), scores = List<Score>()
  for seed in 0..60 {
    for weekend in any_season(seed).weekends {
      for fleet in Fleet.all {
        compare_with_model(weekend, fleet)
        table = of(weekend, fleet)
        for tie in table.ties() { deciders.add(tie.decider().name) }

        for row in table.ranked { scores += row.card.scores }
      }
    }
  }

  expect ["best_scores", "latest_event", "seeding"].all(name => deciders.has(name))
  expect scores.any(score => score.points % points.one != 0)
  expect scores.any(score => score.is_dropped and score.outcome is :disqualified(_))
  expect scores.any(score => score.event == 11)
}
