import ./club { Settings }
import ./fixtures { letters, sailed, weekend_of }
import ./race { Change, Mark }

fn gold_after(orders: [Str]) -> Standings { of(sailed("ABCD", orders), :gold) }

fn Standings.order(self) -> Text { letters(@ranked.map(row => row.card.sailor)) }

fn Standings.first_tie(self) -> Decider { decider(@ranked[0].merit, @ranked[1].merit) }

test "the lowest total wins, and whoever started nothing isn't ranked" {
  gold = gold_after(["CAB", "CBA", "BCAD*"])
  expect gold.order() == "CBA" and gold.first_tie() == :net
  expect gold.ranked.map(row => points.show(row.merit.net)) == ["4", "6", "8"]
  expect letters(gold.absent.map(card => card.sailor)) == "D"
}

test "a tie goes to the better scores, though the other won the last race" {
  // B has 1, 1, 4 and A has 2, 3, 1.
  gold = gold_after(["BACD", "BCAD", "ADCB"])
  expect gold.order() == "BACD" and gold.first_tie() == :best_scores(1)
}

test "then it goes to the last race, even a dropped one" {
  // Both keep 1, 2, 2. In the last race, B drops a 3 and A drops a 4.
  gold = gold_after(["ABCD", "BACD", "CADB", "DBCA"])
  expect gold.ranked[0].merit.best_first == gold.ranked[1].merit.best_first
  expect gold.order() == "BACD" and gold.first_tie() == :latest_race(0)
}

test "a last race that both missed passes the tie to the one before" {
  gold = gold_after(["AB", "BA", "C"])
  expect gold.order() == "BAC" and gold.first_tie() == :latest_race(1)
}

test "sailors with the same score in every race stay as they were seeded" {
  gold = gold_after(["C-B-"])
  expect gold.order() == "BC" and gold.first_tie() == :seeding
}

test "a race that only another fleet sailed doesn't count" {
  weekend = sailed("AB CD", ["AB CD", "DC A*", "BA"])
  expect of(weekend, :gold).races == [0, 2] and of(weekend, :silver).races == [0, 1]
  expect of(weekend, :bronze).size() == 0
}

// The model below scores a fleet the slow way, in fractions over each sailor's own denominator.
type Sailor = Int where 0 <= it <= 4
type RaceNumber = Int where 0 <= it <= 5
data Tally { sailor: Int, over: Int, all: List<Int>, kept: List<Int> }

fn model_tally(weekend: Weekend, sailor: Int) -> Tally? {
  var costs = List<(Int, Mark?)>()
  for race in weekend.races {
    starters = race.lines.count(line => line.mark != :excused)
    if starters == 0 { continue }
    mark = race.line_of(sailor)?.mark
    place = race.lines.filter(line => line.mark == :finished).find_where(it => it.sailor == sailor)
    unplaced = if mark is some(:retired | :disqualified) { starters } else { 5 }
    costs.push(((place else unplaced) + 1, mark))
  }

  started = costs.filter(((_, mark)) => mark is some(:finished | :retired | :disqualified))
  if started.is_empty() { return none }
  all = costs.map(((cost, mark)) => {
    if mark == Mark.excused { started.sum(it => it.0) } else { cost * started.size }
  })

  var kept = List<Int>(), droppable = List<Int>()
  for at, (_, mark) in costs {
    if mark == Mark.disqualified { kept.push(all[at]) } else { droppable.push(all[at]) }
  }

  droppable.sort()
  for _ in 0..costs.size / 2 { droppable.pop() }
  Tally { sailor, over: started.size, all, kept: (kept + droppable).sorted() }
}

fn model_beats(a: Tally, b: Tally) -> Bool {
  mine = [a.kept.sum()].list() + a.kept + a.all.reversed()
  theirs = [b.kept.sum()].list() + b.kept + b.all.reversed()
  for at in 0..min(mine.size, theirs.size) {
    if mine[at] * b.over != theirs[at] * a.over { return mine[at] * b.over < theirs[at] * a.over }
  }

  a.sailor < b.sailor
}

test "the standings match a slow model" (results: List<(RaceNumber, Sailor, Mark?)>) {
  var weekend = weekend_of("ABCDE", settings: Settings { races_per_drop: 2 })
  for _ in 0..5 { weekend.add_race() }
  for (race, sailor, mark) in results {
    weekend.record(race, sailor, if mark is some(given) { :mark(given) } else { :place(none) })
  }

  tallies = [0, 1, 2, 3, 4].filter_map(sailor => model_tally(weekend, sailor))
  ranked = of(weekend, :gold).ranked
  expect ranked.size == tallies.size
  for tally in tallies {
    row = ranked[tallies.count(other => model_beats(other, tally))]
    expect row.card.sailor == tally.sailor
    expect row.merit.net * tally.over == tally.kept.sum() * points.one
  }
}
