// A slow, plain model of the rules in README.md. It reads a weekend's fields, and calls none of the
// code that it's compared with.
import ./club { Fleet }
import ./race { Mark }
import ./weekend { Weekend }

// One sailor's points, as fractions over their own denominator. `kept` has the best first.
pub data Tally { sailor: Int, seed: Int, over: Int, all: List<Int>, kept: List<Int> }

pub fn members(weekend: Weekend, fleet: Fleet) -> List<Int> {
  weekend.entries.filter(entry => entry.fleet == fleet).map(entry => Int(entry.sailor))
}

fn tally(weekend: Weekend, fleet: Fleet, sailor: Int) -> Tally? {
  seeded = members(weekend, fleet)
  var costs = List<(Int, Mark?)>()
  for race in weekend.races {
    lines = race.lines.filter(line => seeded.has(line.sailor))
    starters = lines.count(line => line.mark != :excused)
    if starters == 0 { continue }
    mark = lines.first_where(line => line.sailor == sailor)?.mark
    place = lines.filter(line => line.mark == :finished).find_where(it => it.sailor == sailor)
    unplaced = if mark is some(:retired | :disqualified) { starters } else { seeded.size }
    costs.push(((place else unplaced) + 1, mark))
  }

  started = costs.filter(((_, mark)) => mark is some(:finished | :retired | :disqualified))
  if started.is_empty() { return none }
  all = costs.map(((cost, mark)) => {
    if mark == Mark.excused { started.sum(it => it.0) } else { cost * started.size }
  })

  var kept = List<Int>(), droppable = List<Int>()
  for at, (_, mark) in costs {
    is_stuck = mark == Mark.disqualified and not weekend.settings.can_drop_disqualification
    if is_stuck { kept.push(all[at]) } else { droppable.push(all[at]) }
  }

  droppable.sort()
  if weekend.settings.races_per_drop is some(races) {
    for _ in 0..costs.size / races { droppable.pop() }
  }

  seed = try seeded.find(sailor)
  Tally { sailor, seed, over: started.size, all, kept: (kept + droppable).sorted() }
}

fn beats(a: Tally, b: Tally) -> Bool {
  steps: List<(List<Int>, List<Int>)> =
    [([a.kept.sum()], [b.kept.sum()]), (a.kept, b.kept), (a.all.reversed(), b.all.reversed())]
  for (mine, theirs) in steps {
    for at in 0..min(mine.size, theirs.size) {
      (my_score, their_score) = (mine[at] * b.over, theirs[at] * a.over)
      if my_score != their_score { return my_score < their_score }
    }
  }

  a.seed < b.seed
}

// Those in a fleet who started a race, from the winner down.
pub fn ranking(weekend: Weekend, fleet: Fleet) -> List<Tally> {
  tallies = members(weekend, fleet).filter_map(sailor => tally(weekend, fleet, sailor))
  tallies.sorted_by(mine => tallies.count(other => beats(other, mine)))
}
