// A slow, plain model of the rules in README.md. It reads a weekend's fields, and calls none of the
// code that it's compared with.
import big { Integer }
import ./club { Fleet }
import ./race { Mark }
import ./weekend { Weekend }

// One sailor's points, as fractions over their own denominator. `kept` has the best first.
pub data Tally { sailor: Int, seed: Int, over: Int, all: List<Int>, kept: List<Int> }

pub fn members(weekend: Weekend, fleet: Fleet) -> List<Int> {
  weekend.entries.filter(entry => entry.fleet == fleet).map(entry => Int(entry.sailor))
}

// Everyone who was in a fleet at its first start, or has a result in it.
fn size(weekend: Weekend, fleet: Fleet) -> Int {
  var counted = Set.of(weekend.lineups[Int(fleet)])
  for race in weekend.races {
    for line in race.lines.filter(it => it.fleet == fleet) { counted.add(line.sailor) }
  }

  counted.size
}

fn tally(weekend: Weekend, fleet: Fleet, sailor: Int) -> Tally? {
  seeded = members(weekend, fleet)
  fleet_size = size(weekend, fleet)
  var costs = List<(Int, Mark?)>()
  for race in weekend.races {
    lines = race.lines.filter(line => seeded.has(line.sailor))
    starters = lines.count(line => line.mark != :excused)
    if starters == 0 { continue }
    mark = lines.first_where(line => line.sailor == sailor)?.mark
    place = lines.filter(line => line.mark == :finished).find_where(it => it.sailor == sailor)
    unplaced = if mark is some(:retired | :disqualified) { starters } else { fleet_size }
    costs.push(((place else unplaced) + 1, mark))
  }

  started = costs.filter(((_, mark)) => mark is some(:finished | :retired | :disqualified))
  if started.is_empty() { return none }
  all = costs.map(((cost, mark)) => {
    if mark == Mark.excused { started.sum(it => it.0) } else { cost * started.size }
  })

  var kept = List<Int>(), droppable = List<Int>()
  for at, (_, mark) in costs {
    is_stuck = mark == Mark.disqualified and not weekend.settings.can_drop_disqualification
    if is_stuck { kept.push(all[at]) } else { droppable.push(all[at]) }
  }

  droppable.sort()
  if weekend.settings.races_per_drop is some(races) {
    for _ in 0..costs.size / races { droppable.pop() }
  }

  seed = try seeded.find(sailor)
  Tally { sailor, seed, over: started.size, all, kept: (kept + droppable).sorted() }
}

fn beats(a: Tally, b: Tally) -> Bool {
  steps: List<(List<Int>, List<Int>)> = [
    ([a.kept.sum()], [b.kept.sum()]),
    (a.kept, b.kept),
    (a.all.reversed(), b.all.reversed()),
  ]
  for (mine, theirs) in steps {
    for at in 0..min(mine.size, theirs.size) {
      (my_score, their_score) = (mine[at] * b.over, theirs[at] * a.over)
      if my_score != their_score { return my_score < their_score }
    }
  }

  a.seed < b.seed
}

// Those in a fleet who started a race, from the winner down.
pub fn ranking(weekend: Weekend, fleet: Fleet) -> List<Tally> {
  tallies = members(weekend, fleet).filter_map(sailor => tally(weekend, fleet, sailor))
  tallies.sorted_by(mine => tallies.count(other => beats(other, mine)))
}

pub fn had_racing(weekend: Weekend) -> Bool {
  weekend.races.any(race => race.lines.any(line => line.mark != :excused))
}

fn has_line(weekend: Weekend, sailor: Int) -> Bool {
  weekend.races.any(race => race.lines.any(line => line.sailor == sailor))
}

// The weekends in a row that a sailor has missed, counted forward from the start of the season.
pub fn missed(weekends: [Weekend], sailor: Int, fleet: Fleet) -> Int {
  var run = 0
  for weekend in weekends {
    if not had_racing(weekend) and not has_line(weekend, sailor) { continue }
    if has_line(weekend, sailor) or not members(weekend, fleet).has(sailor) {
      run = 0
    } else if not ranking(weekend, fleet).is_empty() {
      run = if weekend.lineups[Int(fleet)].any(it => it == sailor) { run + 1 } else { 0 }
    }
  }

  run
}

// Who is due to leave a fleet, in the order that they get a berth.
data Leavers { up: List<Int>, down: List<Int> }

fn leavers(weekends: [Weekend], fleet: Fleet) -> Leavers {
  weekend = weekends[weekends.size - 1]
  order = ranking(weekend, fleet).map(it => it.sailor)
  var up = List<Int>(), down = List<Int>()
  if order.is_empty() { return Leavers { up, down } }

  for sailor in members(weekend, fleet).reversed() {
    if weekend.settings.grace is some(grace) and missed(weekends, sailor, fleet) > grace {
      down.push(sailor)
    }
  }

  top_half = (order.size + 1) / 2
  for sailor in order[..top_half] {
    if up.size < weekend.settings.exchange { up.push(sailor) }
  }

  is_spared =
    weekend.settings.spares_thin_turnout and order.size < size(weekend, fleet) - order.size
  for sailor in order[top_half..].reversed() {
    if not is_spared and down.size < weekend.settings.exchange { down.push(sailor) }
  }

  finishes = weekend.races.flat_map(race => race.lines).filter(line => line.mark == :finished)
  up.retain(sailor => finishes.any(line => line.sailor == sailor))
  Leavers {
    up: if fleet == :gold { [] } else { up },
    down: if fleet == :bronze { [] } else { down },
  }
}

// Each sailor's fleet after the last of `weekends`. Where the code grants every move and takes some
// back, this makes the trades and then hands out the spare berths.
pub fn next_fleets(weekends: [Weekend]) -> Map<Int, Fleet> {
  weekend = weekends[weekends.size - 1]
  (gold, silver, bronze) =
    (leavers(weekends, :gold), leavers(weekends, :silver), leavers(weekends, :bronze))
  upper_trades = min(gold.down.size, silver.up.size)
  lower_trades = min(silver.down.size, bronze.up.size)
  moves: List<(List<Int>, Fleet, Bool)> = [
    (silver.up[..upper_trades], :gold, true),
    (gold.down[..upper_trades], :silver, true),
    (bronze.up[..lower_trades], :silver, true),
    (silver.down[..lower_trades], :bronze, true),
    // Whoever leaves Silver frees a berth there, so Silver's own are handed out last.
    (silver.up[upper_trades..], :gold, false),
    (silver.down[lower_trades..], :bronze, false),
    (bronze.up[lower_trades..], :silver, false),
    (gold.down[upper_trades..], :silver, false),
  ]

  berths = weekend.settings.berths
  var fleets = Map.of(weekend.entries, entry => (Int(entry.sailor), entry.fleet))
  for (sailors, to, is_trade) in moves {
    room = [berths.gold, berths.silver, berths.bronze][Int(to)]
    for sailor in sailors {
      if is_trade or fleets.count((_, fleet) => fleet == to) < room { fleets[sailor] = to }
    }
  }

  fleets
}

// Who is offered a spare berth in a fleet, on the last of `weekends`.
pub fn next_in_line(weekends: [Weekend], fleet: Fleet) -> Int? {
  latest = weekends[weekends.size - 1]
  berths = latest.settings.berths
  (below, room) = match fleet {
    :gold => (Fleet.silver, berths.gold)
    :silver => (Fleet.bronze, berths.silver)
    :bronze => return none
  }

  if members(latest, fleet).size >= room or not ranking(latest, fleet).is_empty() { return none }
  if not ranking(latest, below).is_empty() { return none }
  raced = try weekends[..weekends.size - 1].filter(had_racing).pop()
  finishes = raced.races.flat_map(race => race.lines).filter(line => line.mark == :finished)
  var line = ranking(raced, below).map(it => it.sailor)
  line.retain(sailor => {
    latest.entries.any(it => it.sailor == sailor and it.drawn == below and it.fleet == below)
  })

  line.retain(sailor => finishes.any(it => it.sailor == sailor) and not has_line(latest, sailor))
  try line.first()
}

// A sailor's line of the championship. Its points are over one huge denominator, `common_parts`.
pub data Placing {
  sailor: Int,
  place: Int,
  all: List<Integer>,
  dropped: List<Int>,
  kept: List<Integer>,
}

pub fn common_parts(weekends: [Weekend]) -> Integer {
  var product = Integer.from_int(1)
  for count in 1..=weekends.size { product = product.mul_int(count) }
  product
}

pub fn net_of(placing: Placing) -> Integer {
  var sum = Integer.from_int(0)
  for score in placing.kept { sum = sum.add(score) }
  sum
}

// The points of each ranked sailor on a weekend, and those for missing it.
fn trophy_points(weekend: Weekend) -> (Map<Int, Int>, Int) {
  berths = weekend.settings.berths
  var scored = Map<Int, Int>(), above = 0
  for fleet, room in [berths.gold, berths.silver, berths.bronze] {
    for at, it in ranking(weekend, Fleet.all[fleet]) { scored[it.sailor] = above + at + 1 }
    above += room
  }

  (scored, above + 1)
}

fn has_an_excuse(weekend: Weekend, sailor: Int) -> Bool {
  lines = weekend.races.flat_map(race => race.lines)
  lines.any(line => line.sailor == sailor and line.mark == :excused)
    or Fleet.all.any(
      fleet => members(weekend, fleet).has(sailor) and ranking(weekend, fleet).is_empty()
    )
}

fn outscores(a: Placing, b: Placing) -> Bool {
  (mine, theirs) =
    ([net_of(a)] + a.kept + a.all.reversed(), [net_of(b)] + b.kept + b.all.reversed())
  for at, score in mine {
    if score != theirs[at] { return score.compare(theirs[at]) < 0 }
  }

  false
}

pub fn championship(weekends: [Weekend], sailors: Int, weekends_per_drop: Int?) -> List<Placing> {
  counted = weekends.filter(had_racing)
  (sheets, parts) = (counted.map(trophy_points), common_parts(weekends))
  drops = if weekends_per_drop is some(interval) { counted.size / interval } else { 0 }
  var placings = List<Placing>()
  for sailor in 0..sailors {
    ranked = sheets.filter_map(sheet => Int(try sheet.0.get(sailor)))
    share = parts.div_rem_floor(Integer.from_int(ranked.size)) else continue
    var all = List<Integer>(), averages_left = Int(ranked.size)
    for at, (scored, for_missing) in sheets {
      if not scored.has(sailor) and averages_left > 0 and has_an_excuse(counted[at], sailor) {
        averages_left -= 1
        all.push(share.quotient.mul_int(ranked.sum()))
      } else {
        all.push(parts.mul_int(scored.get(sailor) else for_missing))
      }
    }

    worst_first = List
      .filled_by(all.size, at => Int(at))
      .sorted_by(at => all.count(it => it.compare(all[at]) > 0))
    kept = worst_first[drops..].reversed().map(at => all[at])
    placings.push(Placing { sailor, place: 0, all, dropped: worst_first[..drops].sorted(), kept })
  }

  placings
    .map(it => Placing { ..it, place: 1 + placings.count(other => outscores(other, it)) })
    .sorted_by(it => it.place)
}
