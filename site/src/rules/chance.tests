// Makes up seasons from a seed. A generated list of results is too thin to tie two sailors, fill a
// fleet or keep someone away for weeks, so these are built the way that a club would sail them.
import random { Rng }
import ./club { Berths, Fleet, Settings }
import ./fixtures { club_after, january, move_on }
import ./race { Change, Mark, SailorId }
import ./season { Sailor, Season }

// Any settings at all, with berths for fleets of these sizes and few to spare.
fn any_settings(edit rng: Rng, sizes: [Int]) -> Settings {
  var room = List<Int>()
  for size in sizes { room.push(max(size + [0, 0, 1, 2][rng.below(4)], 1)) }
  Settings {
    berths: Berths { gold: room[0], silver: room[1], bronze: room[2] },
    exchange: if rng.chance(0.6) { 1 + rng.below(2) } else { rng.below(6) },
    races_per_drop: match rng.below(5) {
      0 => none
      1 => 2 + rng.below(11)
      else => 2 + rng.below(3)
    },
    can_drop_disqualification: rng.chance(0.5),
    grace: match rng.below(6) {
      0 => none
      1 => rng.below(6)
      else => rng.below(3)
    },
    spares_thin_turnout: rng.chance(0.6),
  }
}

fn join(edit season: Season, fleet: Fleet) {
  season.add_sailor(Sailor { name: "Sailor {season.sailors.size}" }, fleet) catch :full(_) {}
}

// A club with up to seven in each fleet, who joined in no order, and no results yet.
pub fn new_club(edit rng: Rng) -> Season {
  var sizes = List<Int>(), fleets = List<Fleet>()
  for fleet in Fleet.all {
    size = rng.below(8)
    sizes.push(size)
    fleets += List.filled(size, fleet)
  }

  settings = any_settings(edit rng, sizes)
  var season = Season("Test Club", january(2), "Lake Mendota", settings: settings)
  rng.shuffle(edit fleets)
  for fleet in fleets { join(edit season, fleet) }
  season
}

// Whoever missed a weekend is likely to miss the next.
fn stays_home(season: Season, sailor: SailorId, edit rng: Rng) -> Bool {
  was_away = season.last() > 0 and not season.weekends[season.last() - 1].has_result(sailor)
  rng.chance(if was_away { 0.7 } else { 0.2 })
}

// Sails the latest weekend, of which any fleet may sit out some races or all of them.
pub fn sail_weekend(edit season: Season, edit rng: Rng) {
  var present = List<(SailorId, Fleet)>()
  idle = [rng.chance(0.2), rng.chance(0.2), rng.chance(0.2)]
  for entry in season.latest().entries {
    if not idle[Int(entry.fleet)] and not stays_home(season, entry.sailor, edit rng) {
      present.push((entry.sailor, entry.fleet))
    }
  }

  for race in 0..1 + rng.below(if rng.chance(0.15) { 12 } else { 4 }) {
    if race == season.latest().races.size { season.add_race(season.last()) }
    becalmed = rng.below(12)
    rng.shuffle(edit present)
    for (sailor, fleet) in present {
      change: Change = match rng.below(12) {
        0 => continue
        1 => :mark(:excused)
        _ if Int(fleet) == becalmed => continue
        2 => :mark(:retired)
        3 => :mark(:disqualified)
        else => :place(none)
      }

      season.record(season.last(), race, sailor, change)
    }
  }
}

// Adds a sailor, or moves one by hand or takes them out. What's refused is left undone.
pub fn change_roster(edit season: Season, edit rng: Rng) {
  if season.sailors.is_empty() or rng.below(3) == 0 {
    join(edit season, Fleet.all[rng.below(3)])
  } else {
    season.assign(rng.below(season.sailors.size), Fleet.all.get(rng.below(4))) catch _ {}
  }
}

// Perhaps changes the latest weekend's settings or fleets by hand.
pub fn meddle(edit season: Season, edit rng: Rng) {
  match rng.below(8) {
    0 => season.adopt(any_settings(edit rng, Fleet.all.map(it => season.latest().size_of(it))))
    1..=3 => change_roster(edit season, edit rng)
    else => {}
  }
}

// A season of up to six weekends, all of which have been sailed.
pub fn any_season(seed: Int) -> Season {
  var rng = random.new(seed)
  var season = new_club(edit rng)
  for weekend in 0..1 + rng.below(6) {
    if weekend > 0 { move_on(edit season) }
    meddle(edit season, edit rng)
    sail_weekend(edit season, edit rng)

    // Some come and go after the first start, and may yet get a result.
    if rng.chance(0.3) {
      for _ in 0..4 { change_roster(edit season, edit rng) }
      if rng.chance(0.5) { sail_weekend(edit season, edit rng) }
    }
  }

  season
}

// Three sailors who are so often on duty that they may end level, as a whole club hardly ever does.
pub fn close_season(seed: Int) -> Season {
  var rng = random.new(seed), orders = List<Text>(), sailors: List<Text> = ["A", "B", "C"]
  for _ in 0..2 + rng.below(5) {
    rng.shuffle(edit sailors)
    var order = ""
    for sailor in sailors {
      order += if rng.chance(0.5) { "{sailor}*" } else { sailor }
    }

    orders.push(order)
  }

  club_after(orders.map(it => it[..]), exchange: 0)
}

// Changes one result on any weekend, or lodges a protest against it.
pub fn correct(edit season: Season, edit rng: Rng) {
  at = rng.below(season.weekends.size)
  entries = copy season.weekends[at].entries
  entry = rng.choice(entries) else return
  change: Change = match rng.below(8) {
    0 => :erase
    1 => :mark(Mark.all[rng.below(4)])
    2 => :mark(:disqualified)
    3 | 4 => :protest("Port and starboard")
    else => :place(rng.choice(entries)?.sailor)
  }

  season.record(at, rng.below(season.weekends[at].races.size), entry.sailor, change)
}
