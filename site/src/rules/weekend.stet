// A weekend of racing: who is in each fleet, and the sheet of each race.
//
// Several questions here are answered twice. `spec_has_result` states the rule straight from the
// sheets, for claims to use, and never runs. `has_result` is the code that runs, and is proved to
// agree with it. Keep each such pair apart, so that one slip can't change both the code and the
// claims that judge it.
import json { Json }
import time
import ./berths { Request }
import ./club { Berths, Fleet, Settings }
import ./race { Change, Race, SailorId, is_marked_as_asked, is_placed_as_asked }

part weekend_upgrade

pub const max_races = 12

// `drawn` is the fleet that the weekend before gave this sailor, unless they joined since. It's
// kept beside `fleet` so that a move by hand can be told from the effect of a correction.
pub data Entry is Json { sailor: SailorId, fleet: Fleet, drawn: Fleet? = none }

// What a sailor who was taken out of the racing gets back if they return. `ahead` is everyone who
// was seeded before them, whether in a fleet or not.
data Withdrawal is Json { sailor: SailorId, drawn: Fleet?, ahead: List<SailorId> }

// The entries are in seeding order, which settles a tie that nothing else can.
pub type Weekend {
  pub day: time.Date,
  pub lake: Text,
  pub readonly settings: Settings,
  pub readonly entries: List<Entry>,
  pub readonly races: List<Race>,
  withdrawn: List<Withdrawal> = [],
  // Who was in each fleet at its first start, from Gold down. It's empty until the fleet has raced.
  pub readonly lineups: [List<SailorId>; 3] = [[], [], []],
  // Those whom a correction moved here across weekends with no racing. Their draw is then that
  // correction's, and not just the fleet that they were in on the weekend before.
  pub readonly moved_across_bad_ice: List<SailorId> = [],
} where 1 <= races.size <= max_races
  // Each sailor belongs to one fleet.
  // allow(slow-guard): There's an entry for each sailor in one club.
  claim every i, a in @entries {
    every j, b in @entries { i == j or a.sailor != b.sailor }
  }
  // allow(slow-guard): There's at most one withdrawal for each sailor in one club.
  claim every gone in @withdrawn {
    every entry in @entries { entry.sailor != gone.sailor }
  }
  // No fleet is overfilled.
  claim every fleet in Fleet.all {
    @entries.count(entry => entry.fleet == fleet) <= @settings.berths.of(fleet)
  }
  // Whoever has a result is still in the fleet that they got it in.
  // allow(slow-guard): There are at most twelve races.
  claim every race in @races {
    every line in race.lines {
      any entry in @entries { entry.sailor == line.sailor and entry.fleet == line.fleet }
    }
  }

// Saved seasons have the field under its first name.
pub Weekend is Json { moved_across_bad_ice as "carried" }

pub type Refusal =
  | full(Fleet)
  | too_few_berths(Fleet)
  | has_raced(Fleet)
  | already_entered
  | not_entered

pub fn Weekend.new(day: time.Date, lake: Str, settings: Settings) -> Weekend {
  Weekend { day, lake, settings, entries: [], races: [Race()] }
}

// The weekend after this one, with the same settings and no results.
pub fn Weekend.followed_by(self, day: time.Date, lake: Str, take entries: List<Entry>) -> Weekend {
  proved require every i, a in entries {
    every j, b in entries { i == j or a.sailor != b.sailor }
  }

  proved require every fleet in Fleet.all {
    entries.count(entry => entry.fleet == fleet) <= @settings.berths.of(fleet)
  }

  Weekend {
    day,
    lake,
    settings: @settings,
    entries,
    races: [Race()],
    withdrawn: [],
    lineups: [[], [], []],
    moved_across_bad_ice: [],
  }
}

pub fn Weekend.fleet_of(self, sailor: SailorId) -> Fleet? {
  claim (result is none) == every entry in @entries { entry.sailor != sailor }
  claim every entry in @entries {
    if entry.sailor == sailor { result == entry.fleet }
  }

  @entries.first_where(entry => entry.sailor == sailor)?.fleet
}

// The fleet that a sailor was drawn in, even if they've been taken out of the racing.
pub fn Weekend.draw_of(self, sailor: SailorId) -> Fleet? {
  claim every entry in @entries {
    if entry.sailor == sailor { result == entry.drawn }
  }

  claim if @fleet_of(sailor) is none {
    result == @withdrawn.first_where(gone => gone.sailor == sailor)?.drawn
  }

  if @entries.first_where(entry => entry.sailor == sailor) is some(entry) { return entry.drawn }
  @withdrawal_of(sailor)?.drawn
}

pub fn Weekend.members(self, fleet: Fleet) -> List<SailorId> {
  @entries.filter(entry => entry.fleet == fleet).map(entry => entry.sailor)
}

pub fn Weekend.size_of(self, fleet: Fleet) -> Int { @entries.count(entry => entry.fleet == fleet) }

pub fn Weekend.has_room(self, fleet: Fleet) -> Bool { @size_of(fleet) < @settings.berths.of(fleet) }

pub spec fn spec_has_result(weekend: Weekend, sailor: SailorId) -> Bool {
  any race in weekend.races {
    any line in race.lines { line.sailor == sailor }
  }
}

pub fn Weekend.has_result(self, sailor: SailorId) -> Bool {
  claim result == spec_has_result(self, sailor)

  @races.any(race => race.has(sailor))
}

pub spec fn spec_has_finished(weekend: Weekend, sailor: SailorId) -> Bool {
  any race in weekend.races {
    any line in race.lines { line.sailor == sailor and line.mark == :finished }
  }
}

pub fn Weekend.has_finished(self, sailor: SailorId) -> Bool {
  claim result == spec_has_finished(self, sailor)

  @races.any(race => race.lines.any(line => line.sailor == sailor and line.mark == :finished))
}

pub fn Weekend.is_blank(self) -> Bool { @races.all(race => race.lines.is_empty()) }

pub spec fn spec_has_raced(weekend: Weekend, fleet: Fleet) -> Bool {
  any race in weekend.races {
    any line in race.lines { line.fleet == fleet and line.mark != :excused }
  }
}

pub fn Weekend.has_raced(self, fleet: Fleet) -> Bool {
  claim result == spec_has_raced(self, fleet)

  @races.any(race => race.was_sailed_by(fleet))
}

pub spec fn spec_had_racing(weekend: Weekend) -> Bool {
  any fleet: Fleet { spec_has_raced(weekend, fleet) }
}

pub fn Weekend.had_racing(self) -> Bool {
  claim result == spec_had_racing(self)

  Fleet.all.any(fleet => @has_raced(fleet))
}

// Whether a sailor wasn't in a fleet when it began racing.
pub spec fn spec_is_late(weekend: Weekend, sailor: SailorId, fleet: Fleet) -> Bool {
  spec_has_raced(weekend, fleet) and not weekend.lineups[Int(fleet)].has(sailor)
}

pub fn Weekend.is_late(self, sailor: SailorId, fleet: Fleet) -> Bool {
  claim result == spec_is_late(self, sailor, fleet)

  not @lineups[Int(fleet)].has(sailor) and @has_raced(fleet)
}

// Those who were in a fleet at its first start, even if they've left, and later arrivals who have a
// result. Until there's a start, it's whoever is in the fleet.
pub spec fn spec_scoring_size(weekend: Weekend, fleet: Fleet) -> Int {
  if not spec_has_raced(weekend, fleet) { return weekend.entries.count(it => it.fleet == fleet) }
  lineup = weekend.lineups[Int(fleet)]
  lineup.size + weekend.entries.count(it => {
    it.fleet == fleet and not lineup.has(it.sailor) and spec_has_result(weekend, it.sailor)
  })
}

// The size that a missed race is scored by. Berths go by `size_of`.
pub fn Weekend.scoring_size(self, fleet: Fleet) -> Int {
  claim result == spec_scoring_size(self, fleet)

  if not @has_raced(fleet) { return @size_of(fleet) }
  @lineups[Int(fleet)].size + @entries.count(
    it => it.fleet == fleet and @is_late(it.sailor, fleet) and @has_result(it.sailor)
  )
}

pub spec fn keeps_sizes(before: Weekend, after: Weekend) -> Bool {
  every fleet: Fleet {
    if spec_has_raced(before, fleet) {
      spec_scoring_size(after, fleet) == spec_scoring_size(before, fleet)
    }
  }
}

fn Weekend.lineup_now(self, fleet: Fleet) -> List<SailorId> {
  if @has_raced(fleet) { @members(fleet) } else { [] }
}

pub fn Weekend.record(edit self, race: Size, sailor: SailorId, change: Change) {
  require race < @races.size

  // A result changes nobody's fleet, and no other race.
  claim @entries == old @entries and @races.size == old @races.size
  claim every other in 0..@races.size { other == race or @races[other] == (old @races)[other] }
  claim @races[race].lines.filter(line => line.sailor != sailor)
    == (old @races)[race].lines.filter(line => line.sailor != sailor)

  // It's refused only for a sailor who is in no fleet, and otherwise is just what was asked for.
  claim succeeds == (@fleet_of(sailor) is not none)
  claim if succeeds {
    (was, now) = ((old @races)[race], @races[race])
    is_marked_as_asked(was.line_of(sailor), now.line_of(sailor), change)
      and is_placed_as_asked(was.lines, now.lines, sailor, change)
  }

  // A fleet's lineup is taken at its first start, and stands until all of its starts are erased.
  claim every fleet: Fleet {
    if spec_has_raced(self, fleet) {
      @lineups[Int(fleet)]
        == if spec_has_raced(old self, fleet) {
          (old @lineups)[Int(fleet)]
        } else {
          @members(fleet)
        }
    }
  }

  fleet = @fleet_of(sailor) else fail Refusal.not_entered
  had_raced = @has_raced(fleet)
  @races[race].apply(sailor, fleet, change)
  if @has_raced(fleet) != had_raced { @lineups[Int(fleet)] = @lineup_now(fleet) }
}

pub fn Weekend.add_race(edit self) {
  if @races.size < max_races { @races.push(Race()) }
}

pub fn Weekend.can_remove_race(self) -> Bool {
  @races.size > 1 and @races[@races.size - 1].lines.is_empty()
}

// Removes the last race, if nothing has been recorded in it.
pub fn Weekend.remove_race(edit self) {
  if @can_remove_race() { @races.pop() }
}

// A newcomer is seeded last, and a sailor who returns where they were.
pub fn Weekend.enter(edit self, sailor: SailorId, fleet: Fleet) {
  claim keeps_sizes(old self, self)
  claim succeeds == (old @fleet_of(sailor) is none and old @has_room(fleet))
  claim if succeeds { @fleet_of(sailor) == fleet } else { @entries == old @entries }
  claim @others_than(sailor) == old @others_than(sailor)
  claim if succeeds {
    match (old self).withdrawal_of(sailor) {
      none => @entries == old @entries + [Entry { sailor, fleet }]
      some(gone) => {
        (was, seed) = (old @entries, (old self).seed_for(gone))
        @entries == was[..seed] + [Entry { sailor, fleet, drawn: gone.drawn }] + was[seed..]
      }
    }
  }

  if @fleet_of(sailor) is not none { fail Refusal.already_entered }
  if not @has_room(fleet) { fail Refusal.full(fleet) }
  if @withdrawal_of(sailor) is some(gone) {
    @entries.insert(@seed_for(gone), Entry { sailor, fleet, drawn: gone.drawn })
  } else {
    @entries.push(Entry { sailor, fleet })
  }

  @withdrawn.retain(it => it.sailor != sailor)
}

fn Weekend.withdrawal_of(self, sailor: SailorId) -> Withdrawal? {
  try @withdrawn.first_where(it => it.sailor == sailor)
}

fn Weekend.seed_for(self, gone: Withdrawal) -> Size {
  @entries.count(entry => gone.ahead.has(entry.sailor))
}

pub spec fn Weekend.others_than(self, sailor: SailorId) -> [Entry] {
  @entries.filter(entry => entry.sailor != sailor)
}

// Finds the entry of a sailor who is free to leave their fleet.
fn Weekend.free_entry(self, sailor: SailorId) -> Size {
  at = @entries.find_where(entry => entry.sailor == sailor) else fail Refusal.not_entered
  if @has_result(sailor) { fail Refusal.has_raced(@entries[at].fleet) }
  at
}

pub fn Weekend.transfer(edit self, sailor: SailorId, fleet: Fleet) {
  claim keeps_sizes(old self, self)
  claim if succeeds { @fleet_of(sailor) == fleet } else { @entries == old @entries }

  // Nobody else moves, and everyone keeps their draw and their seed.
  claim @entries.size == old @entries.size and every at, was in old @entries {
    @entries[at] == if succeeds and was.sailor == sailor { Entry { ..was, fleet } } else { was }
  }

  at = @free_entry(sailor)
  if @entries[at].fleet != fleet and not @has_room(fleet) { fail Refusal.full(fleet) }
  @entries[at].fleet = fleet
}

pub fn Weekend.withdraw(edit self, sailor: SailorId) {
  claim keeps_sizes(old self, self)
  claim if succeeds { @fleet_of(sailor) is none } else { @entries == old @entries }
  claim @others_than(sailor) == old @others_than(sailor)

  // The withdrawal has their draw, and counts just those who were ahead of them.
  claim every seed, was in old @entries {
    if succeeds and was.sailor == sailor {
      @entries == (old @entries)[..seed] + (old @entries)[seed + 1..]
        and @withdrawal_of(sailor) is some(gone)
        and gone.drawn == was.drawn
        and @seed_for(gone) == seed
    }
  }

  at = @free_entry(sailor)
  ahead = @entries[..at].map(entry => entry.sailor)
    + @withdrawn.filter(other => not other.ahead.has(sailor)).map(other => other.sailor)
  drawn = @entries.remove(at).drawn
  prove @entries[..at].count(entry => ahead.has(entry.sailor)) == at
  prove @entries[at..].count(entry => ahead.has(entry.sailor)) == 0
  @withdrawn.push(Withdrawal { sailor, drawn, ahead })
}

// Taking a sailor out and putting them back costs them neither their draw nor their seed.
pub proof fn comes_back_as_before(weekend: Weekend, at: Size, fleet: Fleet) {
  require at < weekend.entries.size

  claim if out_and_back(weekend, weekend.entries[at].sailor, fleet) is some(after) {
    after.entries.size == weekend.entries.size and every other, was in weekend.entries {
      after.entries[other] == if other == at { Entry { ..was, fleet } } else { was }
    }
  }
}

fn out_and_back(weekend: Weekend, sailor: SailorId, fleet: Fleet) -> Weekend? {
  var trial = copy weekend
  trial.withdraw(sailor) catch _ { return none }
  trial.enter(sailor, fleet) catch _ { return none }
  trial
}

// Refuses settings that would leave a fleet with more sailors than berths.
pub fn Weekend.adopt(edit self, settings: Settings) {
  claim @settings == if succeeds { settings } else { old @settings }

  for fleet in Fleet.all {
    if @size_of(fleet) > settings.berths.of(fleet) { fail Refusal.too_few_berths(fleet) }
  }

  @settings = settings
}

// Whether `adopt` would take these berths in place of others that the championship is scored by.
pub fn Weekend.is_rescored_by(self, room: Berths) -> Bool {
  room != @settings.berths
    and @had_racing()
    and Fleet.all.all(fleet => @size_of(fleet) <= room.of(fleet))
}

// Whether a correction may still send this sailor to `fleet`. It's too late once they have a
// result, and also once that fleet has raced, since they would be scored for missing its races.
pub fn Weekend.can_send(self, sailor: SailorId, fleet: Fleet) -> Bool {
  claim result == (not spec_has_result(self, sailor) and not spec_has_raced(self, fleet))

  not @has_result(sailor) and not @has_raced(fleet)
}

// The fleet that a sailor is due, as draws.stet works it out. It's across bad ice if it's the one
// that's proposed by results from before a weekend with no racing.
pub data Due { fleet: Fleet, is_across_bad_ice: Bool = false }

// Sends each entry to the fleet at its position in `due`, where there's still time and a berth.
pub fn Weekend.redraw(edit self, due: [Due]) {
  require due.size == @entries.size
  claim @races == old @races and @entries.size == old @entries.size
  claim every at, was in old @entries {
    @entries[at] == was
      or ((old self).can_send(was.sailor, due[at].fleet)
        and @entries[at]
          == Entry { sailor: was.sailor, fleet: due[at].fleet, drawn: due[at].fleet })
  }

  // Whoever could be sent and wasn't finds that fleet full.
  claim every at, was in old @entries {
    if (old self).can_send(was.sailor, due[at].fleet) and @entries[at].fleet != due[at].fleet {
      @entries.count(entry => entry.fleet == due[at].fleet) == @settings.berths.of(due[at].fleet)
    }
  }

  requests = List.filled_by(@entries.size, at => {
    entry = @entries[at]
    to = if @can_send(entry.sailor, due[at].fleet) { due[at].fleet } else { entry.fleet }
    Request { from: entry.fleet, to, turn: at }
  })

  granted = berths.allot(requests, @settings.berths)
  redrawn = List.filled_by(@entries.size, at => {
    (entry, fleet) = (@entries[at], granted[at].to)
    if fleet == entry.fleet { entry } else { Entry { ..entry, fleet, drawn: fleet } }
  })

  for at, entry in redrawn {
    has_crossed = due[at].is_across_bad_ice and entry.fleet != @entries[at].fleet
    if has_crossed and not @moved_across_bad_ice.has(entry.sailor) {
      @moved_across_bad_ice.push(entry.sailor)
    }
  }

  @entries = redrawn
}
