// A club's season: its sailors, and its weekends in order. Results can be changed on any weekend,
// but fleets and settings only on the latest.
import json { Json }
import time
import ./club { DropInterval, Fleet, Settings }
import ./draws
import ./promotion { Proposal }
import ./race { Change, SailorId, is_marked_as_asked, is_placed_as_asked }
import ./weekend { Entry, Refusal, Weekend, keeps_sizes }

pub data Sailor is Json { name: Text, sail: Text = "" }

pub type Season {
  pub club: Text,
  pub readonly sailors: List<Sailor>,
  pub readonly weekends: List<Weekend>,
  // The championship drops one weekend for each of this many that count. With none, it keeps all.
  pub weekends_per_drop: DropInterval? = 3,
} where weekends.size >= 1
  // allow(slow-guard): This reads each entry once.
  claim every weekend in @weekends {
    every entry in weekend.entries { entry.sailor < @sailors.size }
  }
  // Nothing, now or added later, moves a sailor out of a fleet in which they have a result.
  claim every method { keeps_racers_in_place(old @weekends, @weekends) }
  // A result is only changed or lost when the scorer records that.
  claim every method except [record] { keeps_results(old @weekends, @weekends) }
  // Once a fleet has raced, only a result changes the size that its missed races are scored by.
  claim every method except [record] { keeps_scoring_sizes(old @weekends, @weekends) }
  // Once the next weekend is open, a weekend's fleets, seeding and settings are fixed.
  claim every method { keeps_past_weekends(old @weekends, @weekends) }

pub Season is Json {
  is_saved = true
  version = 2

  fn upgrade(take old: SeasonV1) -> Season {
    SeasonV1 { club, sailors, weekends } = take old
    Season { club, sailors, weekends: weekends.map(upgraded) }
  }
}

// A season as it was saved before there were lineups, or a switch for a thin turnout.
type SeasonV1 { club: Text, sailors: List<Sailor>, weekends: List<Weekend> }
  where weekends.size >= 1
  // allow(slow-guard): This reads each entry once.
  claim every weekend in @weekends {
    every entry in weekend.entries { entry.sailor < @sailors.size }
  }

pub SeasonV1 is Json

fn upgraded(weekend: Weekend) -> Weekend {
  var kept = copy weekend
  kept.keep_first_rules()
  kept
}

pub spec fn keeps_racers_in_place(before: [Weekend], after: [Weekend]) -> Bool {
  every at, weekend in before {
    every entry in weekend.entries {
      if weekend.has_result(entry.sailor) {
        at < after.size and after[at].fleet_of(entry.sailor) == entry.fleet
      }
    }
  }
}

pub spec fn keeps_results(before: [Weekend], after: [Weekend]) -> Bool {
  every at, weekend in before {
    every number, race in weekend.races {
      race.lines.is_empty()
        or (at < after.size and number < after[at].races.size and after[at].races[number] == race)
    }
  }
}

pub spec fn keeps_scoring_sizes(before: [Weekend], after: [Weekend]) -> Bool {
  every at, weekend in before {
    if at < after.size { keeps_sizes(weekend, after[at]) }
  }
}

pub spec fn keeps_past_weekends(before: [Weekend], after: [Weekend]) -> Bool {
  every at in 0..before.size - 1 {
    at < after.size
      and after[at].entries == before[at].entries
      and after[at].settings == before[at].settings
  }
}

pub fn Season.new(
  club: Str,
  day: time.Date,
  lake: Str,
  settings: Settings = Settings {},
) -> Season {
  Season { club, sailors: [], weekends: [Weekend(day, lake, settings)] }
}

pub fn Season.last(self) -> Size { @weekends.size - 1 }

pub fn Season.latest(self) -> read Weekend { @weekends[@last()] }

pub fn Season.name_of(self, sailor: SailorId) -> Str { @sailors[sailor].name }

// The fleets that this weekend's results call for, as those results stand now.
pub fn Season.proposals(self, weekend: Size) -> List<Proposal> {
  require weekend < @weekends.size

  promotion.propose(@weekends[..weekend + 1])
}

// Enters a result, or corrects an old one.
pub fn Season.record(edit self, weekend: Size, race: Size, sailor: SailorId, change: Change) {
  require weekend < @weekends.size and race < @weekends[weekend].races.size

  // By itself, a correction changes no fleet or setting, and nothing at all on any other weekend.
  claim @weekends.size == old @weekends.size
  claim @weekends[weekend].entries == (old @weekends)[weekend].entries
  claim @weekends[weekend].settings == (old @weekends)[weekend].settings
  claim @weekends[weekend].races.size == (old @weekends)[weekend].races.size
  claim every at, other in old @weekends { at == weekend or @weekends[at] == other }

  // On its own weekend, it changes only this sailor's line in this race.
  claim every at, was in (old @weekends)[weekend].races {
    at == race or @weekends[weekend].races[at] == was
  }

  claim @weekends[weekend].races[race].lines.filter(line => line.sailor != sailor)
    == (old @weekends)[weekend].races[race].lines.filter(line => line.sailor != sailor)

  // Anyone who was in a fleet that weekend gets the mark and the place that were asked for.
  claim succeeds == (@weekends[weekend].fleet_of(sailor) is not none)
  claim if succeeds {
    (was, now) = ((old @weekends)[weekend].races[race], @weekends[weekend].races[race])
    is_marked_as_asked(was.line_of(sailor), now.line_of(sailor), change)
      and is_placed_as_asked(was.lines, now.lines, sailor, change)
  }

  @weekends[weekend].record(race, sailor, change)
}

pub fn Season.add_race(edit self, weekend: Size) { @weekends[weekend].add_race() }

pub fn Season.remove_race(edit self, weekend: Size) { @weekends[weekend].remove_race() }

pub fn Season.describe(edit self, weekend: Size, day: time.Date, lake: Str) {
  @weekends[weekend].day = day
  @weekends[weekend].lake = lake
}

// Opens a weekend with the proposed fleets, seeded by how everyone did on the one before.
pub fn Season.open_weekend(edit self, day: time.Date, lake: Str) {
  claim @weekends.size == old @weekends.size + 1 and @weekends[..@last()] == old @weekends
  claim is_permutation(@latest().entries, (old self).proposals(old @last()).map(entry_for))
  claim every it in (old self).proposals(old @last()) {
    @latest().entries.has(Entry { sailor: it.sailor, fleet: it.to, drawn: it.to })
  }

  claim @latest().settings == (old self).latest().settings and @latest().is_blank()

  seeded = promotion.in_seeding_order(@proposals(@last()))
  @weekends.push(@latest().followed_by(day, lake, seeded.map(entry_for)))
}

pub fn entry_for(proposal: Proposal) -> Entry {
  Entry { sailor: proposal.sailor, fleet: proposal.to, drawn: proposal.to }
}

// Moves each sailor of the latest weekend to the fleet that they're due, if they can still go.
pub fn Season.redraw(edit self) {
  claim @weekends.size == old @weekends.size and @weekends[..@last()] == (old @weekends)[..@last()]
  claim @latest().races == (old self).latest().races

  // Just those who can be sent go where they're due, unless that fleet ends up full.
  spec before = (old self).latest()
  spec due = draws.due_on(old @weekends, old @last())
  claim @latest().entries.size == before.entries.size and every at, was in before.entries {
    (now, can_go) = (@latest().entries[at], before.can_send(was.sailor, due[at].fleet))
    now.sailor == was.sailor
      and if now.fleet == due[at].fleet {
        can_go or now == was
      } else {
        now == was
          and (not can_go
            or @latest().size_of(due[at].fleet) == @latest().settings.berths.of(due[at].fleet))
      }
  }

  if @last() > 0 { @weekends[@last()].redraw(draws.due_on(@weekends, @last())) }
}

pub fn Season.can_cancel_weekend(self) -> Bool { @weekends.size > 1 and @latest().is_blank() }

// Removes the latest weekend, if nothing has been recorded on it.
pub fn Season.cancel_weekend(edit self) {
  if @can_cancel_weekend() { @weekends.pop() }
}

// The sailors whose place on the latest weekend's roster would be lost if it were removed and
// opened again. They were added, moved or taken out by hand, or moved by a correction across bad
// ice. Any other correction's moves aren't lost, since they're in the proposal that the weekend
// opens with.
pub fn Season.roster_changes(self) -> List<SailorId> {
  require @weekends.size > 1

  (before, latest) = (@weekends[@last() - 1], @latest())
  List.filled_by(@sailors.size, sailor => SailorId(sailor)).filter(sailor => {
    fleet = latest.fleet_of(sailor) else return before.fleet_of(sailor) is not none
    if latest.moved_across_bad_ice.has(sailor) { return fleet != before.fleet_of(sailor) }
    fleet != latest.draw_of(sailor)
  })
}

pub fn Season.add_sailor(edit self, sailor: Sailor, fleet: Fleet) {
  if not @latest().has_room(fleet) { fail Refusal.full(fleet) }
  @sailors.push(sailor)
  @weekends[@last()].enter(@sailors.size - 1, fleet)
}

pub fn Season.rename(edit self, id: SailorId, sailor: Sailor) { @sailors[id] = sailor }

// Puts a sailor in a fleet by hand, or with none takes them out of the racing.
pub fn Season.assign(edit self, sailor: SailorId, fleet: Fleet?) {
  require sailor < @sailors.size

  edit latest = @weekends[@last()]
  match fleet {
    none => latest.withdraw(sailor)
    some(chosen) if latest.fleet_of(sailor) is none => latest.enter(sailor, chosen)
    some(chosen) => latest.transfer(sailor, chosen)
  }
}

// A fresh season under the same settings, whose sailors start in the fleets that this one proposes.
pub fn Season.carried_over(self, club: Str, day: time.Date, lake: Str) -> Season {
  claim result.sailors == @sailors and result.weekends.size == 1
  claim is_permutation(result.latest().entries, @proposals(@last()).map(entry_for))
  claim result.latest().settings == @latest().settings and result.latest().is_blank()
  claim result.weekends_per_drop == @weekends_per_drop

  seeded = promotion.in_seeding_order(@proposals(@last()))
  first = @latest().followed_by(day, lake, seeded.map(entry_for))
  Season { club, sailors: @sailors, weekends: [first], weekends_per_drop: @weekends_per_drop }
}

pub fn Season.adopt(edit self, settings: Settings) { @weekends[@last()].adopt(settings) }
