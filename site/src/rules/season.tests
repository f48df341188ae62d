import json
import random
import ./chance { any_season }
import ./club { Berths }
import ./fixtures { fleets_of, january, letters, move_on, season_of, small_club }
import ./model
import ./points
import ./scoring { Score }
import ./shorthand { id, sail }
import ./standings

test "a new weekend has the proposed fleets, seeded by the last" {
  var season = season_of("ABCD EFGH IJKL")
  sail(edit season, "DCBA HGFE LKJI")
  move_on(edit season)
  expect Fleet.all.map(it => letters(season.latest().members(it))) == ["DCHG", "BALK", "FEJI"]
  expect fleets_of(season.weekends[0]) == "ABCD EFGH IJKL" and season.latest().is_blank()
}

test "any new weekend or season has the model's fleets, in the order of the weekend before" (
  seed: Int,
) {
  var season = any_season(seed)
  fleets = model.next_fleets(season.weekends)
  var order = List<Int>()
  for fleet in Fleet.all {
    ranked = model.ranking(season.latest(), fleet).map(it => it.sailor)
    order += ranked + model.members(season.latest(), fleet).filter(sailor => not ranked.has(sailor))
  }

  next_season = season.carried_over("Next Club", january(2), "Lake Monona")
  move_on(edit season)
  for weekend in [season.latest(), next_season.latest()] {
    expect weekend.entries.map(it => (Int(it.sailor), it.fleet))
      == order.map(it => (it, fleets[it]))
  }
}

test "new settings and new sailors leave earlier weekends alone" {
  var season = season_of("AB CD")
  sail(edit season, "AB CD")
  move_on(edit season)
  first = copy season.weekends[0]
  season.adopt(Settings { exchange: 0 })
  season.add_sailor(Sailor { name: "E" }, :gold)
  season.assign(id('A'), none)
  expect season.weekends[0] == first and fleets_of(season.latest()) == "CE B D"
  season.assign(id('A'), :bronze)
  season.assign(id('B'), :bronze)
  expect fleets_of(season.latest()) == "CE  ABD"
}

test "a sailor who was taken out of the racing and put back still wins a tie on seeding" {
  var season = season_of("ABC", settings: Settings { exchange: 1 })
  season.assign(id('A'), none)
  season.assign(id('A'), :gold)
  sail(edit season, "CA-B-")
  move_on(edit season)
  expect fleets_of(season.latest()) == "AC B "
}

type Anyone = Int where 0 <= it <= 6

test "whatever is done by hand, everyone keeps their draw and seed, and newcomers follow" (
  moves: List<(Anyone, Fleet?)>,
) {
  var season = season_of("AB CD EFG")
  season.assign(id('F'), none)
  season.assign(id('G'), none)
  sail(edit season, "BA DC E")
  move_on(edit season)
  var roll = season.latest().entries.map(it => (it.sailor, it.drawn))
  var fleets = Map.of(season.latest().entries, it => (it.sailor, it.fleet))
  for (sailor, fleet) in moves {
    if fleet is none and not fleets.has(sailor) { continue }
    season.assign(sailor, fleet)
    if fleet is some(chosen) { fleets[sailor] = chosen } else { fleets.swap_remove(sailor) }
    if not roll.any(it => it.0 == sailor) { roll.push((sailor, none)) }
    season = json.decode<Season>(json.encode(season))
    expect season.latest().entries
      == roll.filter_map(((who, drawn)) => Entry { sailor: who, fleet: try fleets.get(who), drawn })
  }
}

test "a sailor who finds no berth isn't added to the club" {
  var season = season_of("A", settings: Settings { berths: Berths { gold: 1 } })
  expect season.add_sailor(Sailor { name: "B" }, :gold) fails :full(:gold)
  expect season.sailors.size == 1
}

test "only a weekend with no results is canceled, and never the first" {
  var season = season_of("AB")
  season.cancel_weekend()
  move_on(edit season)
  sail(edit season, "AB")
  move_on(edit season)
  for _ in 0..3 { season.cancel_weekend() }
  expect season.weekends.size == 2
}

test "the changes to a weekend's roster are those that opening it again wouldn't make" {
  var season = spare_berth_in_gold()
  move_on(edit season)
  season.record(0, 0, id('G'), :mark(:retired))
  expect season.roster_changes() == []
  season.redraw()
  season.assign(id('A'), none)
  season.assign(id('A'), :gold)
  expect season.roster_changes() == []

  // Across bad ice, a correction's moves would have to be made again.
  move_on(edit season)
  season.record(0, 0, id('G'), :mark(:finished))
  season.redraw()
  expect letters(season.roster_changes()) == "GH"
}

test "with no correction, a roster's changes are just where it differs from when it was opened" (
  seed: Int,
) {
  var season = any_season(seed), rng = random.new(seed)
  move_on(edit season)
  opened = copy season.latest()
  for _ in 0..rng.below(8) { chance.change_roster(edit season, edit rng) }
  for sailor in 0..season.sailors.size {
    expect season.roster_changes().has(sailor)
      == (season.latest().fleet_of(sailor) != opened.fleet_of(sailor))
  }
}

test "a saved season is read back, unless it names a sailor that it doesn't have" {
  var season = season_of("AB")
  sail(edit season, "BA-")
  saved = json.encode(season)
  expect json.try_decode<Season>(saved) == season
  expect json.try_decode<Season>(saved.replace(`"sailor":1`, `"sailor":2`)) is none
}

test "any season is read back as it was saved" (seed: Int) {
  season = any_season(seed)
  expect json.try_decode<Season>(json.encode(season)) == season
}

// As the first release saved it, before a weekend remembered who had been taken out.
const first_releases_file = `{"club":"Test Club","sailors":[{"name":"A","sail":""},{"name":"B","sail":""}],"weekends":[{"day":"2027-01-02","lake":"Lake Mendota","settings":{"berths":{"gold":8,"silver":8,"bronze":12},"exchange":2,"races_per_drop":4,"can_drop_disqualification":false,"grace":1},"entries":[{"sailor":0,"fleet":"gold"},{"sailor":1,"fleet":"gold"}],"races":[{"lines":[{"sailor":1,"fleet":"gold","mark":"finished","protest":"Barging"},{"sailor":0,"fleet":"gold","mark":"retired"}]}]},{"day":"2027-01-09","lake":"Lake Monona","settings":{"berths":{"gold":8,"silver":8,"bronze":12},"exchange":2,"races_per_drop":4,"can_drop_disqualification":false,"grace":1},"entries":[{"sailor":1,"fleet":"gold","drawn":"gold"},{"sailor":0,"fleet":"silver","drawn":"silver"}],"races":[{"lines":[]}]}]}`

test "a season from the first release is still read" {
  var season = season_of("AB", settings: Settings { spares_thin_turnout: false })
  sail(edit season, "BA-")
  season.record(0, 0, id('B'), :protest("Barging"))
  move_on(edit season)
  expect json.try_decode<Season>(first_releases_file) == season
}

// Three fleets of three, with a spare berth in Gold, after two races. C is due down.
fn spare_berth_in_gold() -> Season {
  var season = small_club(gold_berths: 4)
  sail(edit season, "ABC DEF GHI")
  sail(edit season, "BC")
  season
}

// Gold's standings on the latest weekend, and who is due down from it.
fn gold_of(season: Season) -> Text {
  rows = standings.of(season.latest(), :gold).ranked
    .map(row => "{season.name_of(row.card.sailor)} {points.show(row.merit.net)}")
  down = season.proposals(season.last()).filter(it => it.from == :gold and it.aim() == :silver)
  "{rows.join(", ")}; {letters(down.map(it => it.sailor))} down"
}

test "a member who is added after the racing changes no score, and hasn't missed the weekend" {
  var season = spare_berth_in_gold()
  season.add_sailor(Sailor { name: "J" }, :gold)
  expect gold_of(season) == "B 3, A 5, C 5; C down"
  move_on(edit season)
  sail(edit season, "ABD")
  expect season.proposals(1).any(it => {
    it.sailor == id('J') and it.reason == :away(1) and it.to == :gold
  })
}

test "a later arrival counts toward the fleet's size while they have a result" {
  var season = spare_berth_in_gold()
  season.add_sailor(Sailor { name: "J" }, :gold)
  season.record(0, 1, id('J'), :place(none))
  expect gold_of(season) == "B 3, C 5, A 6, J 8; J down"
  season.record(0, 1, id('J'), :erase)
  expect gold_of(season) == "B 3, A 5, C 5; C down"
}

test "a sailor who was there at the first start still counts after they're taken out" {
  var season = small_club(gold_berths: 4)
  season.add_sailor(Sailor { name: "J" }, :gold)
  sail(edit season, "ABC DEF GHI")
  sail(edit season, "BC")
  expect gold_of(season) == "B 3, C 5, A 6; A down"
  season.assign(id('J'), none)
  expect gold_of(season) == "B 3, C 5, A 6; A down"
  expect gold_of(json.decode<Season>(json.encode(season))) == "B 3, C 5, A 6; A down"
}

// Each fleet's sailors who have a result on the latest weekend, in order, with their scores.
fn as_scored(season: Season) -> List<List<(SailorId, List<Score>)>> {
  Fleet.all.map(fleet => {
    standings.of(season.latest(), fleet)
      .cards()
      .filter(card => card.has_sailed() or card.scores.any(it => it.outcome is :excused))
      .map(card => (card.sailor, card.scores))
  })
}

test "no change to the roster alters the points or the place of anyone who has raced" (seed: Int) {
  var season = any_season(seed), rng = random.new(seed)
  for _ in 0..20 {
    chance.correct(edit season, edit rng)
    before = as_scored(season)
    if rng.chance(0.2) { season.redraw() } else { chance.change_roster(edit season, edit rng) }
    expect as_scored(json.decode<Season>(json.encode(season))) == before
  }
}

test "nobody is charged an absence for racing that began before they joined" (seed: Int) {
  var season = any_season(seed), rng = random.new(seed)
  move_on(edit season)
  at_the_start = copy season.latest()
  chance.sail_weekend(edit season, edit rng)
  for _ in 0..20 { chance.change_roster(edit season, edit rng) }
  for it in season.proposals(season.last()) {
    if it.reason is :away(_) | :away_too_long(_) {
      expect at_the_start.fleet_of(it.sailor) == it.from
    }
  }
}

// As it was saved before a weekend kept its lineups. Gold's races finished A, B and then B, and
// after them F was taken out and G was added.
const before_lineups = `{"club":"Test Club","sailors":[{"name":"A","sail":""},{"name":"B","sail":""},{"name":"C","sail":""},{"name":"D","sail":""},{"name":"E","sail":""},{"name":"F","sail":""},{"name":"G","sail":""}],"weekends":[{"day":"2027-01-02","lake":"Lake Mendota","settings":{"berths":{"gold":8,"silver":8,"bronze":12},"exchange":1,"races_per_drop":4,"can_drop_disqualification":false,"grace":1},"entries":[{"sailor":0,"fleet":"gold"},{"sailor":1,"fleet":"gold"},{"sailor":2,"fleet":"gold"},{"sailor":3,"fleet":"gold"},{"sailor":4,"fleet":"gold"},{"sailor":6,"fleet":"gold"}],"races":[{"lines":[{"sailor":0,"fleet":"gold","mark":"finished"},{"sailor":1,"fleet":"gold","mark":"finished"}]},{"lines":[{"sailor":1,"fleet":"gold","mark":"finished"}]}],"withdrawn":[{"sailor":5,"ahead":[0,1,2,3,4]}]}]}`

test "a season that was saved with no lineups keeps its scores, and spares no thin turnout" {
  var season = json.decode<Season>(before_lineups)
  expect not season.latest().settings.spares_thin_turnout
  expect gold_of(season) == "B 3, A 8; A down"
  season.assign(id('C'), none)
  expect gold_of(json.decode<Season>(json.encode(season))) == "B 3, A 8; A down"
}

test "a season that was saved before the championship drops one weekend in three" {
  before_the_championship = json.encode(season_of("AB")).replace(`,"weekends_per_drop":3`, "")
  for saved in [first_releases_file, before_lineups, before_the_championship] {
    expect not saved.contains("weekends_per_drop")
    expect json.decode<Season>(saved).weekends_per_drop == 3
  }
}

test "the championship's drops are saved, and carry into a new season" (interval: DropInterval?) {
  var season = season_of("AB")
  season.weekends_per_drop = interval
  next = season.carried_over("Next Club", january(2), "Lake Monona")
  expect json.decode<Season>(json.encode(next)).weekends_per_drop == interval
}
