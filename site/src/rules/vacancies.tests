import random
import ./chance
import ./club { Berths, Settings }
import ./corrections
import ./fixtures { eleven_after, fleets_of, letters, move_on, season_of }
import ./model
import ./shorthand { id, sail }

// Whom Gold, Silver and Bronze offer, with a dash for nobody.
fn offers(season: Season) -> Text {
  Fleet.all.map(fleet => next_in_line(season, fleet).map(it => letters([it])) else "-").join("")
}

fn without_b(orders: [Str] = ["ABC DEFG HIJK"]) -> Season {
  var season = eleven_after(orders)
  season.assign(id('B'), none)
  season
}

test "a spare berth passes down the fleets, one promotion at a time" {
  expect offers(eleven_after()) == "---"
  var season = without_b()
  expect offers(season) == "E--"
  promote(edit season, id('E'), :gold)
  expect offers(season) == "-I-"
  promote(edit season, id('I'), :silver)
  expect offers(season) == "---" and fleets_of(season.latest()) == "ADE CFHI GJK"
}

test "nobody but the next in line is promoted, and nobody in place of the one who was named" {
  var season = without_b()
  promote(edit season, id('F'), :gold)
  promote(edit season, id('I'), :gold)
  promote(edit season, id('E'), :silver)
  expect season == without_b()
}

test "the line goes by the tie breaks" {
  expect offers(without_b(orders: ["ABC DEFG HIJK", "ABC DFEG HIJK"])) == "F--"
}

test "a correction changes the line, but takes back no promotion" {
  var waiting = without_b(), promoted = without_b()
  promote(edit promoted, id('E'), :gold)
  waiting.record(0, 0, id('F'), :place(id('E')))
  promoted.record(0, 0, id('F'), :place(id('E')))
  expect offers(waiting) == "F--"
  expect fleets_of(promoted.latest()) == "ADE CFH GIJK" and corrections.shifts(promoted) == []
}

test "those in line were drawn in the fleet below, and are in it now" {
  var season = eleven_after()
  season.assign(id('F'), none)
  season.assign(id('D'), :silver)
  expect offers(season) == "E--"
  season.assign(id('E'), none)
  expect offers(season) == "-I-"
}

test "there's no line on the first weekend, or unless the fleet below raced on the last with ice" {
  var first = season_of("ABC DEFG HIJK", settings: Settings { berths: Berths { gold: 4 } })
  expect offers(first) == "---"
  sail(edit first, "DEFG HIJK")
  expect offers(first) == "---"
  expect offers(without_b(orders: ["ABC"])) == "---" and offers(without_b(orders: [""])) == "---"

  var later = without_b()
  sail(edit later, "AD")
  move_on(edit later)
  expect later.latest().has_room(:gold) and offers(later) == "---"
}

test "a start in the fleet ends its offer, but duty doesn't" {
  var season = without_b()
  season.record(1, 0, id('A'), :mark(:excused))
  expect offers(season) == "E--"
  season.record(1, 0, id('A'), :mark(:retired))
  expect offers(season) == "---"
}

test "a sailor who finished no race is passed over" {
  expect offers(without_b(orders: ["ABC DE-F!G- HIJK"])) == "---"

  // E retires from every race, and still beats those who came for only the last.
  season = without_b(orders: ["ABC DE- HIJK", "DE-", "DFGE-"])
  expect letters(standings.of(season.weekends[0], :silver).cards().map(it => it.sailor)) == "DEFG"
  expect season.latest().fleet_of(id('E')) == Fleet.silver and offers(season) == "F--"
}

test "a sailor who has duty on the latest weekend is passed over" {
  var season = without_b()
  sail(edit season, "E*")
  expect offers(season) == "F--"
}

test "any start in the fleet below ends the offer" {
  var season = without_b()
  sail(edit season, each("E", "E-", "E!", "C"))
  expect offers(season) == "---"
}

test "after bad ice, the line goes by the latest weekend's draw" {
  var season = eleven_after()
  season.assign(id('F'), none)
  season.assign(id('D'), :silver)
  move_on(edit season)
  expect offers(season) == "D--"
}

// A made-up season whose latest weekend has had anything done to it, perhaps after bad ice.
fn with_roster_changed(seed: Int) -> Season {
  var season = chance.any_season(seed), rng = random.new(seed)
  for _ in 0..1 + rng.below(3) {
    move_on(edit season)
    for _ in 0..rng.below(4) { chance.change_roster(edit season, edit rng) }
  }

  for _ in 0..rng.below(6) { chance.correct(edit season, edit rng) }
  if rng.chance(0.5) { season.redraw() }
  season
}

test "each offer is the model's, and taking it is a move by hand" (seed: Int) {
  var season = with_roster_changed(seed)
  for fleet in Fleet.all {
    loop {
      offered = next_in_line(season, fleet)
      expect offered.map(it => Int(it)) == model.next_in_line(season.weekends, fleet)
      sailor = offered else break
      var by_hand = copy season
      by_hand.assign(sailor, fleet)
      promote(edit season, sailor, fleet)
      expect season == by_hand
    }
  }
}

test "those seasons do have offers, from both fleets" {
  seasons = List.filled_by(100, seed => with_roster_changed(seed))
  expect seasons.count(it => next_in_line(it, :gold) is not none) >= 10
  expect seasons.count(it => next_in_line(it, :silver) is not none) >= 10
}
