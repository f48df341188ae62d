// Builds weekends and seasons for tests, from shorthand.
import time
import ./club { BerthCount, Berths, Exchange, Fleet, Settings }
import ./race { SailorId }
import ./season { Sailor, Season }
import ./shorthand { changes_in, id, sail }
import ./weekend { Weekend }

pub fn january(day: Int) -> time.Date {
  time.Date.parse("2027-01-{day.zero_pad(2)}") else panic("January has no such day")
}

pub fn letters(sailors: [SailorId]) -> Text { sailors.map(it => "{Char(u8(it + 65))}").join("") }

// `fleets` is as "ABC DE FG", from Gold down.
pub fn weekend_of(fleets: Str, settings: Settings = Settings {}) -> Weekend {
  var weekend = Weekend(january(2), "Lake Mendota", settings)
  for at, members in fleets.split(' ').list() {
    for letter in members.bytes { weekend.enter(id(letter), Fleet.all[at]) }
  }

  weekend
}

pub fn fleets_of(weekend: Weekend) -> Text {
  Fleet.all.map(fleet => letters(weekend.members(fleet).sorted())).join(" ")
}

pub fn sailed(fleets: Str, orders: [Str], settings: Settings = Settings {}) -> Weekend {
  var weekend = weekend_of(fleets, settings: settings)
  for race, order in orders {
    if race > 0 { weekend.add_race() }
    for (sailor, change) in changes_in(order) { weekend.record(race, sailor, change) }
  }

  weekend
}

// The letters of `fleets` have to run from A, in order. Each sailor's name is their letter.
pub fn season_of(fleets: Str, settings: Settings = Settings {}) -> Season {
  var season = Season("Test Club", january(2), "Lake Mendota", settings: settings)
  for at, members in fleets.split(' ').list() {
    for letter in members.bytes {
      season.add_sailor(Sailor { name: "{Char(letter)}" }, Fleet.all[at])
    }
  }

  season
}

pub fn move_on(edit season: Season) {
  season.open_weekend(january(2 + 7 * (season.weekends.size % 5)), "Lake Monona")
}

// Three fleets of three, with no results. By default all are full, and one goes up and one down.
pub fn small_club(exchange: Exchange = 1, gold_berths: BerthCount = 3) -> Season {
  berths = Berths { gold: gold_berths, silver: 3, bronze: 3 }
  season_of("ABC DEF GHI", settings: Settings { berths, exchange })
}

// That club after a weekend of one race for each of `orders`. An empty order leaves one blank.
pub fn club_after(orders: [Str], exchange: Exchange = 1) -> Season {
  var season = small_club(exchange: exchange)
  for at, order in orders {
    if at > 0 { move_on(edit season) }
    sail(edit season, order)
  }

  season
}

// The first weekend finished in order, and the second has just opened with ABD, CEG and FHI.
pub fn second_weekend() -> Season { club_after(["ABC DEF GHI", ""]) }

pub fn two_weekends() -> Season { club_after(["ABC DEF GHI", "DAB CGE FH"]) }

// Those two, then one with no ice, and one on which only Gold raced.
pub fn four_weekends() -> Season { club_after(["ABC DEF GHI", "DAB CGE FH", "", "CDA"]) }

// Full fleets of three, four and four, with a second weekend opened after a race for each order.
pub fn eleven_after(orders: [Str] = ["ABC DEFG HIJK"]) -> Season {
  berths = Berths { gold: 3, silver: 4, bronze: 4 }
  var season = season_of("ABC DEFG HIJK", settings: Settings { berths, exchange: 1 })
  for order in orders { sail(edit season, order) }
  move_on(edit season)
  season
}

// Twelve races for those fleets. C is on duty for all of them, and E for the last.
pub fn twelve_races() -> Season {
  eleven_after(orders: ["ABC* EDFG HIJK"] + List.filled(10, "ABC* DEFG HIJK") + ["ABC* DE*FG HIJK"])
}

// A Bronze fleet in which the last twelve take turns of duty over races or weekends.
pub fn duty_rota(size: Int, weekends: Int, races: Int) -> Season {
  berths = Berths { gold: 99, silver: 99, bronze: 99 }
  var season = season_of("", settings: Settings { berths, exchange: 0, races_per_drop: 2 })
  for sailor in 0..size {
    season.add_sailor(Sailor { name: "Greta Halvorsen {sailor}", sail: "US 5074" }, :bronze)
  }

  for weekend in 0..weekends {
    if weekend > 0 { move_on(edit season) }
    for race in 0..races {
      if race > 0 { season.add_race(weekend) }
      for sailor in 0..size { season.record(weekend, race, sailor, :place(none)) }
      season.record(weekend, race, size - 1 - (weekend + race) % 12, :mark(:excused))
    }
  }

  season
}
