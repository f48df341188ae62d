import ./club { Berths, Settings }
import ./fixtures { club_after, four_weekends, two_weekends }
import ./season { Sailor }
import ./shorthand { id }

fn table_of(season: Season) -> List<Row> { table(season, rounds_of(season)) }

fn nets(season: Season) -> Text {
  table_of(season)
    .map(row => {
      net = points.show(row.contender.merit.net, parts: row.contender.campaign.parts)
      "{season.name_of(row.sailor())} {net}"
    })
    .join(", ")
}

test "the lowest net wins, and a tie goes to the best score" {
  expect nets(two_weekends()) == "A 3, D 5, B 5, C 7, E 11, G 12, F 13, H 16, I 19"
}

test "three weekends that count drop one, unless the club drops none" {
  var season = four_weekends()
  expect nets(season) == "D 3, A 3, C 4, B 4 1/2, E 10 1/2, G 11, F 12 1/2, H 16, I 18"
  season.weekends_per_drop = none
  expect nets(season).starts_with("A 6, D 7, B 7 1/2, C 8,")
}

test "a correction rescores by the fleets that were really sailed in" {
  var season = two_weekends()
  season.record(0, 0, id('A'), :mark(:disqualified))
  expect nets(season).starts_with("B 4, D 5, A 5, C 6,")
}

test "a newcomer isn't listed, and a sailor who is taken out still is" {
  var season = two_weekends()
  season.adopt(Settings { berths: Berths { gold: 4, silver: 3, bronze: 3 } })
  before = table_of(season)
  season.add_sailor(Sailor { name: "J" }, :gold)
  season.assign(id('I'), none)
  expect table_of(season).map(row => row.contender.merit) == before.map(row => row.contender.merit)
  expect nets(season) == "A 3, D 5, B 5, C 8, E 12, G 13, F 14, H 17, I 20"
}

test "sailors who are level share a place, and the next is skipped" {
  level = club_after(["ACB*", "BCA*"], exchange: 0)
  expect nets(level) == "A 2, B 2, C 4" and table_of(level).map(row => row.place) == [1, 1, 3]
  parted = club_after(["ACB*", "BCA*", "BCA*"], exchange: 0)
  expect nets(parted) == "B 2, A 2, C 4" and table_of(parted).map(row => row.place) == [1, 2, 3]
}

test "an average of thirteen weekends is exact" {
  var season = club_after(List<Str>.filled(12, "ABC") + ["BAC", "BCA*"], exchange: 0)
  season.weekends_per_drop = none
  expect nets(season) == "A 15 1/13, B 26, C 41"
}

test "a season with no racing has an empty table" { expect table_of(club_after(["A*", ""])) == [] }
