import ./club { Settings }
import ./fixtures { four_weekends, season_of, two_weekends }
import ./season { Sailor, Season }
import ./shorthand { id, sail }

fn costs(season: Season) -> List<List<Int>> {
  of(season.weekends, season.sailors.size)
    .map(round => round.outings.map(it => cost(it, round.berths)))
}

test "a weekend counts once any fleet has raced, and duty alone isn't racing" {
  var season = four_weekends()
  season.record(2, 0, id('A'), :mark(:excused))
  expect of(season.weekends, 9).map(round => round.weekend) == [0, 1, 3]
}

test "each weekend goes by its own berths, however many are taken" {
  var season = two_weekends()
  expect costs(season) == [[1, 2, 3, 4, 5, 6, 7, 8, 9], [2, 3, 4, 1, 6, 7, 5, 8, 10]]
  season.adopt(Settings { berths: Berths { gold: 4, silver: 3, bronze: 3 } })
  expect costs(season) == [[1, 2, 3, 4, 5, 6, 7, 8, 9], [2, 3, 5, 1, 7, 8, 6, 9, 11]]
}

test "duty counts even in a race that wasn't sailed, and a late arrival has no excuse" {
  var season = season_of("ABCDE F")
  sail(edit season, "B!A")
  sail(edit season, "C*")
  season.assign(id('E'), none)
  season.add_sailor(Sailor { name: "G" }, :gold)
  expect of(season.weekends, 7)[0].outings == [
    :ranked(:gold, 1),
    :ranked(:gold, 2),
    :on_duty(:gold),
    :no_result(:gold),
    :in_no_fleet,
    :no_racing(:silver),
    :no_result(:gold),
  ]
}
