import ./fixtures { club_after, four_weekends, move_on }
import ./season { Sailor, Season }
import ./shorthand { id, sail }
import ./points

// A sailor's scores, with a star on each average.
fn scored(season: Season, letter: u8, interval: DropInterval? = 3) -> Text? {
  campaign = try of(rounds.of(season.weekends, season.sailors.size), id(letter), interval)
  campaign.scores
    .map(score => {
      figure = points.show(score.points, parts: campaign.parts)
        + if score.outcome.is_average { "*" } else { "" }
      if score.is_dropped { "({figure})" } else { figure }
    })
    .join(", ")
}

test "a fleet that didn't race gets averages, of dropped weekends too" {
  expect scored(four_weekends(), 'B') == "2, (3), 2 1/2*"
  expect scored(four_weekends(), 'I') == "9, (10), 9*"
  expect scored(four_weekends(), 'B', interval: none) == "2, 3, 2 1/2*"
}

test "there are no more averages than ranked weekends, and the earlier of equals is dropped" {
  season = club_after(["ACB*", "BCA*", "BCA*"], exchange: 0)
  expect scored(season, 'A') == "1, 1*, (10)" and scored(season, 'B') == "(1*), 1, 1"
  expect scored(season, 'D') is none
}

test "a weekend before joining or in Not racing is missed, even if the fleet didn't race" {
  var season = club_after(["ABC D", "ABC"], exchange: 0)
  season.assign(id('D'), none)
  move_on(edit season)
  season.add_sailor(Sailor { name: "J" }, :silver)
  sail(edit season, "J")
  expect scored(season, 'J') == "(10), 10, 4" and scored(season, 'D') == "4, (10), 10"
}
