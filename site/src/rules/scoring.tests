import ./fixtures { sailed }
import ./shorthand { id }

// Scores a sailor in a Gold fleet of five, with brackets round what's dropped.
fn card(sailor: u8, orders: [Str], settings: Settings = Settings {}) -> Text {
  weekend = sailed("ABCDE", orders)
  heats = List.filled_by(orders.size, race => Heat { race, lines: weekend.races[race].lines })
  scores_of(id(sailor), heats, 5, settings)
    .map(score => if score.is_dropped {
      "({points.show(score.points)})"
    } else {
      points.show(score.points)
    })
    .join(", ")
}

test "those behind a retirement or a disqualification move up" {
  expect card('D', ["AB-C!D"]) == "2"
}

test "not finishing costs the starters plus one, and not starting the fleet plus one" {
  expect card('B', ["AB-C", "AB!CD*", "AC"]) == "4, 4, 6"
}

test "duty scores the exact average of the races that were started" {
  expect card('A', ["AB", "BA", "BCA-", "BA*", "B"], settings: Settings { races_per_drop: none })
    == "1, 2, 4, 2 1/3, 6"
  expect card('A', ["BA*"]) == "6"
}

test "a score is dropped for every four races, the earliest of the worst first" {
  expect card('A', ["BA", "AB", "BA"]) == "2, 1, 2"
  expect card('A', ["AB", "BA", "AB", "BA"]) == "1, (2), 1, 2"
  expect card('A', ["AB", "BA", "AB", "BA", "B", "AB", "AB", "AB"]) == "1, (2), 1, 2, (6), 1, 1, 1"
}

test "a disqualification is dropped only if the club allows it" {
  orders = ["A!BC", "BA", "AB", "AB"]
  expect card('A', orders) == "4, (2), 1, 1"
  expect card('A', orders, settings: Settings { can_drop_disqualification: true }) == "(4), 2, 1, 1"
  expect card('A', ["A!", "A!", "A!", "A!"]) == "2, 2, 2, 2"
}
