// Ranks a fleet after a weekend's races, and says what decided between any two sailors.
import ./club { Fleet }
import ./points { Points }
import ./race { SailorId }
import ./scoring { Heat, Score, are_drops_right, are_points_right, is_outcome, spec_has_started }
import ./series { Decider, Merit, is_merit_of }
import ./weekend { Weekend, spec_scoring_size }

// One sailor's scores. `seed` is their position in the fleet as the weekend began.
pub data Card { sailor: SailorId, seed: Size, scores: List<Score> }

pub fn Card.has_sailed(self) -> Bool { @scores.any(score => score.outcome.has_started()) }

// Duty with no race to average has points only to fill the card, and they'd read as last place.
pub fn Card.has_figure_for(self, score: Score) -> Bool {
  score.outcome is not :excused or @has_sailed()
}

pub fn Card.gross(self) -> Points { @scores.sum(score => score.points) }

pub fn Card.net(self) -> Points { series.kept(@scores).sum() }

pub data Ranked { card: Card, merit: Merit }

pub spec fn is_no_worse(first: Ranked, second: Ranked) -> Bool {
  (a, b) = (first.merit, second.merit)
  if a.net != b.net { return a.net < b.net }
  if a.best_first != b.best_first { return a.best_first < b.best_first }
  if a.latest_first != b.latest_first { return a.latest_first < b.latest_first }
  first.card.seed <= second.card.seed
}

// Puts those who started a race in order, from the winner down.
pub fn rank(cards: [Card]) -> List<Ranked> {
  claim is_permutation(result.map(row => row.card), cards.filter(card => card.has_sailed()))
  claim every row in result {
    row.merit == series.merit_of(row.card.scores) and is_merit_of(row.merit, row.card.scores)
  }

  claim every row in result {
    row.card.scores.any(score => spec_has_started(score.outcome))
  }

  claim every later in 0..result.size {
    every earlier in 0..later { is_no_worse(result[earlier], result[later]) }
  }

  var rows = cards
    .filter(card => card.has_sailed())
    .map(card => Ranked { card, merit: series.merit_of(card.scores) })
  rows.sort_by(row => (row.merit.net, row.merit.best_first, row.merit.latest_first, row.card.seed))
  rows
}

// One fleet's weekend. `races` are those that it sailed, and `absent` the sailors who started none.
// `scoring_size` is the size of the fleet that its missed races were scored by.
pub data Standings {
  fleet: Fleet,
  scoring_size: Int,
  races: List<Size>,
  ranked: List<Ranked>,
  absent: List<Card>,
}

pub fn Standings.size(self) -> Int { @ranked.size + @absent.size }

pub fn Standings.position_of(self, sailor: SailorId) -> Size? {
  try @ranked.find_where(row => row.card.sailor == sailor)
}

// A sailor's position among all of the cards, where the absent come last.
pub fn Standings.row_of(self, sailor: SailorId) -> Size? {
  if @position_of(sailor) is some(at) { return at }
  @ranked.size + try @absent.find_where(card => card.sailor == sailor)
}

pub fn Standings.cards(self) -> List<Card> { @ranked.map(row => row.card) + @absent }

// Two neighbors in the standings who have the same net points.
pub data Tie { ahead: Ranked, behind: Ranked }

pub fn Tie.decider(self) -> Decider {
  series.decider(@ahead.merit, @behind.merit) else :seeding(@ahead.card.seed, @behind.card.seed)
}

pub fn Standings.ties(self) -> List<Tie> {
  // Every tie is there to be shown, the right way round, and nothing else is.
  claim every tie: Tie {
    result.has(tie) == any at in 1..@ranked.size {
      tie.ahead == @ranked[at - 1]
        and tie.behind == @ranked[at]
        and tie.ahead.merit.net == tie.behind.merit.net
    }
  }

  var ties = List<Tie>()
  for at in 1..@ranked.size {
    (ahead, behind) = (@ranked[at - 1], @ranked[at])
    if ahead.merit.net == behind.merit.net { ties.push(Tie { ahead, behind }) }
  }

  ties
}

// The races that anyone in a fleet started.
pub spec fn races_sailed(weekend: Weekend, fleet: Fleet) -> [Int] {
  range_list(0, weekend.races.size).filter(race => {
    weekend.races[race].lines.any(line => line.fleet == fleet and line.mark != :excused)
  })
}

// Whether a card has its sailor's scores, from the sheet of each race that the fleet sailed.
pub spec fn is_scored_right(card: Card, weekend: Weekend, fleet: Fleet) -> Bool {
  opaque
  card.scores.map(score => Int(score.event)) == races_sailed(weekend, fleet)
    and (every score in card.scores {
      score.event < weekend.races.size
        and is_outcome(
          score.outcome,
          weekend.races[score.event].lines.filter(line => line.fleet == fleet),
          card.sailor,
        )
    })
    and are_points_right(card.scores, spec_scoring_size(weekend, fleet))
    and are_drops_right(card.scores, weekend.settings)
}

// The fleet's part of each race that it sailed.
fn heats_of(weekend: Weekend, fleet: Fleet) -> List<Heat> {
  claim result.map(heat => Int(heat.race)) == races_sailed(weekend, fleet)
  claim every heat in result {
    heat.race < weekend.races.size
      and heat.lines == weekend.races[heat.race].lines.filter(line => line.fleet == fleet)
  }

  claim every heat in result {
    every line in heat.lines { weekend.has_result(line.sailor) }
  }

  var heats = List<Heat>()
  for race, sheet in weekend.races {
    if sheet.was_sailed_by(fleet) { heats.push(Heat { race, lines: sheet.lines_in(fleet) }) }
  }

  heats
}

fn card_of(
  weekend: Weekend,
  fleet: Fleet,
  heats: [Heat],
  scoring_size: Int,
  sailor: SailorId,
  seed: Size,
) -> Card {
  proved require scoring_size == spec_scoring_size(weekend, fleet)
  proved require heats == heats_of(weekend, fleet)
  claim result.sailor == sailor and result.seed == seed
  claim is_scored_right(result, weekend, fleet)
  claim if result.has_sailed() { weekend.has_result(result.sailor) }

  scores = scoring.scores_of(sailor, heats, scoring_size, weekend.settings)
  Card { sailor, seed, scores }
}

pub spec fn has_row(table: Standings, sailor: SailorId) -> Bool {
  table.ranked.any(row => row.card.sailor == sailor)
    or table.absent.any(card => card.sailor == sailor)
}

pub fn of(weekend: Weekend, fleet: Fleet) -> Standings {
  // There's a row for each member of the fleet, and only those with a result are ranked.
  claim result.size() == weekend.size_of(fleet)
  claim every entry in weekend.entries {
    if entry.fleet == fleet { has_row(result, entry.sailor) }
  }

  claim every row in result.ranked { weekend.has_result(row.card.sailor) }

  // Each member has one card, with their own seed and scores.
  spec seeded = weekend.entries.filter(entry => entry.fleet == fleet).map(entry => entry.sailor)
  spec all_cards = result.ranked.map(row => row.card) + result.absent
  claim is_permutation(all_cards.map(card => card.sailor), seeded)
  claim every card in all_cards { seeded.get(card.seed) == card.sailor }
  claim every card in all_cards { is_scored_right(card, weekend, fleet) }
  claim result.fleet == fleet
    and result.scoring_size == spec_scoring_size(weekend, fleet)
    and result.races.map(race => Int(race)) == races_sailed(weekend, fleet)

  // Just those who started a race are ranked, by those scores, from the winner down.
  claim every row in result.ranked {
    row.card.scores.any(score => spec_has_started(score.outcome))
  }

  claim every card in result.absent {
    not card.scores.any(score => spec_has_started(score.outcome))
  }

  claim every row in result.ranked { is_merit_of(row.merit, row.card.scores) }
  claim every later in 0..result.ranked.size {
    every earlier in 0..later { is_no_worse(result.ranked[earlier], result.ranked[later]) }
  }

  (members, scoring_size) = (weekend.members(fleet), weekend.scoring_size(fleet))
  heats = heats_of(weekend, fleet)
  cards = List.filled_by(
    members.size,
    seed => card_of(weekend, fleet, heats, scoring_size, members[seed], seed),
  )
  ranked = rank(cards)
  absent = cards.filter(card => not card.has_sailed())
  prove cards.map(card => card.sailor) == seeded
  prove every card in cards {
    seeded.get(card.seed) == card.sailor and is_scored_right(card, weekend, fleet)
  }

  prove is_permutation(ranked.map(row => row.card) + absent, cards)
  proof permutation_map(ranked.map(row => row.card) + absent, cards, card => card.sailor)
  prove ranked.size == cards.count(card => card.has_sailed())
  prove every card in ranked.map(row => row.card) { weekend.has_result(card.sailor) }
  Standings { fleet, scoring_size, races: heats.map(heat => heat.race), ranked, absent }
}
