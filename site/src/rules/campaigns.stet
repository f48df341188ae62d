// One sailor's scores in the championship. As in scoring.stet, the spec functions state the rules
// for the claims, and call none of the code that they judge.
import ./club { DropInterval }
import ./race { SailorId }
import ./rounds { Outing, Round, spec_cost }
import ./series

// How a weekend went for a sailor, and whether they get an average for it.
pub data Outcome { outing: Outing, is_average: Bool }

pub type Score = series.Score<Outcome>

// A season has no limit on its length, so no one size of part would hold every average. Each
// sailor's point has `parts`, one for each of their ranked weekends.
pub data Campaign { sailor: SailorId, parts: Int, scores: List<Score> } where parts >= 1

pub spec fn spec_ranked_costs(counted: [Round], sailor: SailorId) -> [Int] {
  counted
    .filter(round => round.outing_of(sailor) is :ranked(_, _))
    .map(round => spec_cost(round.outing_of(sailor), round.berths))
}

// The whole points of each ranked weekend, which are what an average is taken over.
pub fn ranked_costs(counted: [Round], sailor: SailorId) -> List<Int> {
  claim result == spec_ranked_costs(counted, sailor)

  var costs = List<Int>()
  for round in counted {
    outing = round.outing_of(sailor)
    if outing.is_ranked() { costs.push(rounds.cost(outing, round.berths)) }
  }

  costs
}

// Whether a sailor has the right score for each round. An average is the sum of the ranked weekends
// over their number, so in that many parts it's just the sum.
pub spec fn are_scores_right(scores: [Score], counted: [Round], sailor: SailorId) -> Bool {
  ranked = spec_ranked_costs(counted, sailor)
  scores.size == counted.size and every at, score in scores {
    earlier = counted[..at].count(it => it.outing_of(sailor) is :on_duty(_) | :no_racing(_))
    Outcome { outing, is_average } = score.outcome
    score.event == counted[at].weekend
      and score.can_be_dropped
      and outing == counted[at].outing_of(sailor)
      and is_average == (outing is :on_duty(_) | :no_racing(_) and earlier < ranked.size)
      and score.points
        == if is_average {
          ranked.sum()
        } else {
          spec_cost(outing, counted[at].berths) * ranked.size
        }
  }
}

fn scores_of(counted: [Round], sailor: SailorId, ranked: [Int]) -> List<Score> {
  proved require ranked == spec_ranked_costs(counted, sailor)
  claim are_scores_right(result, counted, sailor)
  claim every score in result { not score.is_dropped }

  sum = ranked.sum()
  var scores = List<Score>(), excused = 0
  for round in counted {
    outing = round.outing_of(sailor)
    is_average = outing.is_excused() and excused < ranked.size
    scores.push(Score {
      event: round.weekend,
      outcome: Outcome { outing, is_average },
      points: if is_average { sum } else { rounds.cost(outing, round.berths) * ranked.size },
    })

    if outing.is_excused() { excused += 1 }
  }

  scores
}

pub spec fn is_campaign(campaign: Campaign, counted: [Round], interval: DropInterval?) -> Bool {
  opaque
  campaign.parts == spec_ranked_costs(counted, campaign.sailor).size
    and are_scores_right(campaign.scores, counted, campaign.sailor)
    and series.are_drops_right(campaign.scores, interval)
}

pub spec fn was_ranked(counted: [Round], sailor: SailorId) -> Bool {
  opaque
  any round in counted { round.outing_of(sailor) is :ranked(_, _) }
}

// Returns none for a sailor who has no ranked weekend.
pub fn of(counted: [Round], sailor: SailorId, interval: DropInterval?) -> Campaign? {
  claim (result is none) == not was_ranked(counted, sailor)
  claim if result is some(it) { it.sailor == sailor and is_campaign(it, counted, interval) }

  ranked = ranked_costs(counted, sailor)
  if ranked.is_empty() { return none }
  var scores = scores_of(counted, sailor, ranked)
  series.drop_worst(edit scores, interval)
  Campaign { sailor, parts: ranked.size, scores }
}
