// One sailor's championship, worked out a step at a time from their weekends to their place.
import ../rules/campaigns { Score }
import ../rules/championship { Row }
import ../rules/club { Berths }
import ../rules/race { SailorId }
import ../rules/rounds
import ../store
import ../words
import ./steps { NetSteps, ScoreLine, Steps }
import ./tie_break { TieBreak }

pub view ChampionshipWorking(sailor: SailorId, on.close) {
  row = store.overall.first_where(it => it.sailor() == sailor) else return
  campaign = row.contender.campaign
  ranked = campaigns.ranked_costs(store.rounds, sailor)

  <Steps
    name={store.saved.name_of(sailor)}
    subject="Season championship"
    metal={:gold}
    on.close={on.close()}
  >
    <li>
      <h3>"Score each weekend"</h3>
      for at, score in campaign.scores key score.event {
        <ScoreLine contest={:championship} score={score} parts={campaign.parts}>
          {scoring_of(score, store.rounds[at].berths, ranked)}
        </ScoreLine>
      }
    </li>
    <NetSteps
      contest={:championship}
      scores={campaign.scores}
      interval={store.saved.weekends_per_drop}
      parts={campaign.parts}
    />
    <li><h3>"Rank the club"</h3><Ranking row={row}/></li>
  </Steps>
}

view Ranking(row: Row) {
  is_shared = store.overall.count(it => it.place == row.place) > 1

  <p>
    if is_shared { "Shares " }
    "{words.ordinal(row.place)} of the {store.overall.size} in the championship."
  </p>
  for tie in championship.ties(store.overall) key tie.ahead.sailor() {
    if row == tie.ahead or row == tie.behind {
      <TieBreak tie={tie_break.in_championship(tie)} is_open/>
    }
  }
}

// `ranked` has the points of each of the sailor's ranked weekends.
fn scoring_of(score: Score, berths: Berths, ranked: [Int]) -> Text {
  why: Text = match score.outcome.outing {
    :ranked(:gold, place) => return "{words.ordinal(place)} in Gold"
    :ranked(fleet, place) => {
      above = rounds.berths_above(fleet, berths).with_noun("berth", "berths")
      return "{words.ordinal(place)} in {fleet.title}: {place} + {above} above"
    }
    :on_duty(_) => "On duty"
    :no_racing(fleet) => "{fleet.title} didn't race"
    :no_result(fleet) => "No result in {fleet.title}"
    :in_no_fleet => "In no fleet"
  }

  if score.outcome.is_average {
    return "{why}: ({ranked.map(it => "{it}").join(" + ")}) ÷ {ranked.size}"
  }

  spent = if score.outcome.outing.is_excused() {
    ", but has had an average for each ranked weekend"
  } else {
    ""
  }

  "{why}{spent}: {berths.gold + berths.silver + berths.bronze} berths + 1"
}
