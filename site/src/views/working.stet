// One sailor's weekend, worked out a step at a time from their finishes to their next fleet.
import ../rules/race { SailorId }
import ../rules/scoring { Score }
import ../rules/standings { Card, Standings }
import ../store
import ../words
import ./parts { MoveTag }
import ./steps { NetSteps, ScoreLine, Steps }
import ./tie_break { TieBreak }

pub view Working(sailor: SailorId, on.close) {
  proposal = store.proposal_for(sailor) else return
  fleet_table = store.tables[Int(proposal.from)]
  card = fleet_table.cards()[proposal.position]
  name = store.saved.name_of(sailor)

  <Steps
    name={name}
    subject="{proposal.from.title} fleet, weekend {store.weekend_at + 1}"
    metal={proposal.from}
    on.close={on.close()}
  >
    <li>
      <h3>"Score each race"</h3>
      for score in card.scores key score.event {
        <ScoreLine contest={:fleet} score={score} has_figure={card.has_figure_for(score)}>
          {scoring_of(score, card, fleet_table.scoring_size)}
        </ScoreLine>
      }
    </li>
    if card.has_sailed() {
      <NetSteps
        contest={:fleet}
        scores={card.scores}
        interval={store.shown.settings.races_per_drop}
      />
    }
    <li><h3>"Rank the fleet"</h3><Ranking card={card} fleet_table={fleet_table}/></li>
    <li>
      <h3>"Choose the next fleet" <MoveTag proposal={proposal}/></h3>
      <p>"{words.grounds(proposal)}. {words.ruling(proposal)}"</p>
    </li>
  </Steps>
}

view Ranking(card: Card, fleet_table: Standings) {
  if fleet_table.position_of(card.sailor) is some(at) {
    <p>"{words.ordinal(at + 1)} of the {fleet_table.ranked.size} who sailed."</p>
    for tie in fleet_table.ties() key tie.ahead.card.sailor {
      if card.sailor == tie.ahead.card.sailor or card.sailor == tie.behind.card.sailor {
        <TieBreak tie={tie_break.in_fleet(tie)} is_open/>
      }
    }
  } else {
    <p>"Started no race, so isn't ranked."</p>
  }
}

fn scoring_of(score: Score, card: Card, fleet_size: Int) -> Text {
  started = scoring.started_costs(card.scores.map(it => it.outcome), fleet_size)
  match score.outcome {
    :placed(place) => "Finished {words.ordinal(place)}"
    :retired(starters) => "Retired: {starters.with_noun("starter", "starters")} + 1"
    :disqualified(starters) => "Disqualified: {starters.with_noun("starter", "starters")} + 1"
    :missed => "Did not start: {fleet_size} in the fleet + 1"
    :excused if started.is_empty() => "On duty, with no race to average"
    :excused => "On duty: ({started.map(it => "{it}").join(" + ")}) ÷ {started.size}"
  }
}
