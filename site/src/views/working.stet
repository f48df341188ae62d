// One sailor's weekend, worked out a step at a time from their finishes to their next fleet.
import icons { Icon }
import locale
import widgets/dialog
import ../rules/club { Fleet }
import ../rules/points
import ../rules/race { SailorId }
import ../rules/scoring { Score }
import ../rules/series
import ../rules/standings { Card, Standings }
import ../store
import ../words
import ./parts { Figure, MoveTag }
import ./tie_break { TieBreak }

pub view Working(sailor: SailorId, on.close) {
  proposal = store.proposal_for(sailor) else return
  fleet_table = store.tables[Int(proposal.from)]
  card = fleet_table.cards()[proposal.position]
  name = store.saved.name_of(sailor)

  <Steps
    name={name}
    subject="{proposal.from.title} fleet, weekend {store.weekend_at + 1}"
    metal={proposal.from}
    on.close={on.close()}
  >
    <li>
      <h3>"Score each race"</h3>
      for score in card.scores key score.event {
        <RaceScore score={score} card={card} fleet_size={fleet_table.scoring_size}/>
      }
    </li>
    if card.has_sailed() {
      <li><h3>"Drop the worst"</h3><p>{dropping(card)}</p></li>
      <li><h3>"Add up the rest"</h3><p class="sum">{adding(card)}</p></li>
    }
    <li><h3>"Rank the fleet"</h3><Ranking card={card} fleet_table={fleet_table}/></li>
    <li>
      <h3>"Choose the next fleet" <MoveTag proposal={proposal}/></h3>
      <p>"{words.grounds(proposal)}. {words.ruling(proposal)}"</p>
    </li>
  </Steps>
}

// The panel that a sailor's working is shown in, in a fleet's color. Each child is one step.
pub view Steps(name: Str, subject: Str, metal: Fleet, children: view(), on.close) {
  <dialog.Sheet
    side={:right}
    class="working {metal.name}"
    aria-label="{name}'s score"
    on.close={on.close()}
  >
    <header>
      <hgroup>
        <h2>{name}</h2>
        <p>{subject}</p>
      </hgroup>
      <button class="ghost icon" aria-label="Close" on.click={on.close()}>
        <Icon name={icons.x}/>
      </button>
    </header>
    <ol class="steps">children()</ol>
  </dialog.Sheet>
}

view RaceScore(score: Score, card: Card, fleet_size: Int) {
  has_figure = card.has_figure_for(score)

  <div class="race" class.dropped={has_figure and score.is_dropped}>
    <span class="number">"Race {score.event + 1}"</span>
    <span>{scoring_of(score, card, fleet_size)}</span>
    if has_figure { <b><Figure value={score.points}/></b> }
  </div>
}

view Ranking(card: Card, fleet_table: Standings) {
  if fleet_table.position_of(card.sailor) is some(at) {
    <p>"{words.ordinal(at + 1)} of the {fleet_table.ranked.size} who sailed."</p>
    for tie in fleet_table.ties() key tie.ahead.card.sailor {
      if card.sailor == tie.ahead.card.sailor or card.sailor == tie.behind.card.sailor {
        <TieBreak tie={tie_break.in_fleet(tie)} is_open/>
      }
    }
  } else {
    <p>"Started no race, so isn't ranked."</p>
  }
}

fn scoring_of(score: Score, card: Card, fleet_size: Int) -> Text {
  started = scoring.started_costs(card.scores.map(it => it.outcome), fleet_size)
  match score.outcome {
    :placed(place) => "Finished {words.ordinal(place)}"
    :retired(starters) => "Retired: {starters.with_noun("starter", "starters")} + 1"
    :disqualified(starters) => "Disqualified: {starters.with_noun("starter", "starters")} + 1"
    :missed => "Did not start: {fleet_size} in the fleet + 1"
    :excused if started.is_empty() => "On duty, with no race to average"
    :excused => "On duty: ({started.map(it => "{it}").join(" + ")}) ÷ {started.size}"
  }
}

fn dropping(card: Card) -> Text {
  settings = store.shown.settings
  interval = settings.races_per_drop else return "The club counts every race."
  if card.scores.size < interval {
    return "Nothing is dropped until {interval} races have been sailed."
  }

  dropped = card.scores
    .filter(it => it.is_dropped)
    .map(it => "the {points.show(it.points)} from race {it.event + 1}")
  listed = if dropped.is_empty() { "nothing" } else { locale.list(dropped) }
  is_stuck = card.scores.any(it => not it.can_be_dropped)
  caveat = if is_stuck { " A disqualification can't be dropped." } else { "" }
  "With one drop for every {interval} races, {card.scores.size} races drop {listed}.{caveat}"
}

fn adding(card: Card) -> Text {
  "{series.kept(card.scores).map(points.show).join(" + ")} = {points.show(card.net())}"
}
