// Shows how one tie was broken, a step at a time, as far as the step that decided it.
import ../rules/championship
import ../rules/points { Points }
import ../rules/race { SailorId }
import ../rules/series { Decider, Merit }
import ../rules/standings
import ../store
import ../words { Contest }
import ./parts { Figure }

pub data Side { sailor: SailorId, name: Text, merit: Merit }

fn side(sailor: SailorId, merit: Merit) -> Side {
  Side { sailor, name: store.saved.name_of(sailor), merit }
}

// A tie as it's told. In both merits, `parts` make a point. `latest_first` has the race or the
// weekend that each score of that name came from.
pub data Tied {
  contest: Contest,
  ahead: Side,
  behind: Side,
  decider: Decider,
  parts: Int,
  latest_first: List<Size>,
}

pub fn in_fleet(tie: standings.Tie) -> Tied {
  Tied {
    contest: :fleet,
    ahead: side(tie.ahead.card.sailor, tie.ahead.merit),
    behind: side(tie.behind.card.sailor, tie.behind.merit),
    decider: tie.decider(),
    parts: points.one,
    latest_first: tie.ahead.card.scores.map(score => score.event).reversed(),
  }
}

pub fn in_championship(tie: championship.Tie) -> Tied {
  (a, b) = (tie.ahead.contender, tie.behind.contender)
  Tied {
    contest: :championship,
    ahead: side(a.campaign.sailor, a.merit_beside(b)),
    behind: side(b.campaign.sailor, b.merit_beside(a)),
    decider: tie.decider(),
    parts: a.campaign.parts * b.campaign.parts,
    latest_first: a.campaign.scores.map(score => score.event).reversed(),
  }
}

pub fn Tied.verb(self) -> Text {
  if @decider is :shared_place { "shares the place with" } else { "beats" }
}

// All of a table's ties, with the first one open.
pub view Ties(ties: List<Tied>) {
  <div class="ties">
    for at, tie in ties key (tie.ahead.sailor, tie.behind.sailor) {
      <TieBreak tie={tie} is_open={at == 0}/>
    }
    if ties.is_empty() { <p class="hint">"No ties to break."</p> }
  </div>
}

pub view TieBreak(tie: Tied, is_open: Bool = false) {
  (a, b, decider) = (tie.ahead.merit, tie.behind.merit, tie.decider)

  <details class="tie" open={is_open}>
    <summary>
      <span>
        <b>{tie.ahead.name}</b>" {tie.verb()} "<b>{tie.behind.name}</b>
        <small>"Tied on "<Figure value={a.net} parts={tie.parts}/>", {verdict(tie)}"</small>
      </span>
    </summary>
    <ol>
      <li>
        "Compare the scores that count, best first."
        <Comparison
          tie={tie}
          ahead={a.best_first}
          behind={b.best_first}
          decided_at={if decider is :best_scores(at) { some(at) } else { none }}
        />
      </li>
      if decider is :latest_event(_) | :seeding(_, _) | :shared_place {
        <li>
          "Still level, so go back from the last {tie.contest.unit}, counting dropped scores too."
          <Comparison
            tie={tie}
            ahead={a.latest_first}
            behind={b.latest_first}
            decided_at={if decider is :latest_event(at) { some(at) } else { none }}
          />
        </li>
      }
      if decider is :shared_place {
        <li>"Level on every weekend, so they share the place."</li>
      } else if decider is :seeding(ahead, behind) {
        <li>
          "Level in every race, so the seeding stands: {words.ordinal(ahead + 1)} before {words.ordinal(behind + 1)}."
        </li>
      }
    </ol>
  </details>
}

pub fn verdict(tie: Tied) -> Text {
  match tie.decider {
    :net => "decided on points"
    :best_scores(0) => "decided by the best score"
    :best_scores(at) => "decided by the {words.ordinal(at + 1)} best score"
    :latest_event(at) => "decided by {tie.contest.unit} {tie.latest_first[at] + 1}"
    :seeding(_, _) => "decided by seeding"
    :shared_place => "and level on every weekend"
  }
}

view Comparison(tie: Tied, ahead: List<Points>, behind: List<Points>, decided_at: Size?) {
  <div class="comparison">
    <Scores
      name={tie.ahead.name}
      scores={ahead}
      parts={tie.parts}
      decided_at={decided_at}
      is_winner
    />
    <Scores name={tie.behind.name} scores={behind} parts={tie.parts} decided_at={decided_at}/>
  </div>
}

view Scores(
  name: Str,
  scores: List<Points>,
  parts: Int,
  decided_at: Size?,
  is_winner: Bool = false,
) {
  <div class="scores" class.winner={is_winner}>
    <div class="who">{name}</div>
    for at, score in scores key at {
      <div class="score">
        if decided_at == at {
          <mark><Figure value={score} parts={parts}/></mark>
        } else {
          <Figure value={score} parts={parts}/>
        }
      </div>
    }
  </div>
}
