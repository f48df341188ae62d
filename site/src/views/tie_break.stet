// Shows how one tie was broken, a step at a time, as far as the step that decided it.
import ../rules/points { Points }
import ../rules/standings { Decider, Tie }
import ../store
import ../words
import ./parts { Figure }

pub view TieBreak(tie: Tie, is_open: Bool = false) {
  (a, b) = (tie.ahead.merit, tie.behind.merit)
  decider = standings.decider(a, b)

  <details class="tie" open={is_open}>
    <summary>
      <span>
        <b>{name_of(tie.ahead)}</b>" beats "<b>{name_of(tie.behind)}</b>
        <small>"Tied on "<Figure value={a.net}/>", {verdict(tie, decider)}"</small>
      </span>
    </summary>
    <ol>
      <li>
        "Compare the scores that count, best first."
        <Comparison
          tie={tie}
          ahead={a.best_first}
          behind={b.best_first}
          decided_at={if decider is :best_scores(at) { some(at) } else { none }}
        />
      </li>
      if decider is :latest_race(_) | :seeding {
        <li>
          "Still level, so go back from the last race, counting dropped scores too."
          <Comparison
            tie={tie}
            ahead={a.latest_first}
            behind={b.latest_first}
            decided_at={if decider is :latest_race(at) { some(at) } else { none }}
          />
        </li>
      }
      if decider is :seeding {
        <li>
          "Level in every race, so the seeding stands: {words.ordinal(a.seed + 1)} before {words.ordinal(b.seed + 1)}."
        </li>
      }
    </ol>
  </details>
}

fn name_of(row: standings.Ranked) -> Text { store.saved.name_of(row.card.sailor) }

fn verdict(tie: Tie, decider: Decider) -> Text {
  scores = tie.ahead.card.scores
  match decider {
    :net => "decided on points"
    :best_scores(0) => "decided by the best score"
    :best_scores(at) => "decided by the {words.ordinal(at + 1)} best score"
    :latest_race(at) => "decided by race {scores[scores.size - 1 - at].race + 1}"
    :seeding => "decided by seeding"
  }
}

view Comparison(tie: Tie, ahead: List<Points>, behind: List<Points>, decided_at: Size?) {
  <div class="comparison">
    <Scores name={name_of(tie.ahead)} scores={ahead} decided_at={decided_at} is_winner/>
    <Scores name={name_of(tie.behind)} scores={behind} decided_at={decided_at}/>
  </div>
}

view Scores(name: Str, scores: List<Points>, decided_at: Size?, is_winner: Bool = false) {
  <div class="scores" class.winner={is_winner}>
    <div class="who">{name}</div>
    for at, score in scores key at {
      <div class="score">
        if decided_at == at {
          <mark><Figure value={score}/></mark>
        } else {
          <Figure value={score}/>
        }
      </div>
    }
  </div>
}
