// What a weekend's working and the championship's share.
import icons { Icon }
import widgets/dialog
import ../rules/club { DropInterval, Fleet }
import ../rules/points
import ../rules/series { Score }
import ../words { Contest }
import ./parts { Figure }

// The panel that a sailor's working is shown in, in a fleet's color. Each child is one step.
pub view Steps(name: Str, subject: Str, metal: Fleet, children: view(), on.close) {
  <dialog.Sheet
    side={:right}
    class="working {metal.name}"
    aria-label="{name}'s score"
    on.close={on.close()}
  >
    <header>
      <hgroup>
        <h2>{name}</h2>
        <p>{subject}</p>
      </hgroup>
      <button class="ghost icon" aria-label="Close" on.click={on.close()}>
        <Icon name={icons.x}/>
      </button>
    </header>
    <ol class="steps">children()</ol>
  </dialog.Sheet>
}

// One race or weekend. The children say how it was scored.
pub view ScoreLine<O: Copy + Equal + Owned>(
  contest: Contest,
  score: Score<O>,
  parts: Int = points.one,
  has_figure: Bool = true,
  children: view(),
) {
  <div class="score-line {contest.unit}" class.dropped={has_figure and score.is_dropped}>
    <span class="when">"{contest.heading} {score.event + 1}"</span>
    <span>children()</span>
    if has_figure { <b><Figure value={score.points} parts={parts}/></b> }
  </div>
}

// The two steps from a sailor's scores to their net.
pub view NetSteps<O: Copy + Equal + Owned>(
  contest: Contest,
  scores: List<Score<O>>,
  interval: DropInterval?,
  parts: Int = points.one,
) {
  <li><h3>"Drop the worst"</h3><p>{words.dropping(contest, scores, interval, parts)}</p></li>
  <li><h3>"Add up the rest"</h3><p class="sum">{words.adding(scores, parts)}</p></li>
}
