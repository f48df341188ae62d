// Small pieces that several screens share.
import icons { Icon }
import widgets/dialog
import ../rules/club { Fleet }
import ../rules/points { Points }
import ../rules/promotion { Proposal }
import ../rules/race { SailorId }
import ../rules/scoring { Score }
import ../rules/standings { Card }
import ../store
import ../words

pub view FleetHeading(fleet: Fleet, children: view()) {
  <header class="fleet-heading">
    <h2>{fleet.title}</h2>
    <small>children()</small>
  </header>
}

pub view SailorName(sailor: SailorId) {
  known = store.saved.sailors.get(sailor) else return

  <span class="sailor"><span class="name">{known.name}</span><small>{known.sail}</small></span>
}

// Points, with any fraction set smaller so that "2 1/3" can't be misread as two numbers.
pub view Figure(value: Points, parts: Int = points.one) {
  shown = points.show(value, parts: parts)
  (units, fraction) = shown.cut(' ')

  "{units}"
  if fraction is some(part) { <span class="fraction">" {part}"</span> }
}

// A score as a table has it, after any code, and in brackets if it's dropped.
pub view ScoreCell(value: Points, code: Str, is_dropped: Bool, parts: Int = points.one) {
  <span class.dropped={is_dropped}>
    if is_dropped { "(" }
    if not code.is_empty() { <small class="code">"{code} "</small> }
    <Figure value={value} parts={parts}/>
    if is_dropped { ")" }
  </span>
}

// One of a card's races, as a table has it.
pub view RaceCell(card: Card, score: Score) {
  code = words.code(score.outcome)

  if card.has_figure_for(score) {
    <ScoreCell value={score.points} code={code} is_dropped={score.is_dropped}/>
  } else {
    <small class="code">{code}</small>
  }
}

// The start of a table's row: a place, and a name that can be picked.
pub view Entrant(place: Int?, name: Str, on.pick) {
  <div class="entrant">
    <div class="place">
      if place is some(number) { <b>"{number}"</b> } else { "–" }
    </div>
    <div class="who"><button class="link" on.click={on.pick()}>{name}</button></div>
  </div>
}

// Where a sailor is going. It draws nothing for one who isn't due to move.
pub view MoveTag(proposal: Proposal) {
  if proposal.is_promotion() {
    <span class="move up">
      <Icon name={icons.chevrons_up}/>"Up"<span class="sr-only">" to {proposal.to.title}"</span>
    </span>
  } else if proposal.is_relegation() {
    <span class="move down">
      <Icon name={icons.chevrons_down}/>"Down"<span class="sr-only">" to {proposal.to.title}"</span>
    </span>
  } else if proposal.is_held() {
    <span class="move held">"No berth"</span>
  }
}

// A dot for each of a fleet's berths, filled if it's taken.
pub view BerthDots(taken: Int, berths: Int) {
  <div class="berth-dots" aria-hidden="true">
    for berth in 0..berths { <i class.taken={berth < taken}></i> }
  </div>
}

pub view FleetName(fleet: Fleet) { <b class="fleet-name {fleet.name}">{fleet.title}</b> }

pub view Note(title: Str, icon: icons.Drawing, children: view(), ...section) {
  <section class="note" ...>
    <h2><Icon name={icon}/>{title}</h2>
    children()
  </section>
}

// Asks before something is thrown away. The children say what would be lost.
pub view AskFirst(
  title: Str,
  accept: Str,
  decline: Str = "Keep it",
  children: view(),
  on.accept,
  on.close,
) {
  <dialog.AlertDialog aria-label={title} on.close={on.close()}>
    <h2>{title}</h2>
    children()
    <footer>
      <button type="button" autofocus on.click={on.close()}>{decline}</button>
      <button type="button" class="danger" on.click={on.accept()}>{accept}</button>
    </footer>
  </dialog.AlertDialog>
}
