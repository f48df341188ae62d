// Low-point scoring of one sailor's weekend, after Appendix A of the Racing Rules of Sailing.
// The spec functions state the rules for the claims. They call none of the code that they judge, so
// that one slip can't change both.
import ./club { Settings }
import ./points { Points }
import ./race { Line, SailorId }
import ./series

// What became of a sailor in one race.
pub type Outcome =
  | placed(Int)
  | retired(starters: Int)
  | disqualified(starters: Int)
  | excused
  | missed

pub fn Outcome.has_started(self) -> Bool { self is :placed(_) | :retired(_) | :disqualified(_) }

// Whether `outcome` is what a fleet's lines in one race say of a sailor. A place counts only the
// finishers ahead, so a disqualification moves up everyone behind it.
pub spec fn is_outcome(outcome: Outcome, lines: [Line], sailor: SailorId) -> Bool {
  at = lines.find_where(line => line.sailor == sailor) else return outcome is :missed
  mark = lines[at].mark
  on_the_ice = lines.count(line => line.mark != :excused)
  match outcome {
    :placed(place) =>
      mark == :finished and place == 1 + lines[..at].count(ahead => ahead.mark == :finished)
    :retired(starters) => mark == :retired and starters == on_the_ice
    :disqualified(starters) => mark == :disqualified and starters == on_the_ice
    :excused => mark == :excused
    :missed => false
  }
}

// `lines` are those of one fleet in one race.
pub fn outcome_in(lines: [Line], sailor: SailorId) -> Outcome {
  claim is_outcome(result, lines, sailor)

  at = lines.find_where(line => line.sailor == sailor) else return :missed
  starters = lines.count(line => line.has_started())
  match lines[at].mark {
    :finished => :placed(1 + lines[..at].count(ahead => ahead.mark == :finished))
    :retired => :retired(starters)
    :disqualified => :disqualified(starters)
    :excused => :excused
  }
}

pub spec fn spec_has_started(outcome: Outcome) -> Bool { outcome is not :excused | :missed }

spec fn spec_cost(outcome: Outcome, fleet_size: Int) -> Int {
  match outcome {
    :placed(place) => place
    :retired(starters) => starters + 1
    :disqualified(starters) => starters + 1
    else => fleet_size + 1
  }
}

// Whether each score has the points for its outcome, with duty at the exact average of the starts.
pub spec fn are_points_right(scores: [Score], fleet_size: Int) -> Bool {
  starts =
    scores.map(score => score.outcome).filter(spec_has_started).map(it => spec_cost(it, fleet_size))
  every score in scores {
    if score.outcome is :excused and starts.size > 0 {
      score.points * starts.size == starts.sum() * points.one
    } else {
      score.points == spec_cost(score.outcome, fleet_size) * points.one
    }
  }
}

// The whole points for an outcome. Duty costs as much as a missed race if there's nothing to
// average.
pub fn cost(outcome: Outcome, fleet_size: Int) -> Int {
  claim result == spec_cost(outcome, fleet_size)

  match outcome {
    :placed(place) => place
    :retired(starters) | :disqualified(starters) => starters + 1
    :excused | :missed => fleet_size + 1
  }
}

// In one race, finishing beats not finishing, and starting is never worse than staying home.
pub proof fn effort_pays(lines: [Line], fleet_size: Size, a: SailorId, b: SailorId) {
  require lines.size <= fleet_size and lines.size <= Size.max_items()

  spec (first, second) = (outcome_in(lines, a), outcome_in(lines, b))
  claim if first is :placed(_) and second is not :placed(_) {
    cost(first, fleet_size) < cost(second, fleet_size)
  }

  claim if second is :missed { cost(first, fleet_size) <= cost(second, fleet_size) }

  prove if first is :placed(place) { place <= lines.count(line => line.mark == :finished) }
}

pub type Score = series.Score<Outcome>

// The whole points of each race that a sailor started, which are what duty is averaged over.
pub fn started_costs(outcomes: [Outcome], fleet_size: Int) -> List<Int> {
  claim result == outcomes.filter(spec_has_started).map(it => spec_cost(it, fleet_size))

  outcomes.filter(outcome => outcome.has_started()).map(outcome => cost(outcome, fleet_size))
}

pub fn points_for(outcome: Outcome, started: [Int], fleet_size: Int) -> Points {
  require started.size <= 12
  claim if outcome is :excused and started.size > 0 {
    result * started.size == started.sum() * points.one
  } else {
    result == cost(outcome, fleet_size) * points.one
  }

  if outcome is :excused and not started.is_empty() { return points.average(started) }
  points.whole(cost(outcome, fleet_size))
}

spec fn spec_can_drop(outcome: Outcome, settings: Settings) -> Bool {
  if outcome is :disqualified(_) { settings.can_drop_disqualification } else { true }
}

// Whether the club's settings drop just these scores.
pub spec fn are_drops_right(scores: [Score], settings: Settings) -> Bool {
  (every score in scores {
    score.can_be_dropped == spec_can_drop(score.outcome, settings)
  }) and series.are_drops_right(scores, settings.races_per_drop)
}

fn can_drop(outcome: Outcome, settings: Settings) -> Bool {
  claim result == spec_can_drop(outcome, settings)

  settings.can_drop_disqualification or outcome is not :disqualified(_)
}

// One fleet's lines in a race that it sailed.
pub data Heat { race: Size, lines: List<Line> }

pub fn scores_of(
  sailor: SailorId,
  heats: [Heat],
  fleet_size: Int,
  settings: Settings,
) -> List<Score> {
  require heats.size <= 12
  claim result.size == heats.size
  claim every at, heat in heats {
    result[at].event == heat.race and result[at].outcome == outcome_in(heat.lines, sailor)
  }

  claim are_points_right(result, fleet_size)
  claim are_drops_right(result, settings)

  outcomes = heats.map(heat => outcome_in(heat.lines, sailor))
  started = started_costs(outcomes, fleet_size)
  var scores = List.filled_by(heats.size, at => Score {
    event: heats[at].race,
    outcome: outcomes[at],
    points: points_for(outcomes[at], started, fleet_size),
    can_be_dropped: can_drop(outcomes[at], settings),
  })

  series.drop_worst(edit scores, settings.races_per_drop)
  scores
}
