// A series is a weekend's races, or the championship's weekends. In both, a sailor drops their
// worst scores, the rest are added up, and the same steps break a tie.
import ./club { DropInterval }
import ./points { Points }

// `event` is the position of the race in its weekend, or of the weekend in its season.
pub data Score<Outcome: Owned> {
  event: Size,
  outcome: Outcome,
  points: Points,
  can_be_dropped: Bool = true,
  is_dropped: Bool = false,
}

// Whether just the right number of scores are dropped, and those are the worst that may be.
pub spec fn are_drops_right<O: Owned>(scores: [Score<O>], interval: DropInterval?) -> Bool {
  scores.count(score => score.is_dropped)
      == min(spec_drops_allowed(scores.size, interval), scores.count(score => score.can_be_dropped))
    and are_worst_dropped(scores)
}

// Of equal scores, the earliest goes first.
spec fn are_worst_dropped<O: Owned>(scores: [Score<O>]) -> Bool {
  every i, gone in scores {
    if gone.is_dropped {
      gone.can_be_dropped and every j, kept in scores {
        if kept.can_be_dropped and not kept.is_dropped {
          kept.points < gone.points or (kept.points == gone.points and i < j)
        }
      }
    }
  }
}

spec fn spec_drops_allowed(events: Int, interval: DropInterval?) -> Int {
  if interval is some(each_drop) { events / each_drop } else { 0 }
}

pub fn drops_allowed(events: Size, interval: DropInterval?) -> Size {
  claim result == spec_drops_allowed(events, interval)

  // At least half of the scores always count.
  claim result * 2 <= events

  events / (interval else return 0)
}

pub fn drop_worst<O: Owned + Copy + Equal>(edit scores: List<Score<O>>, interval: DropInterval?) {
  proved require every score in scores { not score.is_dropped }
  claim scores.size == old scores.size
  claim every at, score in scores {
    score == Score { ..(old scores)[at], is_dropped: score.is_dropped }
  }

  claim are_drops_right(scores, interval)

  for dropped in 0..drops_allowed(scores.size, interval) {
    invariant scores.count(score => score.is_dropped) == dropped and are_worst_dropped(scores)

    worst = worst_kept(scores) else return
    scores[worst].is_dropped = true
  }
}

// Finds the score to drop next, or none if no more can be.
fn worst_kept<O: Owned>(scores: [Score<O>]) -> Size? {
  claim if result is some(at) {
    at < scores.size and not scores[at].is_dropped and scores[at].can_be_dropped
  }

  claim every other, score in scores {
    score.is_dropped
      or not score.can_be_dropped
      or (result is some(at)
        and (score.points < scores[at].points
          or (score.points == scores[at].points and at <= other)))
  }

  var worst: Size? = none
  for at, score in scores {
    if score.is_dropped or not score.can_be_dropped { continue }
    if worst is some(other) and scores[other].points >= score.points { continue }
    worst = at
  }

  worst
}

pub fn kept<O: Owned + Copy>(scores: [Score<O>]) -> List<Points> {
  scores.filter(score => not score.is_dropped).map(score => score.points)
}

// What a sailor is ranked by, in the order that it's looked at. Lower is better throughout.
pub data Merit { net: Points, best_first: List<Points>, latest_first: List<Points> }

pub spec fn is_merit_of<O: Owned + Copy>(merit: Merit, scores: [Score<O>]) -> Bool {
  opaque
  counted = scores.filter(score => not score.is_dropped).map(score => score.points)
  merit.net == counted.sum()
    and is_permutation(merit.best_first, counted)
    and merit.best_first.is_sorted()
    and merit.latest_first == scores.map(score => score.points).reversed()
}

pub fn merit_of<O: Owned + Copy>(scores: [Score<O>]) -> Merit {
  claim is_merit_of(result, scores)

  counted = kept(scores)
  Merit {
    net: counted.sum(),
    best_first: counted.sorted(),
    latest_first: scores.map(score => score.points).reversed(),
  }
}

// The step that parts two sailors, and the position in their lists at which it does. If every score
// is level, a fleet goes by their seeds, and in the championship they share the place.
pub type Decider =
  | net
  | best_scores(at: Size)
  | latest_event(at: Size)
  | seeding(ahead: Size, behind: Size)
  | shared_place

// Returns none if the two are level in every score.
pub fn decider(a: Merit, b: Merit) -> Decider? {
  // Every earlier step was level, and this one isn't.
  claim (result is some(:net)) == (a.net != b.net)
  claim match result {
    some(:net) => true
    some(:best_scores(at)) => first_differ_at(a.best_first, b.best_first, at)
    some(:latest_event(at)) =>
      a.best_first == b.best_first and first_differ_at(a.latest_first, b.latest_first, at)
    some(_) => false
    none => a.best_first == b.best_first and a.latest_first == b.latest_first
  }

  if a.net != b.net { return Decider.net }
  if first_difference(a.best_first, b.best_first) is some(at) { return Decider.best_scores(at) }
  Decider.latest_event(try first_difference(a.latest_first, b.latest_first))
}

spec fn first_differ_at(a: [Points], b: [Points], at: Int) -> Bool {
  a.get(at) != b.get(at) and every before in 0..at { a.get(before) == b.get(before) }
}

fn first_difference(a: [Points], b: [Points]) -> Size? {
  claim if result is some(at) { first_differ_at(a, b, at) } else { a == b }

  for at in 0..max(a.size, b.size) {
    if a.get(at) != b.get(at) { return at }
  }

  none
}
