// The sentences that the page makes from the rules' answers.
import locale
import ./rules/campaigns
import ./rules/club { DropInterval, Fleet, Settings }
import ./rules/points
import ./rules/promotion { Proposal }
import ./rules/scoring { Outcome }
import ./rules/series { Score }
import ./rules/weekend { Refusal }

pub fn refusal(why: Refusal) -> Text {
  match why {
    :full(fleet) => "{fleet.title} is full. Move someone out, or add a berth in the club's rules."
    :too_few_berths(fleet) => "{fleet.title} has more sailors than that. Move someone out first."
    :has_raced(fleet) =>
      "They already have a result in {fleet.title}, so they stay there this weekend."
    :already_entered => "They're already in a fleet this weekend."
    :not_entered => "They aren't in a fleet this weekend."
  }
}

// What a proposal rests on, as in "2nd in Silver, but Gold is full".
pub fn grounds(proposal: Proposal) -> Text {
  fleet = proposal.from.title
  reason = match proposal.reason {
    :top(place) | :middle(place) | :bottom(place) => "{ordinal(place)} in {fleet}"
    :no_finish(place) => "{ordinal(place)} in {fleet}, but finished no race"
    :spared(place, started, size) =>
      "{ordinal(place)} in {fleet}, but only {started} of {size} started"
    :away(1) | :away_too_long(1) => "Missed the weekend"
    :away(weekends) | :away_too_long(weekends) => "Missed {weekends} weekends in a row"
    :on_duty => "On duty"
    :joined_late => "Joined {fleet} after the racing began"
    :no_racing => "{fleet} hasn't raced"
  }

  if proposal.is_held() { "{reason}, but {proposal.aim().title} is full" } else { reason }
}

// The rule that turns those grounds into a fleet.
pub fn ruling(proposal: Proposal) -> Text {
  fleet = proposal.to.title
  if proposal.is_held() {
    return "A fleet is never overfilled, so they stay in {fleet}."
  }

  match proposal.reason {
    :top(_) => "That's a promotion place, so they go up to {fleet}."
    :no_finish(_) => "Going up needs a finish, so they stay in {fleet}."
    :bottom(_) => "That's a relegation place, so they go down to {fleet}."
    :spared(_, _, _) =>
      "Nobody who sailed goes down when fewer than half start, so they stay in {fleet}."
    :away_too_long(_) => "That's more than the absence rule allows, so they go down to {fleet}."
    :away(_) => "Under the absence rule they keep their berth in {fleet}."
    :on_duty | :joined_late => "That isn't an absence, so they stay in {fleet}."
    :middle(_) | :no_racing => "They stay in {fleet}."
  }
}

// Each setting that differs from what it was, as it is now.
pub fn changed_settings(was: Settings, now: Settings) -> List<Text> {
  before = settings_in_short(was)
  settings_in_short(now).filter(line => not before.has(line))
}

fn settings_in_short(settings: Settings) -> List<Text> {
  Fleet.all.map(fleet => "{fleet.title} berths: {settings.berths.of(fleet)}") + [
    "Promotion and relegation: {settings.exchange} up and {settings.exchange} down",
    "Nobody who sailed goes down if fewer than half started: {on_or_off(settings.spares_thin_turnout)}",
    "Dropped scores: {settings.races_per_drop.map(races => "one for every {races} races") else "none"}",
    "A disqualification can be dropped: {on_or_off(settings.can_drop_disqualification)}",
    "Weekends a sailor may miss: {settings.grace.map(grace => "{grace}") else "any number"}",
  ]
}

fn on_or_off(is_on: Bool) -> Str {
  if is_on { "on" } else { "off" }
}

test "a change to any setting is named" (was: Settings, now: Settings) {
  for changed in [
    Settings { ..was, berths: now.berths },
    Settings { ..was, exchange: now.exchange },
    Settings { ..was, races_per_drop: now.races_per_drop },
    Settings { ..was, can_drop_disqualification: now.can_drop_disqualification },
    Settings { ..was, grace: now.grace },
    Settings { ..was, spares_thin_turnout: now.spares_thin_turnout },
  ] {
    expect changed_settings(was, changed).is_empty() == (changed == was)
  }
}

// The two kinds of series, with the words that differ between them. `unit` is what a score is for.
pub table Contest | unit: Literal | heading: Str | no_drops: Str                 | are_counted: Str {
  fleet           | "race"        | "Race"       | "The club counts every race." | "have been sailed"
  championship    | "weekend"     | "Weekend"    | "The club drops no weekend."  | "count"
}

// Which of a sailor's scores are dropped, and why. `parts` of their points make one.
pub fn dropping<O: Copy + Owned>(
  contest: Contest,
  scores: [Score<O>],
  interval: DropInterval?,
  parts: Int,
) -> Text {
  per_drop = interval else return contest.no_drops
  units = "{contest.unit}s"
  if scores.size < per_drop {
    return "Nothing is dropped until {per_drop} {units} {contest.are_counted}."
  }

  dropped = scores
    .filter(it => it.is_dropped)
    .map(it => "the {points.show(it.points, parts: parts)} from {contest.unit} {it.event + 1}")
  listed = if dropped.is_empty() { "nothing" } else { locale.list(dropped) }
  is_stuck = scores.any(it => not it.can_be_dropped)
  caveat = if is_stuck { " A disqualification can't be dropped." } else { "" }
  "With one drop for every {per_drop} {units}, {scores.size} {units} drop {listed}.{caveat}"
}

// The sum of the scores that count, as in "1 + 2 1/2 = 3 1/2".
pub fn adding<O: Copy + Owned>(scores: [Score<O>], parts: Int) -> Text {
  kept = series.kept(scores)
  terms = kept.map(it => points.show(it, parts: parts))
  "{terms.join(" + ")} = {points.show(kept.sum(), parts: parts)}"
}

// The racing rules' abbreviation, which a plain finish doesn't need.
pub table code(outcome: Outcome) -> Str {
  :placed(_)       => ""
  :retired(_)      => "RET"
  :disqualified(_) => "DSQ"
  :excused         => "AVG"
  :missed          => "DNS"
}

pub const race_codes = "Lowest wins, and a score in brackets is dropped. RET is retired, DSQ disqualified, DNS did not start, and AVG on duty."

// What a championship score is marked with: the fleet that it was sailed in, or else what it is.
pub fn weekend_code(score: campaigns.Score) -> Text {
  if score.outcome.outing is :ranked(fleet, _) { return fleet.title }
  if score.outcome.is_average { "AVG" } else { "MISS" }
}

pub const weekend_codes = "Lowest wins, and a score in brackets is dropped. Gold, Silver or Bronze is the fleet sailed, AVG an average, and MISS a missed weekend."

pub fn ordinal(number: Int) -> Text {
  suffix = match (number % 100, number % 10) {
    (11..=13, _) => "th"
    (_, 1) => "st"
    (_, 2) => "nd"
    (_, 3) => "rd"
    else => "th"
  }

  "{number}{suffix}"
}

expect [1, 2, 3, 4, 11, 13, 21].map(ordinal).join(" ") == "1st 2nd 3rd 4th 11th 13th 21st"
