// The season's championship: one table for the whole club, on which the lowest net wins.
import ./campaigns { Campaign, is_campaign, is_merit_of }
import ./club { DropInterval }
import ./corrections { Protest }
import ./points { Points }
import ./race { SailorId }
import ./rounds { Round }
import ./season { Season }
import ./standings { Merit }

// `merit` is in the campaign's own parts.
pub data Contender { campaign: Campaign, merit: Merit }

pub data Row { place: Int, contender: Contender }

pub fn Row.sailor(self) -> SailorId { @contender.campaign.sailor }

spec fn times(scores: [Points], factor: Int) -> [Int] { scores.map(score => score * factor) }

// Two fractions are compared by multiplying each by the other's parts, so nothing is rounded.
spec fn is_ahead(a: Contender, b: Contender) -> Bool {
  opaque
  (mine, theirs, m, n) = (a.merit, b.merit, b.campaign.parts, a.campaign.parts)
  if mine.net * m != theirs.net * n { return mine.net * m < theirs.net * n }
  if times(mine.best_first, m) != times(theirs.best_first, n) {
    return times(mine.best_first, m) < times(theirs.best_first, n)
  }

  times(mine.latest_first, m) < times(theirs.latest_first, n)
}

// A sailor's merit in parts that the other's can be counted in too.
pub fn Contender.merit_beside(self, other: Contender) -> Merit {
  claim result.net == @merit.net * other.campaign.parts
    and result.best_first == times(@merit.best_first, other.campaign.parts)
    and result.latest_first == times(@merit.latest_first, other.campaign.parts)

  factor = other.campaign.parts
  Merit {
    net: @merit.net * factor,
    best_first: @merit.best_first.map(score => score * factor),
    latest_first: @merit.latest_first.map(score => score * factor),
    seed: @merit.seed,
  }
}

fn beats(a: Contender, b: Contender) -> Bool {
  claim result == is_ahead(a, b)

  (my_net, their_net) = (a.merit.net * b.campaign.parts, b.merit.net * a.campaign.parts)
  if my_net != their_net { return my_net < their_net }
  (mine, theirs) = (a.merit_beside(b), b.merit_beside(a))
  (mine.best_first, mine.latest_first) < (theirs.best_first, theirs.latest_first)
}

// Sailors who are level share a place, and stay in the order that they were given in.
fn rank(contenders: [Contender]) -> List<Row> {
  var rows = contenders.map(contender => Row {
    place: 1 + contenders.count(other => beats(other, contender)),
    contender,
  })

  rows.sort_by(row => row.place)
  rows
}

fn contenders_in(counted: [Round], sailors: Size, interval: DropInterval?) -> List<Contender> {
  var contenders = List<Contender>()
  for sailor in 0..sailors {
    campaign = campaigns.of(counted, sailor, interval) else continue
    contenders.push(Contender { campaign, merit: campaign.merit() })
  }

  contenders
}

pub fn rounds_of(season: Season) -> List<Round> { rounds.of(season.weekends, season.sailors.size) }

// The rounds that a season would have if it had ended with this weekend.
pub fn up_to(counted: [Round], weekend: Size) -> List<Round> {
  counted.filter(round => round.weekend <= weekend)
}

// The table that some of a season's rounds add up to.
pub fn table(season: Season, counted: [Round]) -> List<Row> {
  rank(contenders_in(counted, season.sailors.size, season.weekends_per_drop))
}

// Two neighbors in the table who have the same net points.
pub data Tie { ahead: Row, behind: Row }

pub fn ties(rows: [Row]) -> List<Tie> {
  var found = List<Tie>()
  for at in 1..rows.size {
    (a, b) = (rows[at - 1].contender, rows[at].contender)
    if a.merit.net * b.campaign.parts == b.merit.net * a.campaign.parts {
      found.push(Tie { ahead: rows[at - 1], behind: rows[at] })
    }
  }

  found
}

// Those who have first place in the table, in the order that they joined the club.
fn leaders(season: Season, counted: [Round]) -> List<SailorId> {
  table(season, counted).filter(row => row.place == 1).map(row => row.sailor())
}

// Who would lead if a protest were upheld, or none if that's who leads now. The caller passes the
// season's rounds, so that each protest has only its own weekend to score again.
pub fn lead_at_stake(season: Season, counted: [Round], protest: Protest) -> List<SailorId>? {
  trial = corrections.upheld(season, protest)
  rescored = rounds.round_of(trial.weekends[protest.weekend], protest.weekend, season.sailors.size)
  after =
    leaders(season, counted.map(it => if it.weekend == protest.weekend { rescored } else { it }))
  if after == leaders(season, counted) { none } else { after }
}
