// The season's championship: one table for the whole club, on which the lowest net wins.
import ./campaigns { Campaign, is_campaign, was_ranked }
import ./club { DropInterval }
import ./points { Points }
import ./race { SailorId }
import ./rounds { Round }
import ./season { Season }
import ./series { Decider, Merit, is_merit_of }

// `merit` is in the campaign's own parts.
pub data Contender { campaign: Campaign, merit: Merit }

pub data Row { place: Int, contender: Contender }

pub fn Row.sailor(self) -> SailorId { @contender.campaign.sailor }

spec fn times(scores: [Points], factor: Int) -> [Int] { scores.map(score => score * factor) }

// Two fractions are compared by multiplying each by the other's parts, so nothing is rounded.
spec fn spec_is_ahead(a: Contender, b: Contender) -> Bool {
  opaque
  (mine, theirs, m, n) = (a.merit, b.merit, b.campaign.parts, a.campaign.parts)
  if mine.net * m != theirs.net * n { return mine.net * m < theirs.net * n }
  if times(mine.best_first, m) != times(theirs.best_first, n) {
    return times(mine.best_first, m) < times(theirs.best_first, n)
  }

  times(mine.latest_first, m) < times(theirs.latest_first, n)
}

// A sailor's merit in parts that the other's can be counted in too.
pub fn Contender.merit_beside(self, other: Contender) -> Merit {
  claim result.net == @merit.net * other.campaign.parts
    and result.best_first == times(@merit.best_first, other.campaign.parts)
    and result.latest_first == times(@merit.latest_first, other.campaign.parts)

  factor = other.campaign.parts
  Merit {
    net: @merit.net * factor,
    best_first: @merit.best_first.map(score => score * factor),
    latest_first: @merit.latest_first.map(score => score * factor),
  }
}

fn is_ahead(a: Contender, b: Contender) -> Bool {
  claim result == spec_is_ahead(a, b)

  (my_net, their_net) = (a.merit.net * b.campaign.parts, b.merit.net * a.campaign.parts)
  if my_net != their_net { return my_net < their_net }
  (mine, theirs) = (a.merit_beside(b), b.merit_beside(a))
  (mine.best_first, mine.latest_first) < (theirs.best_first, theirs.latest_first)
}

// A place is one more than the number who are ahead, so level sailors share one and the following
// places are skipped. Nobody is listed below, or level with, someone that they're ahead of.
spec fn is_in_order(rows: [Row]) -> Bool {
  (every row in rows {
    row.place == 1 + rows.count(other => spec_is_ahead(other.contender, row.contender))
  })
    and (every later in 0..rows.size {
      every earlier in 0..later { rows[earlier].place <= rows[later].place }
    })
    and every a in rows {
      every b in rows {
        if spec_is_ahead(a.contender, b.contender) { a.place < b.place }
      }
    }
}

// This is why sailors whose points have different parts can still be put in one order.
proof fn scaling_keeps_order(a: [Int], b: [Int], factor: Int) {
  require factor >= 1
  claim (times(a, factor) < times(b, factor)) == (a < b)
  claim (times(a, factor) == times(b, factor)) == (a == b)
}

// Comparing two sailors' scores in their own parts is the same as in parts that a third shares.
proof fn in_shared_parts(a: [Int], b: [Int], a_parts: Int, b_parts: Int, third: Int) {
  require third >= 1
  claim (times(a, b_parts) < times(b, a_parts))
    == (times(a, b_parts * third) < times(b, a_parts * third))
  claim (times(a, b_parts) == times(b, a_parts))
    == (times(a, b_parts * third) == times(b, a_parts * third))

  // Both sides are the first comparison's, scaled by the same factor.
  prove times(times(a, b_parts), third) == times(a, b_parts * third)
  prove times(times(b, a_parts), third) == times(b, a_parts * third)

  // Scaling both sides leaves their order as it was.
  scaling_keeps_order(times(a, b_parts), times(b, a_parts), third)
}

spec fn key_of(merit: Merit, factor: Int) -> (Int, [Int], [Int]) {
  (merit.net * factor, times(merit.best_first, factor), times(merit.latest_first, factor))
}

proof fn ahead_by_key(a: Contender, b: Contender, third: Int) {
  spec (m, n) = (a.campaign.parts, b.campaign.parts)

  require third >= 1

  claim spec_is_ahead(a, b) == (key_of(a.merit, n * third) < key_of(b.merit, m * third))

  in_shared_parts(a.merit.best_first, b.merit.best_first, m, n, third)
  in_shared_parts(a.merit.latest_first, b.merit.latest_first, m, n, third)
}

proof fn ahead_is_transitive(a: Contender, b: Contender, c: Contender) {
  claim if spec_is_ahead(a, b) and spec_is_ahead(b, c) { spec_is_ahead(a, c) }

  ahead_by_key(a, b, c.campaign.parts)
  ahead_by_key(b, c, a.campaign.parts)
  ahead_by_key(a, c, b.campaign.parts)
}

// Whoever is ahead of `a` is ahead of `b` too, and so is `a`.
proof fn has_fewer_ahead(all: [Contender], a: Contender, b: Contender) {
  require spec_is_ahead(a, b)
  claim all.count(it => spec_is_ahead(it, a)) + Int(all.has(a))
    <= all.count(it => spec_is_ahead(it, b))

  if all.size > 0 {
    ahead_is_transitive(all[0], a, b)
    has_fewer_ahead(all[1..], a, b)
  }
}

proof fn has_as_many_ahead(rows: [Row], all: [Contender], a: Contender) {
  require is_permutation(rows.map(row => row.contender), all)
  claim rows.count(it => spec_is_ahead(it.contender, a)) == all.count(it => spec_is_ahead(it, a))

  prove rows.map(row => row.contender).count(it => spec_is_ahead(it, a))
    == all.count(it => spec_is_ahead(it, a))
}

// Sailors who are level share a place, and stay in the order that they were given in.
fn rank(contenders: [Contender]) -> List<Row> {
  claim is_permutation(result.map(row => row.contender), contenders)
  claim is_in_order(result)

  prove every a in contenders {
    every b in contenders {
      if spec_is_ahead(a, b) {
        contenders.count(it => spec_is_ahead(it, a)) < contenders.count(it => spec_is_ahead(it, b))
      }
    }
  } by {
    has_fewer_ahead(contenders, a, b)
  }

  var rows = contenders.map(contender => Row {
    place: 1 + contenders.count(other => is_ahead(other, contender)),
    contender,
  })

  rows.sort_by(row => row.place)
  prove every row in rows {
    contenders.has(row.contender)
      and row.place == 1 + contenders.count(it => spec_is_ahead(it, row.contender))
  }

  prove every row in rows {
    rows.count(it => spec_is_ahead(it.contender, row.contender))
      == contenders.count(it => spec_is_ahead(it, row.contender))
  } by {
    has_as_many_ahead(rows, contenders, row.contender)
  }

  rows
}

// Just those who have a ranked weekend are listed, once each, with their own scores.
spec fn are_all_listed(
  listed: [Contender],
  counted: [Round],
  sailors: Size,
  interval: DropInterval?,
) -> Bool {
  listed.all_distinct(it => it.campaign.sailor)
    and (every it in listed {
      it.campaign.sailor < sailors
        and was_ranked(counted, it.campaign.sailor)
        and is_campaign(it.campaign, counted, interval)
        and is_merit_of(it.merit, it.campaign.scores)
    })
    and every sailor in 0..sailors {
      if was_ranked(counted, sailor) {
        any it in listed { it.campaign.sailor == sailor }
      }
    }
}

fn contenders_in(counted: [Round], sailors: Size, interval: DropInterval?) -> List<Contender> {
  claim are_all_listed(result, counted, sailors, interval)

  var contenders = List<Contender>()
  for sailor in 0..sailors {
    campaign = campaigns.of(counted, sailor, interval) else continue
    contenders.push(Contender { campaign, merit: series.merit_of(campaign.scores) })
  }

  contenders
}

pub fn rounds_of(season: Season) -> List<Round> { rounds.of(season.weekends, season.sailors.size) }

// The rounds that a season would have if it had ended with this weekend.
pub fn up_to(counted: [Round], weekend: Size) -> List<Round> {
  counted.filter(round => round.weekend <= weekend)
}

// The table that some of a season's rounds add up to.
pub fn table(season: Season, counted: [Round]) -> List<Row> {
  claim are_all_listed(
    result.map(row => row.contender),
    counted,
    season.sailors.size,
    season.weekends_per_drop,
  )
  claim is_in_order(result)

  rank(contenders_in(counted, season.sailors.size, season.weekends_per_drop))
}

// Two neighbors in the table who have the same net points.
pub data Tie { ahead: Row, behind: Row }

pub fn Tie.decider(self) -> Decider {
  (a, b) = (@ahead.contender, @behind.contender)
  series.decider(a.merit_beside(b), b.merit_beside(a)) else :shared_place
}

pub fn ties(rows: [Row]) -> List<Tie> {
  // Every tie is there to be shown, the right way round, and nothing else is.
  claim every tie: Tie {
    (a, b) = (tie.ahead.contender, tie.behind.contender)
    result.has(tie)
      == (a.merit.net * b.campaign.parts == b.merit.net * a.campaign.parts
        and any at in 1..rows.size { tie.ahead == rows[at - 1] and tie.behind == rows[at] })
  }

  var found = List<Tie>()
  for at in 1..rows.size {
    (a, b) = (rows[at - 1].contender, rows[at].contender)
    if a.merit.net * b.campaign.parts == b.merit.net * a.campaign.parts {
      found.push(Tie { ahead: rows[at - 1], behind: rows[at] })
    }
  }

  found
}

// Those who have first place in the table, in the order that they joined the club.
pub fn leaders(season: Season, counted: [Round]) -> List<SailorId> {
  spec rows = table(season, counted)
  claim every sailor: SailorId {
    result.has(sailor)
      == any row in rows { row.place == 1 and row.contender.campaign.sailor == sailor }
  }

  table(season, counted).filter(row => row.place == 1).map(row => row.sailor()).sorted()
}
