import random
import ./chance { any_season }
import ./club { Berths, Exchange, Settings }
import ./fixtures { club_after, letters, sailed, weekend_of }
import ./model
import ./shorthand { id }

const tight = Settings { berths: Berths { gold: 4, silver: 4, bronze: 4 } }
const twelve = "ABCD EFGH IJKL"

fn next_fleets(weekends: [Weekend]) -> Text {
  proposals = propose(weekends)
  Fleet.all
    .map(fleet => letters(proposals.filter(it => it.to == fleet).map(it => it.sailor).sorted()))
    .join(" ")
}

fn reason_for(sailor: u8, weekends: [Weekend]) -> Reason? {
  propose(weekends).first_where(it => it.sailor == id(sailor))?.reason
}

test "two go up and two go down between full fleets" {
  expect next_fleets([sailed(twelve, ["DCBA HGFE LKJI"], settings: tight)]) == "CDGH ABKL EFIJ"
}

test "nobody moves after a weekend with no racing" {
  weekend = weekend_of(twelve)
  expect next_fleets([weekend]) == twelve and reason_for('E', [weekend]) == Reason.no_racing
}

test "when Gold doesn't race, Silver's winner takes its one spare berth and the runner-up waits" {
  one_spare = Settings { berths: Berths { gold: 5, silver: 4, bronze: 4 } }
  weekend = sailed(twelve, ["HGFE LKJI"], settings: one_spare)
  expect next_fleets([weekend]) == "ABCDH GKL EFIJ"
  expect propose([weekend]).filter(it => it.is_held()).map(it => it.sailor) == [id('G')]
}

test "a spare berth in Silver goes to a promotion before a relegation" {
  one_spare = Settings { berths: Berths { gold: 4, silver: 5, bronze: 4 } }
  expect next_fleets([sailed(twelve, ["ABCD IJKL"], settings: one_spare)]) == "ABCD EFGHI JKL"
}

test "a move that's refused doesn't undo a trade between the other fleets" {
  // Only three sail in Silver, so one goes down and just one can come up from Bronze.
  expect next_fleets([sailed(twelve, ["ABCD EFG IJKL"], settings: tight)]) == "ABEF CDHI GJKL"
}

test "a sailor keeps their fleet for one missed weekend, and then goes down in another's place" {
  weekend = sailed("ABCDE FGHI", ["BCDE FGHI"])
  expect reason_for('A', [weekend]) == Reason.away(1)
  expect next_fleets([weekend]) == "ABCFG DE HI"
  expect reason_for('A', [weekend, weekend]) == Reason.away_too_long(2)
  expect next_fleets([weekend, weekend]) == "BCDFG AE HI"
}

test "bad ice neither counts as an absence nor ends a run of them" {
  (missed, bad_ice) = (sailed("AB", ["B"]), weekend_of("AB"))
  expect reason_for('A', [bad_ice, missed]) == Reason.away(1)
  expect reason_for('A', [missed, bad_ice]) == Reason.no_racing
  expect reason_for('A', [missed, bad_ice, missed]) == Reason.away_too_long(2)
}

test "duty, a retirement or a new fleet starts the count again" {
  missed = sailed("AB", ["B"])
  for between in [sailed("AB", ["BA*"]), sailed("AB", ["BA-"]), sailed("B AC", ["BC"])] {
    expect reason_for('A', [missed, between, missed]) == Reason.away(1)
  }

  expect reason_for('A', [missed, sailed("AB", ["BA*"])]) == Reason.on_duty
}

test "a later arrival isn't sent down, even with no grace, and saves nobody who sailed" {
  var weekend = sailed("ABC", ["ABC"], settings: Settings { exchange: 1, grace: 0 })
  weekend.enter(id('D'), :gold)
  expect reason_for('D', [weekend]) == Reason.joined_late and next_fleets([weekend]) == "ABD C "
}

test "a fleet's only starter doesn't go up if they're disqualified" {
  weekend = club_after(["ABC D! GHI"]).latest()
  expect next_fleets([weekend]) == "ABC DEF GHI"
    and reason_for('D', [weekend]) == Reason.no_finish(1)
  expect letters(propose([weekend]).filter(it => it.is_held()).map(it => it.sailor)) == "CG"
}

test "a promotion place with no finish doesn't pass on, and one finish is enough" {
  one_up = Settings { exchange: 1 }

  // A retires from three races alone, and still leads B, who finished the fourth.
  weekend = sailed(" ABCD", ["A-", "A-", "A-", "BC"], settings: one_up)
  expect reason_for('A', [weekend]) == Reason.no_finish(1)
  expect reason_for('B', [weekend]) == Reason.middle(2)
  expect reason_for('A', [sailed(" AB", ["A!", "A"], settings: one_up)]) == Reason.top(1)
}

test "when fewer than half start, nobody who sailed goes down, unless the switch is off" {
  thin = sailed("ABCDEFGH", ["ABC"])
  expect next_fleets([thin]) == "ABCDEFGH  " and reason_for('C', [thin]) == Reason.spared(3, 3, 8)
  expect reason_for('B', [thin]) == Reason.middle(2)
  switched_off = Settings { spares_thin_turnout: false }
  expect next_fleets([sailed("ABCDEFGH", ["ABC"], settings: switched_off)]) == "ABDEFGH C "
  expect next_fleets([sailed("ABCDEFGH", ["ABCD"])]) == "ABEFGH CD "
}

test "a turnout counts starters in any race but not duty, out of the fleet's size as it's scored" {
  expect reason_for('C', [sailed("ABCDEFGH", ["ABC", "ABD-"])]) == Reason.bottom(3)
  var weekend = sailed("ABCDEFGH", ["ABCD*"])
  for sailor in "EFGH".bytes { weekend.withdraw(id(sailor)) }
  expect reason_for('C', [weekend]) == Reason.spared(3, 3, 8)
}

test "a thin turnout changes neither who goes up nor the absence rule" {
  missed = sailed(" ABCDEFG", ["ABCDEF"])
  expect next_fleets([missed, sailed(" ABCDEFG", ["ABC"])]) == "AB CDEF G"
}

test "absence costs nothing in Bronze, or if the club sets no limit" {
  in_bronze = sailed("  AB", ["B"])
  expect reason_for('A', [in_bronze, in_bronze]) == Reason.away(2)
  lenient = sailed("AB", ["B"], settings: Settings { grace: none })
  expect reason_for('A', [lenient, lenient, lenient]) == Reason.away(3)
}

type Sailor = Int where 0 <= it <= 11
type Spare = Int where 0 <= it <= 2

test "whoever sails, the moves are fair" (
  order: List<Sailor>,
  exchange: Exchange,
  spare: (Spare, Spare, Spare),
  is_strict: Bool,
) {
  room = Berths { gold: 4 + spare.0, silver: 4 + spare.1, bronze: 4 + spare.2 }
  var weekend = weekend_of(twelve, settings: Settings {
    berths: room,
    exchange,
    grace: if is_strict { 0 } else { 1 },
  })

  for sailor in order { weekend.record(0, sailor, :place(none)) }
  proposals = propose([weekend])
  racers = proposals.filter(it => order.has(it.sailor))
  for a in proposals {
    if not order.has(a.sailor) {
      expect not a.is_promotion() and (is_strict or a.to == a.from)
    }

    // Two sailors who could simply trade places are never both held back.
    expect not proposals.any(
      b => a.is_held() and b.is_held() and a.aim() == b.from and b.aim() == a.from
    )
  }

  for a in racers {
    if a.position == 0 { expect not a.is_relegation() }

    // Nobody ends up in a lower fleet than someone whom they beat.
    expect racers.all(b => a.from != b.from or a.position >= b.position or Int(a.to) <= Int(b.to))
  }
}

// Checks the proposal after each weekend of a made-up season, and returns them.
fn compare_with_model(seed: Int) -> List<List<Proposal>> {
  weekends = any_season(seed).weekends
  var all = List<List<Proposal>>()
  for count in 1..=weekends.size {
    so_far = weekends[..count]
    proposals = propose(so_far)
    expect Map.of(proposals, it => (Int(it.sailor), it.to)) == model.next_fleets(so_far)
    for it in proposals {
      if it.reason is :away(missed) | :away_too_long(missed) {
        expect missed == model.missed(so_far, it.sailor, it.from)
      }
    }

    all.push(proposals)
  }

  all
}

test "just the right sailors go up and down, all through a season" (seed: Int) {
  _ = compare_with_model(seed)
}

// A weekend with no results, on which each of the club is in any fleet or none.
fn empty_weekend(sailors: Size, edit rng: random.Rng) -> Weekend {
  var weekend =
    weekend_of("", settings: Settings { berths: Berths { gold: 99, silver: 99, bronze: 99 } })
  for sailor in 0..sailors {
    weekend.enter(sailor, Fleet.all.get(rng.below(4)) else continue)
  }

  weekend
}

test "weekends of bad ice, with any fleets, change no later proposal or its reason" (seed: Int) {
  season = any_season(seed)
  var padded = List<Weekend>(), rng = random.new(seed)
  for at, weekend in season.weekends {
    for _ in 0..rng.below(3) { padded.push(empty_weekend(season.sailors.size, edit rng)) }
    padded.push(weekend)
    expect propose(padded) == season.proposals(at)
    expect model.next_fleets(padded) == model.next_fleets(season.weekends[..at + 1])
  }
}

test "the made-up seasons reach long absences, and every way of running out of berths" {
  var weekends = List<List<Proposal>>()
  for seed in 0..200 { weekends += compare_with_model(seed) }
  proposals = weekends.flatten()
  for name in ["top", "bottom", "away_too_long"] {
    expect proposals.any(it => it.reason.name == name and it.to != it.from)
    expect proposals.any(it => it.reason.name == name and it.is_held())
  }

  expect proposals.any(it => it.reason is :away_too_long(3..=6) and it.is_relegation())
  expect proposals.any(it => it.reason is :away(2..=6) and it.from != :bronze)
  expect proposals.any(it => it.reason is :joined_late)
  expect proposals.any(it => it.reason is :no_finish(_))
  expect proposals.any(it => it.reason is :spared(_, _, _))

  // A promotion and a relegation both want Silver's last berth.
  expect weekends.any(moves => {
    moves.any(it => it.from == :gold and it.is_held())
      and moves.count(it => it.from == :bronze and it.to == :silver)
        > moves.count(it => it.from == :silver and it.to == :bronze)
  })
}

test "no season moves a sailor in a way that they could call unfair" (seed: Int) {
  season = any_season(seed)
  for at, weekend in season.weekends {
    proposals = season.proposals(at)
    finishes = weekend.races.flat_map(race => race.lines).filter(line => line.mark == :finished)
    for a in proposals {
      if a.is_promotion() { expect finishes.any(line => line.sailor == a.sailor) }
      if a.reason is :on_duty | :joined_late | :no_racing | :away(_) | :no_finish(_) {
        expect a.to == a.from
      }

      if not a.reason.has_sailed() or a.reason is :no_finish(_) { continue }
      for b in proposals.filter(it => it.from == a.from and it.position > a.position) {
        // Nobody ends up below someone whom they beat, or is put down while an overdue absentee
        // stays.
        if b.reason.has_sailed() or b.reason is :away_too_long(_) { expect Int(a.to) <= Int(b.to) }
      }
    }

    for fleet in Fleet.all {
      promoted = proposals.count(it => it.from == fleet and it.is_promotion())
      expect promoted <= weekend.settings.exchange
    }
  }
}

test "the largest club, over twelve races, moves as the model says" {
  settings = Settings { berths: Berths { gold: 99, silver: 99, bronze: 99 }, exchange: 5, grace: 0 }
  var weekend = weekend_of("", settings: settings), rng = random.new(1)
  for sailor in 0..297 { weekend.enter(sailor, Fleet.all[sailor % 3]) }

  // Seven of Gold stay home, which is more than can trade places with Silver's best.
  var present = List.filled_by(297, at => Size(at)).filter(it => it % 3 != 0 or it >= 21)
  for race in 0..12 {
    if race > 0 { weekend.add_race() }
    rng.shuffle(edit present)
    for sailor in present { weekend.record(race, sailor, :place(none)) }
  }

  proposals = propose([weekend])
  expect Map.of(proposals, it => (Int(it.sailor), it.to)) == model.next_fleets([weekend])
  expect proposals.count(it => it.to != it.from) == 20 and proposals.count(it => it.is_held()) == 2
}
