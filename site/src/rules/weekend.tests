import json
import ./club { Berths }
import ./fixtures { fleets_of, sailed, weekend_of }
import ./race { Mark }
import ./shorthand { id }

const two_each = Settings { berths: Berths { gold: 2, silver: 2, bronze: 2 } }

test "a sailor enters once, and only where there's a berth" {
  var weekend = weekend_of("AB C", settings: two_each)
  expect weekend.enter(id('C'), :bronze) fails :already_entered
  expect weekend.enter(id('D'), :gold) fails :full(:gold)
  weekend.enter(id('D'), :silver)
  expect fleets_of(weekend) == "AB CD "
}

test "a sailor changes fleet or withdraws only until they have a result" {
  var weekend = sailed("AB C D", ["A"], settings: two_each)
  expect weekend.transfer(id('A'), :silver) fails :has_raced(:gold)
  expect weekend.withdraw(id('A')) fails :has_raced(:gold)
  expect weekend.transfer(id('C'), :gold) fails :full(:gold)
  weekend.transfer(id('B'), :bronze)
  weekend.withdraw(id('D'))
  expect fleets_of(weekend) == "A C B"
  expect weekend.record(0, id('D'), :place(none)) fails :not_entered
}

test "berths can't be cut below the sailors who hold them" {
  var weekend = weekend_of("A BCD")
  expect weekend.adopt(two_each) fails :too_few_berths(:silver)
  weekend.withdraw(id('D'))
  weekend.adopt(two_each)
  expect not weekend.has_room(:silver)
}

test "races are added up to the limit, and only an empty one is removed" {
  var weekend = sailed("AB", ["AB", "BA"])
  for _ in 0..20 { weekend.add_race() }
  expect weekend.races.size == 12
  for _ in 0..20 { weekend.remove_race() }
  expect weekend.races.size == 2
}

test "when a correction sends two sailors to one berth, the higher seed gets it" {
  var weekend = weekend_of("A CB D", settings: two_each)
  weekend.redraw([Fleet.gold, :gold, :gold, :bronze].map(fleet => Due { fleet }))
  expect fleets_of(weekend) == "AC B D"
}

test "a saved weekend that breaks a rule isn't read" {
  weekend = sailed("AB C", ["AB"], settings: two_each)
  saved = json.encode(weekend)
  expect json.try_decode<Weekend>(saved) == weekend
  for (right, wrong) in [
    (`"gold":2`, `"gold":1`),
    (`{"sailor":2,"fleet":"silver"}`, `{"sailor":1,"fleet":"silver"}`),
    (`{"sailor":1,"fleet":"gold"}`, `{"sailor":1,"fleet":"silver"}`),
  ] {
    expect json.try_decode<Weekend>(saved.replace(right, wrong)) is none
  }
}

type Anyone = Int where 0 <= it <= 4
type Step = move(Anyone, Fleet?) | mark(Anyone, Bool, Mark?)

test "a fleet's size is those at its first start, and later arrivals with a result" (
  steps: List<Step>,
) {
  var weekend = weekend_of("AB CD"), at_first_start = Map<Fleet, List<SailorId>>()
  weekend.add_race()
  for step in steps {
    _ = match step {
      :move(sailor, none) => weekend.withdraw(sailor)
      :move(sailor, some(to)) if weekend.fleet_of(sailor) is none => weekend.enter(sailor, to)
      :move(sailor, some(to)) => weekend.transfer(sailor, to)
      :mark(sailor, is_second, some(mark)) => weekend.record(Int(is_second), sailor, :mark(mark))
      :mark(sailor, is_second, none) => weekend.record(Int(is_second), sailor, :erase)
    } catch _ {}

    for fleet in Fleet.all {
      lines = weekend.races.flat_map(race => race.lines_in(fleet))
      if lines.all(line => line.mark == :excused) {
        at_first_start.swap_remove(fleet)
      } else {
        _ = at_first_start.get_or_insert(fleet, weekend.members(fleet))
      }

      counted = (at_first_start.get(fleet) else weekend.members(fleet)) + lines.map(it => it.sailor)
      expect weekend.scoring_size(fleet) == Set.of(counted).size
    }
  }
}

test "erasing all of a fleet's starts leaves its size open again, and berths go by who is there" {
  var weekend = sailed("AB C", ["A"], settings: two_each)
  weekend.withdraw(id('B'))
  expect weekend.scoring_size(:gold) == 2 and weekend.has_room(:gold)
  weekend.record(0, id('A'), :erase)
  weekend.record(0, id('A'), :place(none))
  expect weekend.scoring_size(:gold) == 1
}
