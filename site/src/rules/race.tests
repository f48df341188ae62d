import json

fn race_of(order: [SailorId]) -> Race {
  var race = Race()
  for sailor in order { race.apply(sailor, :gold, :place(none)) }
  race
}

fn Race.order(self) -> List<SailorId> { @lines.map(line => line.sailor) }

test "a sailor is placed before another, or last" {
  var race = race_of([1, 2, 3])
  race.apply(3, :gold, :place(1))
  expect race.order() == [3, 1, 2]
  race.apply(3, :gold, :place(2))
  expect race.order() == [1, 3, 2]
  race.apply(1, :gold, :place(none))
  expect race.order() == [3, 2, 1]
  race.apply(2, :gold, :erase)
  expect race.order() == [3, 1]
}

test "a sailor who is reinstated has their old place" {
  var race = race_of([1, 2, 3])
  race.apply(2, :gold, :mark(:disqualified))
  expect race.line_of(2)?.mark == Mark.disqualified
  race.apply(2, :gold, :mark(:finished))
  expect race == race_of([1, 2, 3])
}

test "dragging keeps a retirement, but puts a sailor who was on duty into the race" {
  var race = Race()
  race.apply(1, :gold, :mark(:excused))
  expect not race.was_sailed_by(:gold)
  race.apply(2, :gold, :mark(:retired))
  for sailor in [2, 1] { race.apply(sailor, :gold, :place(none)) }
  expect race.lines.map(line => line.mark) == [:retired, :finished]
  expect race.was_sailed_by(:gold) and not race.was_sailed_by(:silver)
}

test "a sailor who was marked on duty before the finish doesn't win by being marked finished" {
  var race = Race()
  race.apply(1, :gold, :mark(:excused))
  race.apply(2, :gold, :place(none))
  race.apply(1, :gold, :mark(:finished))
  expect race.order() == [2, 1]
}

test "a protest disqualifies if it's upheld, and is heard only once" {
  var race = race_of([1, 2])
  for sailor in [1, 2] { race.apply(sailor, :gold, :protest("Port and starboard")) }
  race.apply(1, :gold, :uphold)
  race.apply(2, :gold, :dismiss)
  race.apply(2, :gold, :uphold)
  expect race.lines
    == [Line { sailor: 1, fleet: :gold, mark: :disqualified }, Line { sailor: 2, fleet: :gold }]
}

test "nobody is protested in a race that they didn't start" {
  var race = race_of([1])
  race.apply(2, :gold, :protest("Port and starboard"))
  expect race == race_of([1])
}

test "a saved race with a sailor in it twice isn't read" {
  line = `{"sailor":1,"fleet":"gold"}`
  expect json.try_decode<Race>("\{\"lines\":[{line}]}") == race_of([1])
  expect json.try_decode<Race>("\{\"lines\":[{line},{line}]}") is none
}
