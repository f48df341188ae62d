const one_each = Berths { gold: 1, silver: 1, bronze: 1 }

fn settle(requests: [Request], berths: Berths) -> List<Fleet> {
  allot(requests, berths).map(it => it.to)
}

test "sailors trade places between full fleets, even in a ring of three" {
  ring = [
    Request { from: :gold, to: :bronze },
    Request { from: :silver, to: :gold },
    Request { from: :bronze, to: :silver },
  ]

  expect settle(ring, one_each) == [:bronze, :gold, :silver]
}

test "the last berth goes to the earlier turn" {
  requests = [
    Request { from: :silver, to: :gold, turn: 2 },
    Request { from: :silver, to: :gold, turn: 1 },
  ]

  expect settle(requests, Berths { ..one_each, silver: 2 }) == [:silver, :gold]
}

test "a sailor who can't go up keeps their berth from the one below" {
  requests = [
    Request { from: :gold, to: :gold },
    Request { from: :silver, to: :gold },
    Request { from: :bronze, to: :silver },
  ]

  expect settle(requests, one_each) == [:gold, :silver, :bronze]
}

test "any requests are settled within the berths" (requests: List<Request>, spare: Bool) {
  some_requests = requests.first_items(40)
  held = Fleet.all.map(fleet => some_requests.count(request => request.from == fleet))
  room = held.map(count => max(count + Int(spare), 1))
  fleets = settle(some_requests, Berths { gold: room[0], silver: room[1], bronze: room[2] })
  for at, fleet in Fleet.all { expect fleets.count(it => it == fleet) <= room[at] }
}
