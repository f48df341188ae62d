// Grants moves between fleets, as far as there are berths for them.
import ./club { Berths, Fleet }

// Where one sailor is, and where they should go, which is the same fleet if they stay. When a fleet
// can't take everyone, the request with the highest `turn` is refused first.
pub data Request { from: Fleet, to: Fleet, turn: Int = 0 }

pub spec fn crossings(requests: [Request], from: Fleet, to: Fleet) -> Int {
  requests.count(it => it.from == from and it.to == to)
}

// Returns the requests as they're settled, so one that's refused ends where it began. It grants
// them all and then takes some back, so that sailors can trade places between fleets that are full.
pub fn allot(requests: [Request], berths: Berths) -> List<Request> {
  proved require every fleet in Fleet.all {
    requests.count(request => request.from == fleet) <= berths.of(fleet)
  }

  claim never panics
  claim result.size == requests.size

  // No fleet is overfilled.
  claim every fleet in Fleet.all { result.count(it => it.to == fleet) <= berths.of(fleet) }

  // A sailor gets their move, or else stays put because that fleet ends up full.
  claim every at, request in requests {
    result[at] == request
      or (result[at] == Request { ..request, to: request.from }
        and result.count(it => it.to == request.to) == berths.of(request.to))
  }

  claim keeps_trades(requests, result)
  claim keeps_turns(requests, result)

  var granted = requests.list()
  loop {
    invariant granted.size == requests.size
    invariant every at, request in requests {
      granted[at] == request
        or (granted[at] == Request { ..request, to: request.from }
          and granted.count(it => it.to == request.to) >= berths.of(request.to))
    }

    invariant every fleet in Fleet.all { granted.count(it => it.from == fleet) <= berths.of(fleet) }
    invariant keeps_trades(requests, granted)
    invariant keeps_turns(requests, granted)

    crowded = overfull(granted, berths) else return granted
    last = last_in(granted, crowded) else panic("the fleet was overfull before any move")
    granted[last].to = granted[last].from
  }
}

// As many as could trade places between two fleets do, since they need no spare berth.
pub spec fn keeps_trades(requests: [Request], granted: [Request]) -> Bool {
  every a: Fleet {
    every b: Fleet {
      crossings(granted, a, b) >= min(crossings(requests, a, b), crossings(requests, b, a))
    }
  }
}

// Nobody gets a berth ahead of an earlier turn, unless it's by a trade with another fleet.
pub spec fn keeps_turns(requests: [Request], granted: [Request]) -> Bool {
  granted.size == requests.size and every at, refused in requests {
    every other in granted {
      if granted[at].to != refused.to
          and other.to == refused.to
          and other.from != other.to
          and other.turn > refused.turn {
        other.from != refused.from
          and crossings(granted, other.from, other.to) <= crossings(granted, other.to, other.from)
      }
    }
  }
}

fn overfull(granted: [Request], berths: Berths) -> Fleet? {
  for fleet in Fleet.all {
    if granted.count(it => it.to == fleet) > berths.of(fleet) { return fleet }
  }

  none
}

// Whether more sailors go from one fleet to the other than come back, so that not all are trading.
fn has_surplus(granted: [Request], from: Fleet, to: Fleet) -> Bool {
  granted.count(it => it.from == from and it.to == to)
    > granted.count(it => it.from == to and it.to == from)
}

// Finds the newcomer to `fleet` whose turn comes last, of those who would take a spare berth.
fn last_in(granted: [Request], fleet: Fleet) -> Size? {
  claim match result {
    some(at) => at < granted.size
      and granted[at].to == fleet
      and has_surplus(granted, granted[at].from, fleet)
    none => granted.count(it => it.to == fleet) <= granted.count(it => it.from == fleet)
  }

  claim every other in granted {
    if other.to == fleet and has_surplus(granted, other.from, fleet) {
      result is some(at) and other.turn <= granted[at].turn
    }
  }

  is_surplus = Fleet.all.map(from => has_surplus(granted, from, fleet))
  prove every from: Fleet { is_surplus[Int(from)] == has_surplus(granted, from, fleet) }
  proof every_crossing(granted, fleet)
  var last: Size? = none
  for at, request in granted {
    invariant if last is some(found) {
      found < at and granted[found].to == fleet and is_surplus[Int(granted[found].from)]
    }

    invariant every other in granted[..at] {
      if other.to == fleet and is_surplus[Int(other.from)] {
        last is some(found) and other.turn <= granted[found].turn
      }
    }

    if request.to != fleet or not is_surplus[Int(request.from)] { continue }
    if last is some(other) and granted[other].turn > request.turn { continue }
    last = at
  }

  last
}

// Whoever ends in a fleet came from one of the three, and whoever began in it goes to one.
proof fn every_crossing(granted: [Request], fleet: Fleet) {
  claim granted.count(it => it.to == fleet)
    == crossings(granted, :gold, fleet)
      + crossings(granted, :silver, fleet)
      + crossings(granted, :bronze, fleet)
  claim granted.count(it => it.from == fleet)
    == crossings(granted, fleet, :gold)
      + crossings(granted, fleet, :silver)
      + crossings(granted, fleet, :bronze)
}
