// Grants moves between fleets, as far as there are berths for them.
import ./club { Berths, Fleet }

// Where one sailor is, and where they should go, which is the same fleet if they stay. When a fleet
// can't take everyone, the request with the highest `turn` is refused first.
pub data Request { from: Fleet, to: Fleet, turn: Int = 0 }

// Returns the fleet that each request ends in. It grants them all and then takes some back, so that
// sailors can trade places between fleets that are full.
pub fn allot(requests: [Request], berths: Berths) -> List<Fleet> {
  proved require every fleet in Fleet.all {
    requests.count(request => request.from == fleet) <= berths.of(fleet)
  }

  claim never panics
  claim result.size == requests.size

  // No fleet is overfilled.
  claim every fleet in Fleet.all { result.count(it => it == fleet) <= berths.of(fleet) }

  // A sailor gets their move, or else stays put because that fleet ends up full.
  claim every at, request in requests {
    result[at] == request.to
      or (result[at] == request.from
        and result.count(it => it == request.to) == berths.of(request.to))
  }

  var fleets = requests.map(request => request.to)
  loop {
    invariant fleets.size == requests.size
    invariant every at, request in requests {
      fleets[at] == request.to
        or (fleets[at] == request.from
          and fleets.count(it => it == request.to) >= berths.of(request.to))
    }

    crowded = overfull(fleets, berths) else return fleets
    last = last_in(requests, fleets, crowded) else panic("the fleet was overfull before any move")
    fleets[last] = requests[last].from
  }
}

fn overfull(fleets: [Fleet], berths: Berths) -> Fleet? {
  for fleet in Fleet.all {
    if fleets.count(it => it == fleet) > berths.of(fleet) { return fleet }
  }

  none
}

// Finds the newcomer to `fleet` whose turn comes last.
fn last_in(requests: [Request], fleets: [Fleet], fleet: Fleet) -> Size? {
  require fleets.size == requests.size
  claim match result {
    some(at) => at < fleets.size and fleets[at] == fleet and requests[at].from != fleet
    none => fleets.count(it => it == fleet) <= requests.count(request => request.from == fleet)
  }

  var last: Size? = none
  for at, request in requests {
    if fleets[at] != fleet or request.from == fleet { continue }
    if last is some(other) and requests[other].turn > request.turn { continue }
    last = at
  }

  last
}
