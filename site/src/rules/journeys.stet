// Each sailor's way through the fleets over a season.
import ./club { Fleet }
import ./promotion
import ./race { SailorId }
import ./season { Season }

// Where a sailor stood on a weekend. The weekend after the latest is as it's proposed.
pub data Stop { weekend: Size, fleet: Fleet, row: Size, has_sailed: Bool }

// There's no stop for a weekend on which the sailor was in no fleet.
pub data Journey { key sailor: SailorId, stops: List<Stop> }

pub fn of(season: Season) -> List<Journey> {
  var journeys = List.filled_by(season.sailors.size, sailor => Journey { sailor, stops: [] })
  for weekend in 0..season.weekends.size {
    for it in season.proposals(weekend) {
      has_sailed = it.reason.has_sailed()
      journeys[it.sailor].stops.push(Stop { weekend, fleet: it.from, row: it.position, has_sailed })
    }
  }

  seeded = promotion.in_seeding_order(season.proposals(season.last()))
  for fleet in Fleet.all {
    for row, it in seeded.filter(proposal => proposal.to == fleet) {
      journeys[it.sailor].stops.push(Stop {
        weekend: season.weekends.size,
        fleet,
        row,
        has_sailed: false,
      })
    }
  }

  journeys.filter(journey => not journey.stops.is_empty())
}

// The pairs of stops that are on weekends in a row.
pub fn Journey.legs(self) -> List<(Stop, Stop)> {
  var legs = List<(Stop, Stop)>()
  for at in 1..@stops.size {
    if @stops[at].weekend == @stops[at - 1].weekend + 1 { legs.push((@stops[at - 1], @stops[at])) }
  }

  legs
}

// How many fleets the sailor has risen by, from their first stop to their last.
pub fn Journey.climb(self) -> Int { Int(@stops[0].fleet) - Int(@stops[@stops.size - 1].fleet) }
