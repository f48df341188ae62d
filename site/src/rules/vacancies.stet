// Says who is next in line for a fleet's spare berth, and promotes them when the scorer asks.
import ./club { Fleet }
import ./draws
import ./race { SailorId }
import ./season { Season }
import ./standings

// The sailor whom `fleet` offers its spare berth to on the latest weekend.
pub fn next_in_line(season: Season, fleet: Fleet) -> SailorId? {
  below = try Fleet.all.get(Int(fleet) + 1)
  latest = season.latest()
  if season.last() == 0 or not latest.has_room(fleet) or latest.has_raced(fleet) { return none }

  source = season.weekends[draws.source_of(season.weekends, season.last())]
  order = standings.of(source, below).ranked.map(row => row.card.sailor)
  try order.first_where(sailor => {
    latest.draw_of(sailor) == below
      and latest.fleet_of(sailor) == below
      and source.has_finished(sailor)
      and not latest.has_result(sailor)
  })
}

// `named` is the sailor whom the scorer was offered. Nobody else goes up in their place.
pub fn promote(edit season: Season, named: SailorId, fleet: Fleet) {
  if next_in_line(season, fleet) == named { season.assign(named, fleet) }
}
