// Works out whose fleet a correction would have changed, and what a protest would do if upheld.
import ./club { Fleet }
import ./race { SailorId }
import ./season { Season }

// Whether a sailor can still be put in the fleet that they're due, or else why not.
pub type Remedy = can_move | has_raced | weekend_is_over | fleet_has_raced | fleet_is_full

// A sailor who is in `fleet` on a weekend, and would have been in `due`.
pub data Shift { weekend: Size, sailor: SailorId, fleet: Fleet, due: Fleet, remedy: Remedy }

pub fn shifts_on(season: Season, weekend: Size) -> List<Shift> {
  require weekend < season.weekends.size

  // Nobody who has a result is offered a move.
  claim every shift in result {
    if season.weekends[weekend].has_result(shift.sailor) { shift.remedy == :has_raced }
  }

  due = season.due_fleets(weekend)
  var shifts = List<Shift>()
  for at, entry in season.weekends[weekend].entries {
    if due[at] == entry.fleet { continue }
    remedy = remedy_for(season, weekend, entry.sailor, due[at])
    shifts.push(Shift { weekend, sailor: entry.sailor, fleet: entry.fleet, due: due[at], remedy })
  }

  shifts
}

pub fn shifts(season: Season) -> List<Shift> {
  List.filled_by(season.weekends.size, weekend => shifts_on(season, weekend)).flatten()
}

fn remedy_for(season: Season, weekend: Size, sailor: SailorId, due: Fleet) -> Remedy {
  if season.weekends[weekend].has_result(sailor) { return :has_raced }
  if weekend < season.last() { return :weekend_is_over }
  if season.latest().has_raced(due) { return :fleet_has_raced }

  // Whether there's a berth depends on who else moves, so this tries the whole redraw.
  var redrawn = copy season
  redrawn.redraw()
  if redrawn.latest().fleet_of(sailor) == due { :can_move } else { :fleet_is_full }
}

// A protest against `sailor` that hasn't been heard.
pub data Protest { weekend: Size, race: Size, sailor: SailorId, reason: Text }

pub fn open_protests(season: Season) -> List<Protest> {
  var protests = List<Protest>()
  for weekend, sailed in season.weekends {
    for race, sheet in sailed.races {
      for line in sheet.lines {
        reason = line.protest else continue
        protests.push(Protest { weekend, race, sailor: line.sailor, reason })
      }
    }
  }

  protests
}

// A sailor whose next fleet hangs on a protest.
pub data Stake { sailor: SailorId, if_dismissed: Fleet, if_upheld: Fleet }

pub fn stakes(season: Season, protest: Protest) -> List<Stake> {
  var upheld = copy season
  upheld.record(protest.weekend, protest.race, protest.sailor, :uphold) catch _ {
    panic("a sailor who has a line is entered")
  }

  (before, after) = (season.proposals(protest.weekend), upheld.proposals(protest.weekend))
  List
    .filled_by(before.size, at => Stake {
      sailor: before[at].sailor,
      if_dismissed: before[at].to,
      if_upheld: after[at].to,
    })
    .filter(stake => stake.if_dismissed != stake.if_upheld)
}
