// Brings a weekend that an earlier version saved up to date. This is a part of weekend.stet, since
// it writes fields that other modules can only read.
part of weekend

// Gives a weekend from the first version of a saved season the rules that it was scored under. A
// missed race went by whoever was in the fleet, and a thin turnout spared nobody.
pub fn Weekend.keep_first_rules(edit self) {
  claim every fleet: Fleet { spec_scoring_size(self, fleet) == @size_of(fleet) }
  claim @settings == Settings { ..old @settings, spares_thin_turnout: false }

  @settings.spares_thin_turnout = false
  @lineups = [@lineup_now(:gold), @lineup_now(:silver), @lineup_now(:bronze)]

  // With all of its members in its lineup, no fleet has a later arrival.
  prove every fleet: Fleet { spec_scoring_size(self, fleet) == @size_of(fleet) } by {
    counts_its_members(self, fleet)
  }
}

proof fn counts_its_members(weekend: Weekend, fleet: Fleet) {
  spec lineup = weekend.lineups[Int(fleet)]

  require if spec_has_raced(weekend, fleet) { lineup == weekend.members(fleet) }

  claim spec_scoring_size(weekend, fleet) == weekend.size_of(fleet)

  prove every entry in weekend.entries {
    if spec_has_raced(weekend, fleet) and entry.fleet == fleet { lineup.has(entry.sailor) }
  }
}
