// The club's fleets, and the settings that a weekend is sailed under.
import json { Json }

// The fleets, from the fastest down.
pub table Fleet | title: Str {
  gold          | "Gold"
  silver        | "Silver"
  bronze        | "Bronze"
}

pub Fleet is Json

pub type BerthCount = Int where 1 <= it <= 99, "A fleet has from 1 to 99 berths."

// The most sailors that each fleet may hold.
pub data Berths is Json { gold: BerthCount = 8, silver: BerthCount = 8, bronze: BerthCount = 12 }

pub fn Berths.of(self, fleet: Fleet) -> BerthCount {
  // Every claim about berths reads them through here.
  claim result == [@gold, @silver, @bronze][Int(fleet)]

  match fleet {
    :gold => @gold
    :silver => @silver
    :bronze => @bronze
  }
}

pub type Exchange = Int where 0 <= it <= 5
pub type DropInterval = Int where 2 <= it <= 12
pub type Grace = Int where 0 <= it <= 5

pub data Settings is Json {
  berths: Berths = Berths {},
  // How many sailors go up from a fleet after a weekend, and how many go down.
  exchange: Exchange = 2,
  // One score is dropped for each of this many races. With none, every score counts.
  races_per_drop: DropInterval? = 4,
  can_drop_disqualification: Bool = false,
  // How many weekends in a row a sailor may miss and keep their fleet. With none, there's no limit.
  grace: Grace? = 1,
  // Whether those who sailed keep their fleet when fewer than half of it started a race.
  spares_thin_turnout: Bool = true,
}
