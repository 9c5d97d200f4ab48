// What one day aboard earns toward one requirement.
import json { Json }
import sql { Row }
import time { DayNumber }

pub table Rank | seniority: Int {
  cadet        | 0
  fourth       | 1
  third        | 2
  second       | 3
  chief        | 4
}

pub Rank is Json
pub Rank is Row

pub type Status = at_sea | in_dock | laid_up
pub Status is Json
pub Status is Row

pub type Kilowatts = Int where 0 <= it <= 1_000_000
pub type Percent = Int where 0 <= it <= 100

// Up to a hundred years.
pub type DayCount = Int where 0 <= it <= 36_600

// Credit is counted in points, and a day that counts fully earns this many, so nothing is rounded.
pub const points_per_day = 100

// One condition of a certificate, as the company entered it.
pub data Requirement is Json, Row {
  days: DayCount,
  min_rank: Rank,
  full_power_kw: Kilowatts,      // From this power up, a day counts fully.
  part_power_kw: Kilowatts = 0,  // From here up to full power, it earns part_power_percent.
  part_power_percent: Percent = 0,
  dock_percent: Percent,
  dock_cap_days: DayCount,
  window_days: DayCount? = none,  // Only so many of the latest days count. With none, all do.
}

// One day aboard. `power_kw` is none if the office has recorded no power for that day.
pub data DayAboard { day: DayNumber, rank: Rank, power_kw: Kilowatts?, status: Status }

// A day's points, which are either for sea time or for dock time.
pub data Credit { sea: Percent = 0, dock: Percent = 0 } where sea == 0 or dock == 0

// ## What the answer should be
// These follow README.md and NOTES.md, and call none of the code below.

// The share of a day that each condition allows. A day earns the least of them.
spec fn due_percent(requirement: Requirement, aboard: DayAboard) -> Int {
  for_rank = if Int(aboard.rank) < Int(requirement.min_rank) { 0 } else { 100 }
  for_power = match aboard.power_kw {
    some(kw) if requirement.full_power_kw <= kw => 100
    some(kw) if requirement.part_power_kw <= kw => requirement.part_power_percent
    else => 0
  }

  for_status = match aboard.status {
    :at_sea => 100
    :in_dock => requirement.dock_percent
    :laid_up => 0
  }

  min(for_rank, min(for_power, for_status))
}

pub spec fn due_credit(requirement: Requirement, aboard: DayAboard) -> Credit {
  percent = due_percent(requirement, aboard)
  if aboard.status == :in_dock { Credit { dock: percent } } else { Credit { sea: percent } }
}

// Of two records of a day, the one with the higher precedence counts. Any sea time is above all
// dock time.
pub spec fn precedence(credit: Credit) -> Int {
  if credit.sea > 0 { 100 + credit.sea } else { credit.dock }
}

// ## The code

pub fn Credit.points(self) -> Percent { @sea + @dock }

// Says which of two records of the same day counts. Sea time comes first, since it has no cap.
pub fn Credit.beats(self, other: Credit) -> Bool {
  claim result == (precedence(self) > precedence(other))

  @sea > other.sea or (@sea == other.sea and @dock > other.dock)
}

pub fn Requirement.accepts_rank(self, rank: Rank) -> Bool { rank.seniority >= @min_rank.seniority }

pub fn Requirement.power_percent(self, power_kw: Kilowatts?) -> Percent {
  kw = power_kw else return 0
  if kw >= @full_power_kw { 100 } else if kw >= @part_power_kw { @part_power_percent } else { 0 }
}

// The day's credit, before the window and the dock cap are applied.
pub fn Requirement.credit_for(self, aboard: DayAboard) -> Credit {
  claim result == due_credit(self, aboard)

  // A day at sea, in the rank and at the power that are asked for, counts fully.
  claim if aboard.status == :at_sea
      and Int(aboard.rank) >= Int(@min_rank)
      and aboard.power_kw is some(kw)
      and kw >= @full_power_kw {
    result.sea == points_per_day
  }

  // A day in dock can't get around the cap by passing as sea time, or earn more than dock's rate.
  claim if aboard.status != :at_sea { result.sea == 0 }
  claim result.dock <= if aboard.status == :in_dock { @dock_percent } else { 0 }

  // Nobody advances on service in too low a rank, or on too small or unknown an engine.
  claim if Int(aboard.rank) < Int(@min_rank) or aboard.power_kw is none { result == Credit {} }
  claim if aboard.power_kw is some(kw) and kw < @full_power_kw {
    result.sea + result.dock <= if kw < @part_power_kw { 0 } else { @part_power_percent }
  }

  // Nobody is shortchanged: in a rank that's accepted, a day on a smaller engine earns the whole
  // part share, and a day in dock at full power earns the whole dock share.
  claim if Int(aboard.rank) >= Int(@min_rank) and aboard.power_kw is some(kw) {
    (if aboard.status == :at_sea and @part_power_kw <= kw { result.sea >= @part_power_percent })
      and (if aboard.status == :in_dock and kw >= @full_power_kw { result.dock >= @dock_percent })
  }

  if not @accepts_rank(aboard.rank) { return Credit {} }
  percent = @power_percent(aboard.power_kw)
  match aboard.status {
    :at_sea => Credit { sea: percent }
    :in_dock => Credit { dock: min(percent, @dock_percent) }
    :laid_up => Credit {}
  }
}
