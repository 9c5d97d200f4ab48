// Small generated worlds, where periods often overlap and caps and windows are often reached.
import ./credit { DayAboard, Kilowatts, Rank, Requirement, Status }

pub type SmallDay = Int where 0 <= it <= 24
pub type Length = Int where 1 <= it <= 8

pub table Engine | kw: Kilowatts? {
  unknown        | none
  tiny           | 749
  small          | 750
  large          | 3000
}

pub table Rate | percent: Int {
  nil          | 0
  low          | 30
  high         | 75
  whole        | 100
}

pub data Trip { first: SmallDay, size: Length, rank: Rank, engine: Engine, status: Status }

pub fn Trip.days(self) -> List<DayAboard> {
  List.filled_by(@size, i => DayAboard {
    day: @first + i,
    rank: @rank,
    power_kw: @engine.kw,
    status: @status,
  })
}

pub data Rule {
  days: Length,
  is_senior: Bool,
  part: Rate,
  dock: Rate,
  cap: Length,
  window: Length?,
}

pub fn Rule.requirement(self) -> Requirement {
  Requirement {
    days: @days,
    min_rank: if @is_senior { :third } else { :cadet },
    full_power_kw: 3000,
    part_power_kw: 750,
    part_power_percent: @part.percent,
    dock_percent: @dock.percent,
    dock_cap_days: @cap / 2,
    window_days: @window.map(size => size * 2),
  }
}
