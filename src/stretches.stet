// Cuts service into stretches that count fully, partly or not at all, and says why. This explains
// the ledger's totals, so it asks the ledger what each date earns.
import json { Json }
import time { DayNumber }
import ./credit { DayAboard, Percent, Requirement, points_per_day }
import ./ledger { Ledger }

// One day of one period.
pub data DayServed { period_id: Int, is_attested: Bool, aboard: DayAboard }

// Why a day earns what it does. The first that applies is given.
pub type Reason =
  | not_attested
  | outside_window
  | rank_too_low
  | power_unknown
  | power_too_low
  | laid_up
  | counted_elsewhere
  | dock_cap_reached
  | in_dock
  | part_power
  | at_sea

pub Reason is Json

pub type Counts = fully | partly | not_at_all
pub Counts is Json

// Each of its days is like the `first`, and earns `percent`.
pub data Stretch {
  period_id: Int,
  first: DayAboard,
  last_day: DayNumber,
  reason: Reason,
  percent: Percent,
}

pub fn Stretch.points(self) -> Int { (@last_day - @first.day + 1) * @percent }

pub fn Stretch.counts(self) -> Counts {
  match @percent {
    0 => :not_at_all
    100 => :fully
    else => :partly
  }
}

// Returns the stretches in order of their first days. Each day served is in exactly one. Of the
// records of a date that earn the most, the first gets its share.
pub fn cut(requirement: Requirement, served: [DayServed], today: DayNumber) -> List<Stretch> {
  attested = served.filter(day => day.is_attested).map(day => day.aboard)
  counts = Ledger(requirement, attested)
  var stretches = List<Stretch>(), awarded = Set<Int>()
  for day in served {
    (reason, percent) = judge(requirement, counts, day, today, edit awarded)
    add_day(edit stretches, day, reason, percent)
  }

  stretches.sort_by_int(stretch => stretch.first.day)
  stretches
}

// Says what a day earns, and why. `awarded` has the dates that an earlier record was given.
fn judge(
  requirement: Requirement,
  counts: Ledger,
  day: DayServed,
  today: DayNumber,
  edit awarded: Set<Int>,
) -> (Reason, Percent) {
  (aboard, date) = (day.aboard, day.aboard.day)
  if not day.is_attested { return (:not_attested, 0) }
  if not counts.is_in_window(date, today) { return (:outside_window, 0) }
  if not requirement.accepts_rank(aboard.rank) { return (:rank_too_low, 0) }
  if aboard.power_kw is none { return (:power_unknown, 0) }
  if requirement.power_percent(aboard.power_kw) == 0 { return (:power_too_low, 0) }
  if aboard.status == :laid_up { return (:laid_up, 0) }

  credit = requirement.credit_for(aboard)
  if credit != counts.credit_on(date) or awarded.has(date) { return (:counted_elsewhere, 0) }
  awarded.add(date)
  percent = counts.share(date, today).points()
  if percent < credit.points() { return (:dock_cap_reached, percent) }
  if aboard.status == :in_dock { return (:in_dock, percent) }
  (if percent < points_per_day { :part_power } else { :at_sea }, percent)
}

// Lengthens the last stretch if the day follows on from it and is like it, or else begins another.
fn add_day(edit stretches: List<Stretch>, day: DayServed, reason: Reason, percent: Percent) {
  (period_id, aboard) = (day.period_id, day.aboard)
  if edit stretches.last() is some(last)
      and last.last_day + 1 == aboard.day
      and (last.period_id, last.reason, last.percent) == (period_id, reason, percent)
      and DayAboard { ..last.first, day: aboard.day } == aboard {
    last.last_day = aboard.day
  } else {
    stretches.push(Stretch { period_id, first: aboard, last_day: aboard.day, reason, percent })
  }
}
