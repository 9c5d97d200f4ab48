// Cuts service into stretches that count fully, partly or not at all, and says why. This explains
// the ledger's totals, and a test checks that the two agree.
import json { Json }
import time { DayNumber }
import ./credit { Credit, DayAboard, Percent, Requirement, points_per_day }

// One period. Its days are consecutive.
pub data Service { period_id: Int, is_attested: Bool, days: List<DayAboard> }

// Why a day earns what it does. The first that applies is given.
pub type Reason =
  | not_attested
  | outside_window
  | rank_too_low
  | power_unknown
  | power_too_low
  | laid_up
  | counted_elsewhere
  | dock_cap_reached
  | in_dock
  | part_power
  | at_sea

pub Reason is Json

pub type Counts = fully | partly | not_at_all
pub Counts is Json

// Each of its days is like the `first`, and earns `percent`.
pub data Stretch {
  period_id: Int,
  first: DayAboard,
  last_day: DayNumber,
  reason: Reason,
  percent: Percent,
}

pub fn Stretch.points(self) -> Int { (@last_day - @first.day + 1) * @percent }

pub fn Stretch.counts(self) -> Counts {
  match @percent {
    0 => :not_at_all
    100 => :fully
    else => :partly
  }
}

// Returns the stretches in order of their first days. Each day of each period is in exactly one.
pub fn cut(requirement: Requirement, services: [Service], today: DayNumber) -> List<Stretch> {
  awards = award_days(requirement, services, today)
  var stretches = List<Stretch>()
  for service in services {
    for aboard in service.days {
      (reason, percent) = if exclusion(requirement, service, aboard, today) is some(excluded) {
        (excluded, 0)
      } else {
        award = awards.get(aboard.day) else panic("a day that isn't excluded is awarded")
        award.verdict_on(service, aboard)
      }

      next = Stretch {
        period_id: service.period_id,
        first: aboard,
        last_day: aboard.day,
        reason,
        percent,
      }

      if edit stretches.last() is some(last) and last.is_like(next) {
        last.last_day = aboard.day
      } else {
        stretches.push(next)
      }
    }
  }

  stretches.sort_by_int(stretch => stretch.first.day)
  stretches
}

fn Stretch.is_like(self, other: Stretch) -> Bool {
  @period_id == other.period_id
    and @reason == other.reason
    and @percent == other.percent
    and @first.power_kw == other.first.power_kw
    and @first.status == other.first.status
}

// Says why a day can't count, whatever other service there is.
fn exclusion(
  requirement: Requirement,
  service: Service,
  aboard: DayAboard,
  today: DayNumber,
) -> Reason? {
  is_too_old = requirement.window_days is some(size) and aboard.day <= today - size
  if not service.is_attested { return :not_attested }
  if is_too_old or aboard.day > today { return :outside_window }
  if not requirement.accepts_rank(aboard.rank) { return :rank_too_low }
  if aboard.power_kw is none { return :power_unknown }
  if requirement.power_percent(aboard.power_kw) == 0 { return :power_too_low }
  if aboard.status == :laid_up { :laid_up } else { none }
}

// The one period that counts for a date, and what's left of its credit under the dock cap.
data Award { period_id: Int, credit: Credit, percent: Percent }

// Of periods with equal credit, the first gets the day. The dock cap goes to the oldest days.
fn award_days(requirement: Requirement, services: [Service], today: DayNumber) -> Map<Int, Award> {
  var awards = Map<Int, Award>()
  for service in services {
    for aboard in service.days {
      if exclusion(requirement, service, aboard, today) is not none { continue }
      credit = requirement.credit_for(aboard)
      if awards.get(aboard.day) is some(held) and not credit.beats(held.credit) { continue }
      awards[aboard.day] = Award { period_id: service.period_id, credit, percent: credit.points() }
    }
  }

  var room = requirement.dock_cap_days * points_per_day
  for day in awards.keys().sorted() {
    edit award = awards.get(day) else panic("it's one of the keys")
    if award.credit.dock > 0 {
      award.percent = min(award.credit.dock, room)
      room -= award.percent
    }
  }

  awards
}

fn Award.verdict_on(self, service: Service, aboard: DayAboard) -> (Reason, Percent) {
  if @period_id != service.period_id { return (:counted_elsewhere, 0) }
  if @percent < @credit.points() { return (:dock_cap_reached, @percent) }
  if aboard.status == :in_dock { return (:in_dock, @percent) }
  (if @percent < points_per_day { :part_power } else { :at_sea }, @percent)
}
