// Cuts service into stretches that count fully, partly or not at all, and says why. This explains
// the ledger's totals, so it asks the ledger what each date earns.
import json { Json }
import time { DayNumber }
import ./credit { Credit, DayAboard, Percent, Requirement, Status, due_credit, points_per_day }
import ./ledger { Ledger, best_credit, due_share }

// One day of one period.
pub data DayServed { period_id: Int, is_attested: Bool, aboard: DayAboard }

// Why a day earns what it does. The first that applies is given.
pub type Reason =
  | not_attested
  | outside_window
  | rank_too_low
  | power_unknown
  | power_too_low
  | laid_up
  | counted_elsewhere
  | dock_cap_reached
  | in_dock
  | part_power
  | at_sea

pub Reason is Json

pub type Counts = fully | partly | not_at_all
pub Counts is Json

// Each of its days is like the `first`, and earns `percent`.
pub data Stretch {
  period_id: Int,
  first: DayAboard,
  last_day: DayNumber,
  reason: Reason,
  percent: Percent,
}

pub fn Stretch.points(self) -> Int { (@last_day - @first.day + 1) * @percent }

pub fn Stretch.counts(self) -> Counts {
  match @percent {
    0 => :not_at_all
    100 => :fully
    else => :partly
  }
}

// ## What the answer should be

pub spec fn attested_in(served: [DayServed]) -> [DayAboard] {
  served.filter(day => day.is_attested).map(day => day.aboard)
}

spec fn Stretch.has(self, date: Int) -> Bool { @first.day <= date <= @last_day }

// Whether that day is one of its own, in the same period, rank, power and status.
spec fn Stretch.shows(self, period_id: Int, aboard: DayAboard) -> Bool {
  @period_id == period_id
    and @has(aboard.day)
    and @first.rank == aboard.rank
    and @first.power_kw == aboard.power_kw
    and @first.status == aboard.status
}

// What the stretches with this status give for one date.
spec fn given(stretches: [Stretch], status: Status, date: Int) -> Int {
  stretches.sum(stretch => if stretch.first.status == status and stretch.has(date) {
    stretch.percent
  } else {
    0
  })
}

// What they give for all dates.
pub spec fn total(stretches: [Stretch], status: Status) -> Int {
  stretches.sum(stretch => if stretch.first.status == status { stretch.points() } else { 0 })
}

spec fn times_counted(stretches: [Stretch], date: Int) -> Int {
  stretches.count(stretch => stretch.has(date) and stretch.percent > 0)
}

spec fn times_shown(stretches: [Stretch], period_id: Int, aboard: DayAboard) -> Int {
  stretches.count(stretch => stretch.shows(period_id, aboard))
}

spec fn times_served(served: [DayServed], period_id: Int, aboard: DayAboard) -> Int {
  served.count(day => day.period_id == period_id and day.aboard == aboard)
}

// ## Cutting

// Returns the stretches in order of their first days. Each day served is in exactly one. Of the
// records of a date that earn the most, the first gets its share.
pub fn cut(requirement: Requirement, served: [DayServed], today: DayNumber) -> List<Stretch> {
  spec record = attested_in(served)

  // Each day served is shown once, as it was, and no other day is.
  claim every period_id: Int, aboard: DayAboard {
    times_shown(result, period_id, aboard) == times_served(served, period_id, aboard)
  }

  // No calendar day counts twice.
  claim every date: Int { times_counted(result, date) <= 1 }

  // Each date is given just its share of the count.
  claim every date: Int {
    given(result, :at_sea, date) == due_share(requirement, record, today, date).sea
      and given(result, :in_dock, date) == due_share(requirement, record, today, date).dock
      and given(result, :laid_up, date) == 0
  }

  // They add up to the count, so those in dock never give more than the cap.
  claim result.sum(stretch => stretch.points()) == ledger.counted(requirement, record, today)
  claim total(result, :at_sea) == ledger.in_window(requirement, record, today).sea
  claim total(result, :in_dock)
    == min(ledger.in_window(requirement, record, today).dock, requirement.dock_cap_days * 100)

  // No stretch is given more than its own days earn, or anything unless its period is attested.
  claim every stretch in result {
    stretch.percent <= due_credit(requirement, stretch.first).points()
  }

  claim every stretch in result {
    stretch.percent == 0
      or any day in served { day.is_attested and day.period_id == stretch.period_id }
  }

  claim every stretch in result { stretch.first.day <= stretch.last_day }

  attested = served.filter(day => day.is_attested).map(day => day.aboard)
  counts = Ledger(requirement, attested)
  var stretches = List<Stretch>(), awarded = Set<Int>()
  for at, day in served {
    invariant every period_id: Int, aboard: DayAboard {
      times_shown(stretches, period_id, aboard) == times_served(served[..at], period_id, aboard)
    }

    invariant every date: Int {
      times_counted(stretches, date) <= if awarded.has(date) { 1 } else { 0 }
    }

    invariant every date: Int {
      given(stretches, :at_sea, date)
          == (if awarded.has(date) { due_share(requirement, record, today, date).sea } else { 0 })
        and given(stretches, :in_dock, date)
          == (if awarded.has(date) { due_share(requirement, record, today, date).dock } else { 0 })
        and given(stretches, :laid_up, date) == 0
    }

    invariant every done in served[..at] {
      if done.is_attested
          and due_credit(requirement, done.aboard)
            == best_credit(requirement, record, done.aboard.day) {
        awarded.has(done.aboard.day)
          or due_share(requirement, record, today, done.aboard.day) == Credit {}
      }
    }

    invariant every stretch in stretches {
      stretch.percent == 0
        or any other in served { other.is_attested and other.period_id == stretch.period_id }
    }

    invariant every stretch in stretches {
      stretch.percent <= due_credit(requirement, stretch.first).points()
    }

    proof ledger.share_is_right(counts, requirement, record, today, day.aboard.day)
    (reason, percent) = judge(requirement, counts, day, today, edit awarded)
    add_day(edit stretches, day, reason, percent)
  }

  stretches.sort_by_int(stretch => stretch.first.day)
  proof totals_follow(stretches, requirement, record, today)
  stretches
}

// Says what a day earns, and why. `awarded` has the dates that an earlier record was given.
fn judge(
  requirement: Requirement,
  counts: Ledger,
  day: DayServed,
  today: DayNumber,
  edit awarded: Set<Int>,
) -> (Reason, Percent) {
  (aboard, date) = (day.aboard, day.aboard.day)
  if not day.is_attested { return (:not_attested, 0) }
  if not counts.is_in_window(date, today) { return (:outside_window, 0) }
  if not requirement.accepts_rank(aboard.rank) { return (:rank_too_low, 0) }
  if aboard.power_kw is none { return (:power_unknown, 0) }
  if requirement.power_percent(aboard.power_kw) == 0 { return (:power_too_low, 0) }
  if aboard.status == :laid_up { return (:laid_up, 0) }

  credit = requirement.credit_for(aboard)
  if credit != counts.credit_on(date) or awarded.has(date) { return (:counted_elsewhere, 0) }
  awarded.add(date)
  percent = counts.share(date, today).points()
  if percent < credit.points() { return (:dock_cap_reached, percent) }
  if aboard.status == :in_dock { return (:in_dock, percent) }
  (if percent < points_per_day { :part_power } else { :at_sea }, percent)
}

// Lengthens the last stretch if the day follows on from it and is like it, or else begins another.
fn add_day(edit stretches: List<Stretch>, day: DayServed, reason: Reason, percent: Percent) {
  proved require every stretch in stretches { stretch.first.day <= stretch.last_day }
  claim every stretch in stretches { stretch.first.day <= stretch.last_day }
  claim every id: Int, other: DayAboard {
    times_shown(stretches, id, other)
      == times_shown(old stretches, id, other)
        + if id == day.period_id and other == day.aboard { 1 } else { 0 }
  }

  claim every date: Int {
    times_counted(stretches, date)
      == times_counted(old stretches, date)
        + if date == day.aboard.day and percent > 0 { 1 } else { 0 }
  }

  claim every status: Status, date: Int {
    given(stretches, status, date)
      == given(old stretches, status, date)
        + if date == day.aboard.day and status == day.aboard.status { percent } else { 0 }
  }

  (period_id, aboard) = (day.period_id, day.aboard)
  if edit stretches.last() is some(last)
      and last.last_day + 1 == aboard.day
      and (last.period_id, last.reason, last.percent) == (period_id, reason, percent)
      and DayAboard { ..last.first, day: aboard.day } == aboard {
    last.last_day = aboard.day
  } else {
    stretches.push(Stretch { period_id, first: aboard, last_day: aboard.day, reason, percent })
  }
}

// ## Proofs

proof fn totals_follow(
  stretches: [Stretch],
  requirement: Requirement,
  record: [DayAboard],
  today: DayNumber,
) {
  require every stretch in stretches { stretch.first.day <= stretch.last_day }
  require every date: Int {
    given(stretches, :at_sea, date) == due_share(requirement, record, today, date).sea
      and given(stretches, :in_dock, date) == due_share(requirement, record, today, date).dock
      and given(stretches, :laid_up, date) == 0
  }

  claim total(stretches, :at_sea) == ledger.in_window(requirement, record, today).sea
  claim total(stretches, :in_dock)
    == min(ledger.in_window(requirement, record, today).dock, requirement.dock_cap_days * 100)
  claim stretches.sum(stretch => stretch.points()) == ledger.counted(requirement, record, today)

  // Every date and every window lies between these.
  (from, to) = (-1_000_000, 3_000_000)
  ledger.shares_add_up(requirement, record, today, from, to)
  total_by_dates(stretches, :at_sea, from, to)
  total_by_dates(stretches, :in_dock, from, to)
  total_by_dates(stretches, :laid_up, from, to)
  total_by_status(stretches)
}

proof fn total_by_status(stretches: [Stretch]) {
  claim stretches.sum(stretch => stretch.points())
    == total(stretches, :at_sea) + total(stretches, :in_dock) + total(stretches, :laid_up)
}

proof fn total_by_dates(stretches: [Stretch], status: Status, from: Int, to: Int) {
  require every stretch in stretches { from <= stretch.first.day <= stretch.last_day < to }
  claim total(stretches, status) == range_list(from, to).sum(date => given(stretches, status, date))

  if stretches.last() is some(last) {
    total_by_dates(stretches[..stretches.size - 1], status, from, to)
    one_more_stretch(stretches[..stretches.size - 1], last, status, from, to)
  }
}

proof fn one_more_stretch(stretches: [Stretch], last: Stretch, status: Status, from: Int, to: Int) {
  require from <= last.first.day <= last.last_day
  decreases to - from

  spec days = max(min(to, last.last_day + 1) - last.first.day, 0)
  claim range_list(from, to).sum(date => given(stretches + [last], status, date))
    == range_list(from, to).sum(date => given(stretches, status, date))
      + if last.first.status == status { days * last.percent } else { 0 }

  if from < to { one_more_stretch(stretches, last, status, from, to - 1) }
}
