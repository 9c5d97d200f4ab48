// Adds up an engineer's days toward one requirement. A ledger has one slot for each calendar day,
// so however the records overlap, no day can count twice.
import time { DayNumber }
import ./credit { Credit, DayAboard, Requirement, due_credit, points_per_day, precedence }

// The ends of `DayNumber`'s range, which are 0000-01-01 and 9999-12-31. A count with no window
// begins with the first, and readiness that holds through the last never lapses.
pub const first_date = -719_528
pub const last_date = 2_932_896

// ## What the answer should be

// The credit of the one record that counts for `day`.
pub spec fn best_credit(requirement: Requirement, record: [DayAboard], day: Int) -> Credit {
  // It's the credit of a single record of that day, and no other record of the day beats it.
  claim result == Credit {} or any aboard in record {
    aboard.day == day and due_credit(requirement, aboard) == result
  }

  claim every aboard in record {
    if aboard.day == day {
      precedence(due_credit(requirement, aboard)) <= precedence(result)
    }
  }

  last = record.last() else return Credit {}
  best = best_credit(requirement, record[..record.size - 1], day)
  credit = due_credit(requirement, last)
  if last.day == day and precedence(credit) > precedence(best) { credit } else { best }
}

pub spec data Points { sea: Int, dock: Int }

// The points of the calendar days in `from..to`, before the cap.
pub spec fn earned(requirement: Requirement, record: [DayAboard], from: Int, to: Int) -> Points {
  decreases to - from
  claim result.sea >= 0 and result.dock >= 0
  claim result.sea + result.dock <= points_per_day * max(to - from, 0)

  if to <= from { return Points { sea: 0, dock: 0 } }
  before = earned(requirement, record, from, to - 1)
  credit = best_credit(requirement, record, to - 1)
  Points { sea: before.sea + credit.sea, dock: before.dock + credit.dock }
}

// A window ends with `day`, and includes it.
pub spec fn window_start(requirement: Requirement, day: Int) -> Int {
  if requirement.window_days is some(size) { day + 1 - size } else { first_date }
}

pub spec fn in_window(requirement: Requirement, record: [DayAboard], day: Int) -> Points {
  earned(requirement, record, window_start(requirement, day), day + 1)
}

// The points that count toward the requirement at the end of `day`.
pub spec fn counted(requirement: Requirement, record: [DayAboard], day: Int) -> Int {
  points = in_window(requirement, record, day)
  points.sea + min(points.dock, requirement.dock_cap_days * points_per_day)
}

pub spec fn lacks(requirement: Requirement, record: [DayAboard], day: Int) -> Int {
  max(requirement.days * points_per_day - counted(requirement, record, day), 0)
}

pub spec fn lacks_in_all(requirements: [Requirement], record: [DayAboard], day: Int) -> Int {
  requirements.sum(requirement => lacks(requirement, record, day))
}

// What one date adds to the count on `today`. The dock cap goes to the oldest days.
pub spec fn due_share(
  requirement: Requirement,
  record: [DayAboard],
  today: Int,
  day: Int,
) -> Credit {
  from = window_start(requirement, today)
  if day < from or day > today { return Credit {} }
  best = best_credit(requirement, record, day)
  room = requirement.dock_cap_days * points_per_day - earned(requirement, record, from, day).dock
  Credit { sea: best.sea, dock: min(best.dock, max(room, 0)) }
}

// ## The ledger

// How a requirement stands on one day, in points.
pub data Tally { sea: Int, dock: Int, dock_over_cap: Int, lacking: Int }

// The whole calendar has fewer points than this.
type Total = Int where 0 <= it <= 400_000_000
data Sums { sea: Total, dock: Total }

// `before[i]` is the sum for the days before `first + i`, so a window takes one subtraction.
pub type Ledger { requirement: Requirement, first: DayNumber, before: List<Sums> }
  where before.size > 0

pub spec fn Ledger.is_of(self, requirement: Requirement, record: [DayAboard]) -> Bool {
  @requirement == requirement
    and (every aboard in record { @first <= aboard.day < @first + @before.size - 1 })
    and every i in 0..@before.size {
      @before[i].sea == earned(requirement, record, @first, @first + i).sea
        and @before[i].dock == earned(requirement, record, @first, @first + i).dock
    }
}

pub fn Ledger.new(requirement: Requirement, record: [DayAboard]) -> Ledger {
  claim result.is_of(requirement, record)

  first = record.min_by(aboard => aboard.day)?.day else 0
  last = record.max_by(aboard => aboard.day)?.day else 0
  var before: List<Sums> = [Sums { sea: 0, dock: 0 }]
  for at, credit in best_credits(requirement, record, first, last) {
    invariant before.size == at + 1

    before.push(Sums { sea: before[at].sea + credit.sea, dock: before[at].dock + credit.dock })
  }

  Ledger { requirement, first, before }
}

// Returns the credit of each day in `first..=last`.
fn best_credits(
  requirement: Requirement,
  record: [DayAboard],
  first: DayNumber,
  last: DayNumber,
) -> List<Credit> {
  proved require first <= last and every aboard in record { first <= aboard.day <= last }
  claim result.size == last - first + 1
  claim every i in 0..result.size { result[i] == best_credit(requirement, record, first + i) }

  var credits = List.filled(last - first + 1, Credit {})
  for at, aboard in record {
    // A slot is replaced and never added to, which is why a date can't count twice.
    invariant every i in 0..credits.size {
      credits[i] == best_credit(requirement, record[..at], first + i)
    }

    credit = requirement.credit_for(aboard)
    if credit.beats(credits[aboard.day - first]) { credits[aboard.day - first] = credit }
  }

  credits
}

// Nothing is earned outside the ledger, so a day beyond either end has that end's sums.
fn Ledger.sums_before(self, day: Int) -> Sums { @before[(day - @first).clamp(0, @before.size - 1)] }

fn Ledger.window_start(self, day: DayNumber) -> Int {
  if @requirement.window_days is some(size) { day + 1 - size } else { first_date }
}

pub fn Ledger.is_in_window(self, day: DayNumber, today: DayNumber) -> Bool {
  @window_start(today) <= day <= today
}

// The credit of the best record of `day`.
pub fn Ledger.credit_on(self, day: DayNumber) -> Credit {
  (start, end) = (@sums_before(day), @sums_before(day + 1))
  Credit { sea: end.sea - start.sea, dock: end.dock - start.dock }
}

// What's left of that credit on `today`, once the window and the dock cap are applied.
pub fn Ledger.share(self, day: DayNumber, today: DayNumber) -> Credit {
  if not @is_in_window(day, today) { return Credit {} }
  credit = @credit_on(day)
  used = @sums_before(day).dock - @sums_before(@window_start(today)).dock
  room = max(@requirement.dock_cap_days * points_per_day - used, 0)
  Credit { sea: credit.sea, dock: min(credit.dock, room) }
}

pub fn Ledger.tally(self, day: DayNumber) -> Tally {
  (start, end) = (@sums_before(@window_start(day)), @sums_before(day + 1))
  (sea, all_dock) = (end.sea - start.sea, end.dock - start.dock)
  dock = min(all_dock, @requirement.dock_cap_days * points_per_day)
  lacking = max(@requirement.days * points_per_day - sea - dock, 0)
  Tally { sea, dock, dock_over_cap: all_dock - dock, lacking }
}

pub fn tally(requirement: Requirement, record: [DayAboard], day: DayNumber) -> Tally {
  claim result.sea == in_window(requirement, record, day).sea
  claim result.sea + result.dock == counted(requirement, record, day)
  claim result.dock + result.dock_over_cap == in_window(requirement, record, day).dock
  claim result.lacking == max(requirement.days * points_per_day - result.sea - result.dock, 0)

  // Dock time never contributes more than its cap.
  claim result.dock <= requirement.dock_cap_days * points_per_day

  // No calendar day counts twice: there's at most a day's credit for each date that was served.
  claim result.sea + result.dock <= points_per_day * dates_served(record, first_date, day + 1)

  ledger = Ledger(requirement, record)
  proof tally_is_right(ledger, requirement, record, day)
  proof one_day_for_each_date(requirement, record, first_date, day + 1)
  ledger.tally(day)
}

// ## Proofs

// How many of the dates in `from..to` have a record, however many each has.
pub spec fn dates_served(record: [DayAboard], from: Int, to: Int) -> Int {
  decreases to - from

  if to <= from { return 0 }
  dates_served(record, from, to - 1)
    + if record.any(aboard => aboard.day == to - 1) { 1 } else { 0 }
}

proof fn one_day_for_each_date(requirement: Requirement, record: [DayAboard], from: Int, to: Int) {
  decreases to - from
  claim earned(requirement, record, from, to).sea + earned(requirement, record, from, to).dock
    <= points_per_day * dates_served(record, from, to)

  if from < to { one_day_for_each_date(requirement, record, from, to - 1) }
}

proof fn earned_splits(
  requirement: Requirement,
  record: [DayAboard],
  from: Int,
  cut: Int,
  to: Int,
) {
  require from <= cut <= to
  decreases to - cut
  claim earned(requirement, record, from, to).sea
    == earned(requirement, record, from, cut).sea + earned(requirement, record, cut, to).sea
  claim earned(requirement, record, from, to).dock
    == earned(requirement, record, from, cut).dock + earned(requirement, record, cut, to).dock

  if cut < to { earned_splits(requirement, record, from, cut, to - 1) }
}

pub proof fn nothing_ashore(requirement: Requirement, record: [DayAboard], from: Int, to: Int) {
  require every aboard in record { not (from <= aboard.day < to) }
  decreases to - from
  claim earned(requirement, record, from, to) == Points { sea: 0, dock: 0 }

  if from < to { nothing_ashore(requirement, record, from, to - 1) }
}

proof fn sums_are_right(ledger: Ledger, requirement: Requirement, record: [DayAboard], day: Int) {
  require ledger.is_of(requirement, record), day.abs() <= 3_000_000
  claim ledger.sums_before(day).sea == earned(requirement, record, ledger.first, day).sea
  claim ledger.sums_before(day).dock == earned(requirement, record, ledger.first, day).dock
}

// A span's points are the difference of two running totals that begin by the first record.
proof fn earned_by_difference(
  requirement: Requirement,
  record: [DayAboard],
  first: Int,
  from: Int,
  to: Int,
) {
  require from <= to, every aboard in record { first <= aboard.day }
  claim earned(requirement, record, from, to).sea
    == earned(requirement, record, first, to).sea - earned(requirement, record, first, from).sea
  claim earned(requirement, record, from, to).dock
    == earned(requirement, record, first, to).dock - earned(requirement, record, first, from).dock
}

pub proof fn tally_is_right(
  ledger: Ledger,
  requirement: Requirement,
  record: [DayAboard],
  day: DayNumber,
) {
  require ledger.is_of(requirement, record)
  claim ledger.tally(day).sea == in_window(requirement, record, day).sea
  claim ledger.tally(day).sea + ledger.tally(day).dock == counted(requirement, record, day)
  claim ledger.tally(day).dock + ledger.tally(day).dock_over_cap
    == in_window(requirement, record, day).dock
  claim ledger.tally(day).lacking
    == max(requirement.days * points_per_day - counted(requirement, record, day), 0)

  from = window_start(requirement, day)
  sums_are_right(ledger, requirement, record, from)
  sums_are_right(ledger, requirement, record, day + 1)
  earned_by_difference(requirement, record, ledger.first, from, day + 1)
}

pub proof fn share_is_right(
  ledger: Ledger,
  requirement: Requirement,
  record: [DayAboard],
  today: DayNumber,
  day: DayNumber,
) {
  require ledger.is_of(requirement, record)
  claim ledger.credit_on(day) == best_credit(requirement, record, day)
  claim ledger.share(day, today) == due_share(requirement, record, today, day)
  claim ledger.is_in_window(day, today) or due_share(requirement, record, today, day) == Credit {}

  from = window_start(requirement, today)

  // A day's credit is the difference of the running totals on either side of it.
  earned_by_difference(requirement, record, ledger.first, day, day + 1)

  // The cap that's used up before it is their difference from the window's start.
  if from <= day {
    earned_by_difference(requirement, record, ledger.first, from, day)
  }
}

// The dates' shares add up to the count.
pub proof fn shares_add_up(
  requirement: Requirement,
  record: [DayAboard],
  today: Int,
  from: Int,
  to: Int,
) {
  require from <= to, from <= window_start(requirement, today)
  decreases to - from

  spec points = earned(requirement, record, window_start(requirement, today), min(to, today + 1))
  claim range_list(from, to).sum(day => due_share(requirement, record, today, day).sea)
    == points.sea
  claim range_list(from, to).sum(day => due_share(requirement, record, today, day).dock)
    == min(points.dock, requirement.dock_cap_days * points_per_day)

  if from < to { shares_add_up(requirement, record, today, from, to - 1) }
}

// Ashore, days can only drop out of the window.
pub proof fn never_grows_ashore(
  requirement: Requirement,
  record: [DayAboard],
  last: DayNumber,
  day: Int,
) {
  require last <= day, every aboard in record { aboard.day <= last }
  claim counted(requirement, record, day) <= counted(requirement, record, last)

  (was, now) = (window_start(requirement, last), window_start(requirement, day))
  earned_splits(requirement, record, was, now, day + 1)
  earned_splits(requirement, record, was, last + 1, day + 1)
  nothing_ashore(requirement, record, last + 1, day + 1)
}

// That's so of sea time and of dock time, on any one day that has no record.
pub proof fn one_day_ashore(requirement: Requirement, record: [DayAboard], day: Int) {
  require day > first_date, every aboard in record { aboard.day != day }
  claim in_window(requirement, record, day).sea <= in_window(requirement, record, day - 1).sea
  claim in_window(requirement, record, day).dock <= in_window(requirement, record, day - 1).dock

  (was, now) = (window_start(requirement, day - 1), window_start(requirement, day))
  earned_splits(requirement, record, was, now, day + 1)
}

// Once the window has passed the last day aboard, the total no longer changes.
pub proof fn settles_ashore(
  requirement: Requirement,
  record: [DayAboard],
  last: DayNumber,
  settled: Int,
  day: Int,
) {
  require last + (requirement.window_days else 0) <= settled <= day
  require every aboard in record { aboard.day <= last }
  claim counted(requirement, record, day) == counted(requirement, record, settled)

  if requirement.window_days is none {
    earned_splits(requirement, record, first_date, settled + 1, day + 1)
    nothing_ashore(requirement, record, settled + 1, day + 1)
  }
}

// Records that have no date in common earn the sum of what each does.
pub proof fn earned_adds_up(
  requirement: Requirement,
  a: [DayAboard],
  b: [DayAboard],
  from: Int,
  to: Int,
) {
  require every one in a {
    every other in b { one.day != other.day }
  }

  decreases to - from
  claim earned(requirement, a + b, from, to).sea
    == earned(requirement, a, from, to).sea + earned(requirement, b, from, to).sea
  claim earned(requirement, a + b, from, to).dock
    == earned(requirement, a, from, to).dock + earned(requirement, b, from, to).dock

  if from < to {
    earned_adds_up(requirement, a, b, from, to - 1)
    if b.any(aboard => aboard.day == to - 1) {
      prove best_credit(requirement, a + b, to - 1) == best_credit(requirement, b, to - 1)
    } else {
      prove best_credit(requirement, a + b, to - 1) == best_credit(requirement, a, to - 1)
    }
  }
}

// A count goes by which days are in the record, and not by their order or by how often each is.
pub proof fn counts_alike(requirement: Requirement, a: [DayAboard], b: [DayAboard], day: Int) {
  require every aboard: DayAboard { a.has(aboard) == b.has(aboard) }
  claim counted(requirement, a, day) == counted(requirement, b, day)

  earns_alike(requirement, a, b, window_start(requirement, day), day + 1)
}

proof fn earns_alike(requirement: Requirement, a: [DayAboard], b: [DayAboard], from: Int, to: Int) {
  require every aboard: DayAboard { a.has(aboard) == b.has(aboard) }
  decreases to - from
  claim earned(requirement, a, from, to) == earned(requirement, b, from, to)

  if from < to {
    earns_alike(requirement, a, b, from, to - 1)
    prove best_credit(requirement, a, to - 1) == best_credit(requirement, b, to - 1)
  }
}
