// Finds the best rotation of some options, exactly. No two options in a rotation share a day, so
// what they earn in a window is the sum of what each does, and only the dock cap isn't additive.
//
// Twenty options have up to a million rotations, which is too many to try on every day. But taking
// another option never makes anyone lack more. So the day is found among the rotations that have no
// room for another, of which there are at most 1,458, and all the rest are only tried on that day.
part search_proofs

import time { DayNumber }
import ./credit { DayAboard, Requirement, points_per_day }
import ./history { Span }
import ./ledger { Ledger, in_window }

pub type LeaveDays = Int where 0 <= it <= 365

// An unconfirmed posting, as the search sees it. `days` are those that it would add to the record.
pub data Option { span: Span, days: List<DayAboard> } where days.all(aboard => span.has(aboard.day))

pub data Search {
  requirements: List<Requirement>,
  record: List<DayAboard>,  // What counts whichever options are taken.
  options: List<Option>,    // In the order planned.
  leave_days: LeaveDays,
  today: DayNumber,
}

// A rotation and a day. `taken` has positions in `options`, in order of date, and `lacking` is in
// points, added up over the requirements.
pub data Choice { taken: List<Size>, day: DayNumber, lacking: Int }

// ## What the answer should be

// Whether these are options, each of which ends, and has its leave, before the later ones begin.
pub spec fn Search.is_rotation(self, taken: [Size]) -> Bool {
  (every at in taken { at < @options.size }) and every j in 0..taken.size {
    every i in 0..j {
      @options[taken[i]].span.last + @leave_days < @options[taken[j]].span.first
    }
  }
}

pub spec fn Search.days_of(self, at: Int) -> [DayAboard] {
  if 0 <= at < @options.size { @options[at].days } else { [] }
}

// The points that one requirement's window has if these options are taken, before the dock cap.
pub spec fn Search.sea(self, requirement: Requirement, taken: [Size], day: Int) -> Int {
  in_window(requirement, @record, day).sea
    + taken.sum(at => in_window(requirement, @days_of(at), day).sea)
}

pub spec fn Search.dock(self, requirement: Requirement, taken: [Size], day: Int) -> Int {
  in_window(requirement, @record, day).dock
    + taken.sum(at => in_window(requirement, @days_of(at), day).dock)
}

pub spec fn Search.short_of(self, requirement: Requirement, taken: [Size], day: Int) -> Int {
  dock = min(@dock(requirement, taken, day), requirement.dock_cap_days * points_per_day)
  max(requirement.days * points_per_day - @sea(requirement, taken, day) - dock, 0)
}

pub spec fn Search.lacks(self, taken: [Size], day: Int) -> Int {
  @requirements.sum(requirement => @short_of(requirement, taken, day))
}

pub spec fn takes(taken: [Size], at: Int) -> Bool {
  any each in taken { each == at }
}

// Whether `a` has the first of the positions before `end` that isn't in both, if there is one.
pub spec fn is_planned_first(a: [Size], b: [Size], end: Int) -> Bool {
  every at in 0..end {
    if takes(b, at) and not takes(a, at) {
      any earlier in 0..at { takes(a, earlier) and not takes(b, earlier) }
    }
  }
}

pub spec fn Search.record_with(self, taken: [Size]) -> [DayAboard] {
  @record + taken.flat_map(at => @days_of(at))
}

// Whether it's a rotation and a day that she could choose, with what she would then lack.
pub spec fn Search.allows(self, choice: Choice) -> Bool {
  @is_rotation(choice.taken)
    and choice.day >= @today
    and choice.lacking == @lacks(choice.taken, choice.day)
}

// Whether `best` comes before that other rotation and day, or is the same.
pub spec fn Search.is_no_worse(self, best: Choice, other: [Size], day: Int) -> Bool {
  if best.lacking != @lacks(other, day) { return best.lacking < @lacks(other, day) }
  if best.day != day { return best.day < day }
  if best.taken.size != other.size { return best.taken.size < other.size }
  is_planned_first(best.taken, other, @options.size)
}

pub spec fn Search.is_best(self, best: Choice) -> Bool {
  @allows(best) and every other: [Size], day: Int {
    if @is_rotation(other) and day >= @today { @is_no_worse(best, other, day) }
  }
}

// ## The search

// It first finds the least that she could lack, and the earliest day for that. Then it breaks the
// ties among the rotations that do as well on that day.
type Goal = find_day | break_ties

// The points in one requirement's window, before the dock cap.
data Earned { sea: Int, dock: Int }

// What each option would add toward each requirement, in the windows that end with `day`.
data Gains { day: DayNumber, of_option: List<List<Earned>> }

pub fn Search.best(self) -> Choice {
  claim @is_best(result)

  ledgers = @ledgers_of(@record)
  option_ledgers = @options.map(option => @ledgers_of(option.days))
  var best = Choice { taken: [], day: @today, lacking: @lacking(@earned_on(ledgers, @today)) }

  days = @days_to_try()
  for day in days { @try_day(ledgers, option_ledgers, day, :find_day, edit best) }

  spec found = best
  @try_day(ledgers, option_ledgers, best.day, :break_ties, edit best)
  prove every other: [Size], day: Int {
    if @is_rotation(other) and day >= @today { @is_no_worse(best, other, day) }
  } by {
    no_day_is_missed(self, found, days, other, day)
    settles_ties(self, found, best, other, day)
  }

  best
}

pub fn Search.days_with(self, taken: [Size]) -> List<DayAboard> {
  claim result == @record_with(taken)

  @record + taken.flat_map(at => @options[at].days)
}

// After today, only a day aboard can leave her closer than the day before did.
fn Search.days_to_try(self) -> List<DayNumber> {
  claim @are_enough(result)
  claim every day in result { day >= @today }

  aboard = @record + @options.flat_map(option => option.days)
  prove every option in @options {
    every each in option.days { aboard.has(each) }
  }

  Set.of([@today] + aboard.map(each => each.day).filter(day => day > @today)).keys()
}

fn Search.ledgers_of(self, days: [DayAboard]) -> List<Ledger> {
  claim @are_ledgers(result, days)

  @requirements.map(requirement => Ledger(requirement, days))
}

fn Search.earned_on(self, ledgers: [Ledger], day: DayNumber) -> List<Earned> {
  claim every days: [DayAboard] {
    if @are_ledgers(ledgers, days) { @is_earned_by(result, days, day) }
  } by {
    prove every i in 0..ledgers.size {
      result[i].sea == in_window(@requirements[i], days, day).sea
        and result[i].dock == in_window(@requirements[i], days, day).dock
    } by {
      ledger.tally_is_right(ledgers[i], @requirements[i], days, day)
    }
  }

  ledgers.map(each => {
    tally = each.tally(day)
    Earned { sea: tally.sea, dock: tally.dock + tally.dock_over_cap }
  })
}

fn Search.lacking(self, earned: [Earned]) -> Int {
  claim result == @lacking_from(earned, @requirements.size)

  var total = 0
  for at, requirement in @requirements {
    dock = min(earned[at].dock, requirement.dock_cap_days * points_per_day)
    total += max(requirement.days * points_per_day - earned[at].sea - dock, 0)
  }

  total
}

fn Search.try_day(
  self,
  ledgers: [Ledger],
  option_ledgers: [List<Ledger>],
  day: DayNumber,
  goal: Goal,
  edit best: Choice,
) {
  proved require @allows(best) and day >= @today and @are_ledgers(ledgers, @record)
  proved require option_ledgers.size == @options.size
    and every at in 0..@options.size { @are_ledgers(option_ledgers[at], @options[at].days) }
  claim @allows(best) and @is_at_least(best, old best)
  claim @has_tried(best, [], ledger.first_date, day, goal)

  gains = Gains { day, of_option: option_ledgers.map(each => @earned_on(each, day)) }
  var taken = List<Size>()
  @explore(gains, edit taken, @earned_on(ledgers, day), ledger.first_date, goal, edit best)
}

// Tries `taken`, and the rotations that go on from it with options that begin on `from` or later.
// To find the day, it leaves out those with a gap that has room for another option.
// allow(may-not-terminate): each call takes an option that's later than the one before.
fn Search.explore(
  self,
  gains: Gains,
  edit taken: List<Size>,
  earned: [Earned],
  from: Int,
  goal: Goal,
  edit best: Choice,
) {
  proved require @allows(best) and gains.day >= @today and @are_gains(gains)
  proved require @is_free_from(taken, from) and @is_earned_with(earned, taken, gains.day)
  claim taken == old taken and @allows(best) and @is_at_least(best, old best)
  claim @has_tried(best, taken, from, gains.day, goal)

  spec start = taken
  spec given = best
  lacking = @lacking(earned)
  proof lacking_is_right(self, earned, taken, gains.day)
  if lacking <= best.lacking {
    here = Choice { taken, day: gains.day, lacking }
    if @beats(here, best) { best = here }
  }

  until = match goal {
    :find_day => min(gains.day, @first_free(from) else gains.day)
    :break_ties => gains.day
  }

  for at, option in @options {
    invariant taken == start and @allows(best) and @is_at_least(best, given)

    // All that goes on with one of the options so far has been tried.
    invariant @has_tried_next(best, taken, from, until, at, gains.day, goal)

    spec before = best
    if from <= option.span.first <= until {
      more = added(earned, gains.of_option[at])
      proof takes_one_more(self, gains, taken, from, at, earned, more)
      taken.push(at)
      @explore(gains, edit taken, more, option.span.last + @leave_days + 1, goal, edit best)
      _ = taken.pop()
    }

    proof improving_keeps_tried(self, before, best, start, from, until, at, gains.day, goal)
  }

  proof has_tried_the_rest(self, best, taken, from, until, gains.day, goal)
}

// The soonest that she could finish an option that begins on `from` or later, and its leave.
fn Search.first_free(self, from: Int) -> Int? {
  claim if result is some(day) { @fits_by(from, day) }

  var soonest: Int? = none
  for option in @options {
    end = option.span.last + @leave_days
    if option.span.first >= from { soonest = min(end, soonest else end) }
  }

  soonest
}

fn added(a: [Earned], b: [Earned]) -> List<Earned> {
  List.filled_by(a.size, at => Earned { sea: a[at].sea + b[at].sea, dock: a[at].dock + b[at].dock })
}

fn Search.beats(self, a: Choice, b: Choice) -> Bool {
  claim result == not @is_at_least(b, a)

  if a.lacking != b.lacking { return a.lacking < b.lacking }
  if a.day != b.day { return a.day < b.day }
  if a.taken.size != b.taken.size { return a.taken.size < b.taken.size }
  proof weight_is_order(b.taken, a.taken, @options.size)
  for at in 0..@options.size {
    invariant every earlier in 0..at { a.taken.has(earlier) == b.taken.has(earlier) }

    if a.taken.has(at) != b.taken.has(at) { return a.taken.has(at) }
  }

  false
}
