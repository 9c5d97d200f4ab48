// Proves that the search misses no rotation and no day, though it tries few of them.
part of search

// ## What the search keeps

spec fn Search.are_ledgers(self, ledgers: [Ledger], days: [DayAboard]) -> Bool {
  ledgers.size == @requirements.size
    and every i in 0..ledgers.size { ledgers[i].is_of(@requirements[i], days) }
}

spec fn Search.is_earned_by(self, earned: [Earned], days: [DayAboard], day: Int) -> Bool {
  earned.size == @requirements.size and every i in 0..earned.size {
    earned[i].sea == in_window(@requirements[i], days, day).sea
      and earned[i].dock == in_window(@requirements[i], days, day).dock
  }
}

spec fn Search.are_gains(self, gains: Gains) -> Bool {
  gains.of_option.size == @options.size and every at in 0..@options.size {
    @is_earned_by(gains.of_option[at], @options[at].days, gains.day)
  }
}

spec fn Search.is_earned_with(self, earned: [Earned], taken: [Size], day: Int) -> Bool {
  earned.size == @requirements.size and every i in 0..earned.size {
    earned[i].sea == @sea(@requirements[i], taken, day)
      and earned[i].dock == @dock(@requirements[i], taken, day)
  }
}

// What's lacking toward the first `count` requirements.
spec fn Search.lacking_from(self, earned: [Earned], count: Int) -> Int {
  decreases count

  requirement = @requirements.get(count - 1) else return 0
  last = earned.get(count - 1) else return 0
  dock = min(last.dock, requirement.dock_cap_days * points_per_day)
  @lacking_from(earned, count - 1) + max(requirement.days * points_per_day - last.sea - dock, 0)
}

// Whether it's a rotation that's over, with its leave, before `from`.
spec fn Search.is_free_from(self, taken: [Size], from: Int) -> Bool {
  @is_rotation(taken) and every at in taken { @options[at].span.last + @leave_days < from }
}

proof fn lacking_is_right(search: Search, earned: [Earned], taken: [Size], day: Int) {
  require search.is_earned_with(earned, taken, day)
  claim search.lacking_from(earned, search.requirements.size) == search.lacks(taken, day)
}

proof fn takes_one_more(
  search: Search,
  gains: Gains,
  taken: [Size],
  from: Int,
  at: Size,
  earned: [Earned],
  more: [Earned],
) {
  require search.are_gains(gains), at < search.options.size, from <= search.options[at].span.first
  require search.is_free_from(taken, from), search.is_earned_with(earned, taken, gains.day)
  require more.size == earned.size and every i in 0..more.size {
    more[i].sea == earned[i].sea + gains.of_option[at][i].sea
      and more[i].dock == earned[i].dock + gains.of_option[at][i].dock
  }

  claim search.is_free_from(taken + [at], search.options[at].span.last + search.leave_days + 1)
  claim search.is_earned_with(more, taken + [at], gains.day)
}

// ## The order of choices

// A number with a bit for each position before `end`, of which the first is the highest.
spec fn weight(taken: [Size], end: Int) -> Int {
  decreases end

  if end <= 0 {
    0
  } else {
    2 * weight(taken, end - 1) + if takes(taken, end - 1) { 1 } else { 0 }
  }
}

proof fn weight_is_order(a: [Size], b: [Size], end: Int) {
  decreases end
  claim (weight(a, end) == weight(b, end)) == every at in 0..end { takes(a, at) == takes(b, at) }
  claim (weight(a, end) >= weight(b, end)) == is_planned_first(a, b, end)
  claim if weight(a, end) > weight(b, end) {
    any at in 0..end { takes(a, at) and not takes(b, at) }
  }

  if end > 0 { weight_is_order(a, b, end - 1) }
}

// The same order as `is_no_worse`, in the form that the search's steps need. That one states the
// promise, so it counts what the other rotation lacks, and breaks the last tie as README.md says.
// This compares two choices by numbers alone, so it's plain that one improvement after another is
// still an improvement. `settles_ties` gets from this to the promise.
spec fn Search.is_at_least(self, a: Choice, b: Choice) -> Bool {
  if a.lacking != b.lacking { return a.lacking < b.lacking }
  if a.day != b.day { return a.day < b.day }
  if a.taken.size != b.taken.size { return a.taken.size < b.taken.size }
  weight(a.taken, @options.size) >= weight(b.taken, @options.size)
}

// Whether `best` is as close as that rotation is on that day, and as soon. To break ties, it
// has to win a tie too.
spec fn Search.covers(self, best: Choice, other: [Size], day: Int, goal: Goal) -> Bool {
  if best.lacking != @lacks(other, day) { return best.lacking < @lacks(other, day) }
  if best.day != day or goal == :find_day { return best.day <= day }
  if best.taken.size != other.size { return best.taken.size < other.size }
  weight(best.taken, @options.size) >= weight(other, @options.size)
}

// ## No rotation is missed

spec fn Search.begins_from(self, rest: [Size], from: Int) -> Bool {
  @is_rotation(rest) and every at in rest { from <= @options[at].span.first }
}

// Whether `best` covers every way of going on from `taken`.
spec fn Search.has_tried(
  self,
  best: Choice,
  taken: [Size],
  from: Int,
  day: Int,
  goal: Goal,
) -> Bool {
  every rest: [Size] {
    if @begins_from(rest, from) { @covers(best, taken + rest, day, goal) }
  }
}

// The same, for the ways whose next option is before position `end`, and begins by `until`.
spec fn Search.has_tried_next(
  self,
  best: Choice,
  taken: [Size],
  from: Int,
  until: Int,
  end: Int,
  day: Int,
  goal: Goal,
) -> Bool {
  every at: Size {
    if at < min(end, @options.size) and from <= @options[at].span.first <= until {
      @has_tried(best, taken + [at], @options[at].span.last + @leave_days + 1, day, goal)
    }
  }
}

// Whether some option fits in `from..=until`, with the leave after it.
spec fn Search.fits_by(self, from: Int, until: Int) -> Bool {
  any option in @options {
    from <= option.span.first and option.span.last + @leave_days <= until
  }
}

// What has been tried needn't be tried again when a better choice is found.
proof fn improving_keeps_tried(
  search: Search,
  before: Choice,
  best: Choice,
  taken: [Size],
  from: Int,
  until: Int,
  end: Int,
  day: Int,
  goal: Goal,
) {
  require search.has_tried_next(before, taken, from, until, end, day, goal)
  require search.is_at_least(best, before)
  claim search.has_tried_next(best, taken, from, until, end, day, goal)
}

proof fn has_tried_the_rest(
  search: Search,
  best: Choice,
  taken: [Size],
  from: Int,
  until: Int,
  day: Int,
  goal: Goal,
) {
  require search.covers(best, taken, day, :break_ties)
  require search.has_tried_next(best, taken, from, until, search.options.size, day, goal)
  require until == day or (goal == :find_day and search.fits_by(from, until))
  claim search.has_tried(best, taken, from, day, goal)

  prove every rest: [Size] {
    if search.begins_from(rest, from) { search.covers(best, taken + rest, day, goal) }
  } by {
    has_tried_one(search, best, taken, from, until, day, goal, rest)
  }
}

proof fn has_tried_one(
  search: Search,
  best: Choice,
  taken: [Size],
  from: Int,
  until: Int,
  day: Int,
  goal: Goal,
  rest: [Size],
) {
  require search.covers(best, taken, day, :break_ties), search.begins_from(rest, from)
  require search.has_tried_next(best, taken, from, until, search.options.size, day, goal)
  require until == day or (goal == :find_day and search.fits_by(from, until))
  claim search.covers(best, taken + rest, day, goal)

  if rest.is_empty() {
    // It's the rotation itself.
    prove taken + rest == taken
  } else if search.options[rest[0]].span.first <= until {
    // Its next option was tried.
    spec free = search.options[rest[0]].span.last + search.leave_days + 1
    prove search.begins_from(rest[1..], free)
  } else if until == day {
    // None of the rest has begun by that day.
    prove search.begins_from(rest, day + 1)
    later_options_add_nothing(search, taken, rest, day)
  } else if search.options.find_where(
    option => from <= option.span.first and option.span.last + search.leave_days <= until
  ) is some(filler) {
    // There's room for another option first, and that was tried with the same rest.
    prove search.covers(best, taken + [filler] + rest, day, goal)
    more_never_hurts(search, taken, filler, rest, day)
  }
}

proof fn later_options_add_nothing(search: Search, taken: [Size], rest: [Size], day: Int) {
  require search.begins_from(rest, day + 1)
  claim search.lacks(taken + rest, day) == search.lacks(taken, day)

  prove every requirement in search.requirements {
    search.short_of(requirement, taken + rest, day) == search.short_of(requirement, taken, day)
  } by {
    prove every at in rest {
      in_window(requirement, search.days_of(at), day) == ledger.Points { sea: 0, dock: 0 }
    } by {
      ledger.nothing_ashore(
        requirement,
        search.days_of(at),
        ledger.window_start(requirement, day),
        day + 1,
      )
    }
  }
}

proof fn more_never_hurts(search: Search, taken: [Size], at: Size, rest: [Size], day: Int) {
  claim search.lacks(taken + [at] + rest, day) <= search.lacks(taken + rest, day)

  prove every requirement in search.requirements {
    search.short_of(requirement, taken + [at] + rest, day)
      <= search.short_of(requirement, taken + rest, day)
  }
}

// ## No day is missed

// Whether they have today, and every later day that she might be aboard.
spec fn Search.are_enough(self, days: [DayNumber]) -> Bool {
  days.has(@today)
    and (every aboard in @record { aboard.day <= @today or days.has(aboard.day) })
    and every option in @options {
      every aboard in option.days { aboard.day <= @today or days.has(aboard.day) }
    }
}

proof fn no_day_is_missed(
  search: Search,
  best: Choice,
  days: [DayNumber],
  other: [Size],
  day: Int,
) {
  require search.are_enough(days), search.is_rotation(other), day >= search.today
  require every tried in days {
    search.has_tried(best, [], ledger.first_date, tried, :find_day)
  }

  decreases day - search.today
  claim search.covers(best, other, day, :find_day)

  if not days.any(tried => tried == day) {
    no_day_is_missed(search, best, days, other, day - 1)
    no_closer_ashore(search, other, day)
  }
}

proof fn no_closer_ashore(search: Search, taken: [Size], day: Int) {
  require day > ledger.first_date, every aboard in search.record { aboard.day != day }
  require every option in search.options {
    every aboard in option.days { aboard.day != day }
  }

  claim search.lacks(taken, day - 1) <= search.lacks(taken, day)

  prove every requirement in search.requirements {
    search.short_of(requirement, taken, day - 1) <= search.short_of(requirement, taken, day)
  } by {
    ledger.one_day_ashore(requirement, search.record, day)
    prove every at in taken {
      in_window(requirement, search.days_of(at), day).sea
          <= in_window(requirement, search.days_of(at), day - 1).sea
        and in_window(requirement, search.days_of(at), day).dock
          <= in_window(requirement, search.days_of(at), day - 1).dock
    } by {
      ledger.one_day_ashore(requirement, search.days_of(at), day)
    }
  }
}

// A rotation can only tie with `found` on its day, when all of them are tried.
proof fn settles_ties(search: Search, found: Choice, best: Choice, other: [Size], day: Int) {
  require search.is_rotation(other), search.covers(found, other, day, :find_day)
  require search.is_at_least(best, found),
    search.has_tried(best, [], ledger.first_date, found.day, :break_ties)
  claim search.is_no_worse(best, other, day)

  weight_is_order(best.taken, other, search.options.size)
}

// ## Adding up the options is counting the whole record

// If no option adds a date that the record has, then what's said to be lacking really is.
pub proof fn lacks_is_counted(search: Search, taken: [Size], day: Int) {
  require search.is_rotation(taken)
  require every option in search.options {
    every added in option.days {
      every aboard in search.record { aboard.day != added.day }
    }
  }

  claim search.lacks(taken, day)
    == ledger.lacks_in_all(search.requirements, search.record_with(taken), day)

  prove every requirement in search.requirements {
    search.short_of(requirement, taken, day)
      == ledger.lacks(requirement, search.record_with(taken), day)
  } by {
    options_add_up(search, requirement, taken, day)
  }
}

proof fn options_add_up(search: Search, requirement: Requirement, taken: [Size], day: Int) {
  require search.is_rotation(taken)
  require every option in search.options {
    every added in option.days {
      every aboard in search.record { aboard.day != added.day }
    }
  }

  decreases taken.size
  claim search.sea(requirement, taken, day)
    == in_window(requirement, search.record_with(taken), day).sea
  claim search.dock(requirement, taken, day)
    == in_window(requirement, search.record_with(taken), day).dock

  if taken.last() is some(last) {
    spec earlier = taken[..taken.size - 1]
    options_add_up(search, requirement, earlier, day)

    // The last option adds only new dates, since all the others' days come before it.
    prove every aboard in earlier.flat_map(at => search.days_of(at)) {
      aboard.day < search.options[last].span.first
    }

    ledger.earned_adds_up(
      requirement,
      search.record_with(earlier),
      search.days_of(last),
      ledger.window_start(requirement, day),
      day + 1,
    )
  }
}
