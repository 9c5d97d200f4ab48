// Plans the rotation of an engineer's options that brings her closest to a certificate, soonest.
part of plans

pub data Rotation {
  today: Date,
  leave_days: Int,
  posting_ids: List<Int>,
  closest_on: Date,
  lacking_days: List<Days>,  // On `closest_on`, for each requirement.
  ready_on: Date?,
  ready_until: Date?,
  too_close_posting_ids: List<Int>,
}

pub Rotation is Json { writes_null = true }

// ## What the answer should be

spec fn is_aboard(posting: Posting, day: Int) -> Bool {
  posting.first_day.day_number() <= day <= posting.last_day.day_number()
}

spec fn is_leave(option: Posting, leave_days: Int, day: Int) -> Bool {
  (first, last) = (option.first_day.day_number(), option.last_day.day_number())
  first - leave_days <= day < first or last < day <= last + leave_days
}

spec fn is_busy(career: Career, ended: [Posting], day: Int) -> Bool {
  (any period in career.periods { period.state is :pending | :attested and covers(period, day) })
    or any posting in career.postings + ended { posting.is_confirmed and is_aboard(posting, day) }
}

spec fn has_its_leave(option: Posting, career: Career, ended: [Posting], leave_days: Int) -> Bool {
  every day: Int {
    not (is_leave(option, leave_days, day) and is_busy(career, ended, day))
  }
}

// Whether `a` comes first, and neither has a day of the other or of its leave.
spec fn can_precede(a: Posting, b: Posting, leave_days: Int) -> Bool {
  a.first_day <= b.first_day and every day: Int {
    not (is_aboard(a, day) and (is_aboard(b, day) or is_leave(b, leave_days, day)))
      and not (is_aboard(b, day) and is_leave(a, leave_days, day))
  }
}

// Whether these positions in `options` are a rotation, in order of date.
spec fn is_rotation(taken: [Size], options: [Posting], leave_days: Int) -> Bool {
  (every at in taken { at < options.size }) and every j in 0..taken.size {
    every i in 0..j {
      can_precede(options[taken[i]], options[taken[j]], leave_days)
    }
  }
}

spec fn posted_days_at(career: Career, options: [Posting], at: Int, today: Int) -> [DayAboard] {
  if 0 <= at < options.size { posted_days(career, options[at], today) } else { [] }
}

spec fn with_options(career: Career, options: [Posting], taken: [Size], today: Int) -> [DayAboard] {
  as_confirmed(career, today) + taken.flat_map(at => posted_days_at(career, options, at, today))
}

// The options that the forecast tries and that aren't too close, in the order planned.
spec fn Rotation.options(self, career: Career, ended: [Posting]) -> [Posting] {
  open_options(career, @today.day_number())
    .filter(option => has_its_leave(option, career, ended, @leave_days))
}

spec fn Rotation.dates(self) -> Outcome {
  Outcome { posting_id: none, ready_on: @ready_on, ready_until: @ready_until }
}

// Whether `taken` is a rotation, and every figure is that rotation's.
spec fn Rotation.shows(
  self,
  taken: [Size],
  career: Career,
  ended: [Posting],
  requirements: [Requirement],
) -> Bool {
  (options, today) = (@options(career, ended), @today.day_number())
  record = with_options(career, options, taken, today)
  is_rotation(taken, options, @leave_days)
    and @posting_ids.size == taken.size
    and (every i in 0..taken.size { @posting_ids[i] == options[taken[i]].id })
    and @closest_on >= @today
    and @lacking_days.size == requirements.size
    and (every i in 0..requirements.size {
      @lacking_days[i].units == ledger.lacks(requirements[i], record, @closest_on.day_number())
    })
    and @dates().has_dates_of(requirements, record, today)
    and @too_close_posting_ids
      == open_options(career, today)
        .filter(option => not has_its_leave(option, career, ended, @leave_days))
        .map(option => option.id)
}

// Whether `taken` on `closest_on` comes before `other` on `day`, or is the same.
spec fn Rotation.is_no_worse(
  self,
  taken: [Size],
  other: [Size],
  day: Int,
  career: Career,
  ended: [Posting],
  requirements: [Requirement],
) -> Bool {
  (options, today, closest) =
    (@options(career, ended), @today.day_number(), @closest_on.day_number())
  ours = ledger.lacks_in_all(requirements, with_options(career, options, taken, today), closest)
  theirs = ledger.lacks_in_all(requirements, with_options(career, options, other, today), day)
  if ours != theirs { return ours < theirs }
  if closest != day { return closest < day }
  if taken.size != other.size { return taken.size < other.size }
  search.is_planned_first(taken, other, options.size)
}

// The routes refuse a period that ends after today.
spec fn is_attested_by(career: Career, today: Int) -> Bool {
  every period in career.periods {
    period.state != :attested or period.last_day.day_number() <= today
  }
}

spec fn Rotation.is_best(
  self,
  taken: [Size],
  career: Career,
  ended: [Posting],
  requirements: [Requirement],
) -> Bool {
  @shows(taken, career, ended, requirements) and every other: [Size], day: Int {
    if is_attested_by(career, @today.day_number())
        and is_rotation(other, @options(career, ended), @leave_days)
        and day >= @today.day_number() {
      @is_no_worse(taken, other, day, career, ended, requirements)
    }
  }
}

// ## The rotation

// `ended` has the confirmed postings that have ended, which a career leaves out.
pub fn rotation(
  career: Career,
  ended: [Posting],
  requirements: [Requirement],
  leave_days: LeaveDays,
  today: Date,
) -> Rotation {
  claim result.today == today and result.leave_days == leave_days
  claim any taken: [Size] { result.is_best(taken, career, ended, requirements) }

  day = today.day_number()
  Plans { options, option_days, expected, .. } = Plans(career, career.attested_days(), day)
  busy = busy_spans(career, ended)
  var usable = List<Posting>(), searched = List<search.Option>(), too_close = List<Posting>()
  for at, option in options {
    invariant usable == options[..at].filter(each => has_its_leave(each, career, ended, leave_days))
    invariant too_close
      == options[..at].filter(each => not has_its_leave(each, career, ended, leave_days))
    invariant are_made_from(searched, usable, career, day)

    if is_too_close(option, busy, leave_days) {
      too_close.push(option)
    } else {
      usable.push(option)
      searched.push(search.Option { span: option.span(), days: option_days[at] })
    }
  }

  problem = Search { requirements, record: expected, options: searched, leave_days, today: day }
  best = problem.best()

  // The reply's figures are counted as a forecast's are, and not taken from the search.
  record = problem.days_with(best.taken)
  dates = outcome(none, forecast.first_spell(requirements, record, day))
  shown = Rotation {
    today,
    leave_days,
    posting_ids: best.taken.map(at => usable[at].id),
    closest_on: Date.from_day_number(best.day),
    lacking_days: requirements.map(
      each => fields.days(ledger.tally(each, record, best.day).lacking)
    ),
    ready_on: dates.ready_on,
    ready_until: dates.ready_until,
    too_close_posting_ids: too_close.map(option => option.id),
  }

  prove usable == shown.options(career, ended)
  prove is_search_for(problem, career, usable)
  proof is_same_rotation(problem, career, usable, best.taken)
  prove record == with_options(career, usable, best.taken, day)
  prove shown.shows(best.taken, career, ended, requirements)
  proof beats_every_other(shown, problem, best, career, ended)
  shown
}

// The times that can't be leave.
fn busy_spans(career: Career, ended: [Posting]) -> List<Span> {
  claim every day: Int {
    result.any(span => span.has(day)) == is_busy(career, ended, day)
  }

  confirmed = (career.postings + ended).filter(posting => posting.is_confirmed)
  career.periods.filter(Period.stands).map(Period.span) + confirmed.map(Posting.span)
}

// She needs leave on the days just before an option, and on those just after it.
fn is_too_close(option: Posting, busy: [Span], leave_days: LeaveDays) -> Bool {
  claim result == any day: Int {
    is_leave(option, leave_days, day) and busy.any(span => span.has(day))
  }

  Span { first, last } = option.span()
  is_busy_in(busy, first - leave_days, first - 1) or is_busy_in(busy, last + 1, last + leave_days)
}

fn is_busy_in(busy: [Span], first: Int, last: Int) -> Bool {
  claim result == any day: Int { first <= day <= last and busy.any(span => span.has(day)) }

  busy.any(span => span.meets(first, last))
}

// ## Proofs

// Whether it searches these options of hers, and no others.
spec fn is_search_for(problem: Search, career: Career, options: [Posting]) -> Bool {
  problem.record == as_confirmed(career, problem.today)
    and are_made_from(problem.options, options, career, problem.today)
    and every option in options { not clashes(career, option) }
}

// Whether each of the search's options has its own posting's span, and the days that it would add.
spec fn are_made_from(
  searched: [search.Option],
  postings: [Posting],
  career: Career,
  today: Int,
) -> Bool {
  searched.size == postings.size and every at in 0..postings.size {
    searched[at].span.first == postings[at].first_day.day_number()
      and searched[at].span.last == postings[at].last_day.day_number()
      and searched[at].days == posted_days(career, postings[at], today)
  }
}

proof fn beats_every_other(
  shown: Rotation,
  problem: Search,
  best: Choice,
  career: Career,
  ended: [Posting],
) {
  require is_search_for(problem, career, shown.options(career, ended)), problem.is_best(best)
  require shown.shows(best.taken, career, ended, problem.requirements)
  require shown.leave_days == problem.leave_days, shown.today.day_number() == problem.today
  require shown.closest_on.day_number() == best.day
  claim shown.is_best(best.taken, career, ended, problem.requirements)

  spec options = shown.options(career, ended)
  is_same_rotation(problem, career, options, best.taken)
  prove every other: [Size], day: Int {
    if is_attested_by(career, problem.today)
        and is_rotation(other, options, problem.leave_days)
        and day >= problem.today {
      shown.is_no_worse(best.taken, other, day, career, ended, problem.requirements)
    }
  } by {
    is_same_rotation(problem, career, options, other)
    lacks_the_same(problem, career, options, other, day)
    lacks_the_same(problem, career, options, best.taken, best.day)
  }
}

proof fn precedes_by_gap(a: Posting, b: Posting, leave_days: LeaveDays) {
  require a.first_day <= a.last_day, b.first_day <= b.last_day
  claim can_precede(a, b, leave_days)
    == (a.last_day.day_number() + leave_days < b.first_day.day_number())

  prove is_aboard(b, b.first_day.day_number())
}

proof fn is_same_rotation(problem: Search, career: Career, options: [Posting], taken: [Size]) {
  require is_search_for(problem, career, options)
  claim problem.is_rotation(taken) == is_rotation(taken, options, problem.leave_days)
  claim problem.record_with(taken) == with_options(career, options, taken, problem.today)

  prove every at in taken {
    problem.days_of(at) == posted_days_at(career, options, at, problem.today)
  }

  prove every a in 0..options.size {
    every b in 0..options.size {
      can_precede(options[a], options[b], problem.leave_days)
        == (problem.options[a].span.last + problem.leave_days < problem.options[b].span.first)
    }
  } by {
    precedes_by_gap(options[a], options[b], problem.leave_days)
  }
}

proof fn lacks_the_same(
  problem: Search,
  career: Career,
  options: [Posting],
  taken: [Size],
  day: Int,
) {
  require is_search_for(problem, career, options), is_attested_by(career, problem.today)
  require problem.is_rotation(taken)
  claim problem.lacks(taken, day)
    == ledger.lacks_in_all(problem.requirements, problem.record_with(taken), day)

  prove every at in 0..options.size {
    every added in problem.options[at].days {
      every aboard in problem.record { aboard.day != added.day }
    }
  } by {
    adds_new_dates(career, options[at], problem.today)
  }

  search.lacks_is_counted(problem, taken, day)
}

proof fn adds_new_dates(career: Career, option: Posting, today: Int) {
  require is_attested_by(career, today), not clashes(career, option)
  claim every added in posted_days(career, option, today) {
    every aboard in as_confirmed(career, today) { aboard.day != added.day }
  }

  prove every aboard in as_confirmed(career, today) {
    not is_aboard(option, aboard.day) or (aboard.day <= today and not is_blank(career, aboard.day))
  } by {
    what_is_taken(career, today, aboard)
  }
}
