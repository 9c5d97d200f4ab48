// Tries an engineer's postings against some requirements. It assumes that service which is under
// way, or waiting for a chief, will be attested.
part record_proofs, rotation, rotation_promises, submitting

import json { Json }
import time { Date, DayNumber }
import ./career { Career, part_of_stay }
import ./credit { DayAboard, Rank, Requirement }
import ./fields { Days }
import ./forecast { Comparison, Spell, is_first_spell, is_ready }
import ./history { Span }
import ./ledger
import ./period_changes { State }
import ./periods { Period }
import ./postings { Posting }
import ./search { Choice, LeaveDays, Search }

// ## What should be tried

spec fn covers(period: Period, day: Int) -> Bool {
  period.first_day.day_number() <= day <= period.last_day.day_number()
}

spec fn is_attested(career: Career, day: Int) -> Bool {
  any period in career.periods { period.state == :attested and covers(period, day) }
}

// Whether no period covers the date, in any state or on any vessel.
spec fn is_blank(career: Career, day: Int) -> Bool {
  every period in career.periods { not covers(period, day) }
}

// The days that are waiting for a chief, apart from dates that are attested.
spec fn awaited_days(career: Career, today: Int) -> [DayAboard] {
  career.submitted(:pending)
    .filter(aboard => aboard.day <= today and not is_attested(career, aboard.day))
}

// A posting's days to come, and those of its days so far that no period covers.
spec fn posted_days(career: Career, posting: Posting, today: Int) -> [DayAboard] {
  career.days_on(posting.vessel_id, posting.rank, posting.first_day, posting.last_day)
    .filter(aboard => aboard.day > today or is_blank(career, aboard.day))
}

// What they don't have attested yet, but will if they take no option.
spec fn unattested(career: Career, today: Int) -> [DayAboard] {
  awaited_days(career, today) + career.postings.flat_map(posting => {
    if posting.is_confirmed { posted_days(career, posting, today) } else { [] }
  })
}

// The record if they take no option.
spec fn as_confirmed(career: Career, today: Int) -> [DayAboard] {
  career.attested() + unattested(career, today)
}

// How many of the dates so far are in that record without being attested.
spec fn assumed_dates(career: Career, today: Int) -> Int {
  ledger.dates_served(unattested(career, today), ledger.first_date, today + 1)
}

spec fn with_option(career: Career, option: Posting, today: Int) -> [DayAboard] {
  as_confirmed(career, today) + posted_days(career, option, today)
}

spec fn share_a_day(a: Posting, b: Posting) -> Bool {
  not (a.last_day < b.first_day or b.last_day < a.first_day)
}

// Whether the posting shares a day with one that's confirmed.
spec fn clashes(career: Career, posting: Posting) -> Bool {
  any other in career.postings { other.is_confirmed and share_a_day(posting, other) }
}

// Whether it's an option that hasn't sailed yet.
spec fn is_on_offer(posting: Posting, today: Int) -> Bool {
  not posting.is_confirmed and today <= posting.first_day.day_number()
}

spec fn open_options(career: Career, today: Int) -> [Posting] {
  career.postings.filter(posting => is_on_offer(posting, today) and not clashes(career, posting))
}

spec fn clashing_options(career: Career, today: Int) -> [Posting] {
  career.postings.filter(posting => is_on_offer(posting, today) and clashes(career, posting))
}

spec fn missed_options(career: Career, today: Int) -> [Posting] {
  career.postings.filter(posting => not posting.is_confirmed and not is_on_offer(posting, today))
}

// ## The plans

pub type Plans {
  pub readonly today: DayNumber,
  confirmed: List<Posting>,
  expected: List<DayAboard>,  // The attested days, the pending ones and the confirmed postings'.
  assumed_days: Int,
  options: List<Posting>,              // Those that are tried.
  option_days: List<List<DayAboard>>,  // What each of those would add to `expected`.
  // Options that share a day with a confirmed posting, and so aren't tried.
  clashing_ids: List<Int>,
  missed_ids: List<Int>,  // Options that began before today, which aren't tried either.
  pub readonly career: ProofOnly<Career>,
}
  claim @confirmed == @career.postings.filter(posting => posting.is_confirmed)
  claim @expected == as_confirmed(@career, @today)
  claim @assumed_days == assumed_dates(@career, @today)
  claim @options == open_options(@career, @today)
  claim @option_days
    == open_options(@career, @today).map(option => posted_days(@career, option, @today))
  claim @clashing_ids == clashing_options(@career, @today).map(option => option.id)
  claim @missed_ids == missed_options(@career, @today).map(option => option.id)

pub fn Plans.new(career: Career, attested: [DayAboard], today: DayNumber) -> Plans {
  proved require attested == career.attested()
  claim identical(result.career, career) and result.today == today

  confirmed = career.postings.filter(posting => posting.is_confirmed)
  var added = pending_added(career, attested, today), option_days = List<List<DayAboard>>()
  var options = List<Posting>(), clashing_ids = List<Int>(), missed_ids = List<Int>()
  for at, posting in career.postings {
    spec done = career.postings[..at]
    spec tried = done.filter(other => is_on_offer(other, today) and not clashes(career, other))

    invariant added
      == awaited_days(career, today) + done.flat_map(other => {
        if other.is_confirmed { posted_days(career, other, today) } else { [] }
      })

    invariant options == tried
    invariant option_days == tried.map(other => posted_days(career, other, today))
    invariant clashing_ids
      == done
        .filter(other => is_on_offer(other, today) and clashes(career, other))
        .map(other => other.id)

    if posting.is_confirmed {
      added.append(posting_added(career, posting, today))
    } else if posting.span().first < today {
      missed_ids.push(posting.id)
    } else if overlaps_any(posting, confirmed) {
      clashing_ids.push(posting.id)
    } else {
      options.push(posting)
      option_days.push(posting_added(career, posting, today))
    }
  }

  Plans {
    today,
    confirmed,
    expected: attested + added,
    assumed_days: count_dates(added, today),
    options,
    option_days,
    clashing_ids,
    missed_ids,
    career: proof_only(career),
  }
}

// A pending period can't improve on a date that's attested, or displace it.
fn pending_added(career: Career, attested: [DayAboard], today: DayNumber) -> List<DayAboard> {
  proved require attested == career.attested()
  claim result == awaited_days(career, today)

  dates = Set.of(attested.map(aboard => aboard.day))
  prove every day: DayNumber { dates.has(day) == is_attested(career, day) } by {
    attested_dates(career, day)
  }

  career.pending_days().filter(aboard => aboard.day <= today and not dates.has(aboard.day))
}

// A period says more about its dates than a plan does, even if it was rejected.
fn posting_added(career: Career, posting: Posting, today: DayNumber) -> List<DayAboard> {
  claim result == posted_days(career, posting, today)

  career.planned_days(posting)
    .filter(aboard => aboard.day > today or not career.has_period_on(aboard.day))
}

// How many different dates they have, up to and including `last`.
fn count_dates(days: [DayAboard], last: DayNumber) -> Int {
  claim result == ledger.dates_served(days, ledger.first_date, last + 1)

  dates = Set.of(days.map(aboard => aboard.day))
  proof counts_each_date(days, dates.keys(), last)
  dates.count(day => day <= last)
}

fn overlaps_any(posting: Posting, others: [Posting]) -> Bool {
  claim result == any other in others { share_a_day(posting, other) }

  span = posting.span()
  others.any(other => other.span().overlaps(span))
}

// `posting_id` is the option that's taken, or else the confirmed posting that covers `ready_on`.
// It's none if attested service is enough today, or if no confirmed posting covers that date.
pub data Outcome { posting_id: Int?, ready_on: Date?, ready_until: Date? }
pub Outcome is Json { writes_null = true }

pub data Forecast {
  soonest: Outcome,
  as_confirmed: Outcome,
  options: List<Outcome>,
  clashing_posting_ids: List<Int>,
  missed_posting_ids: List<Int>,
  // The dates so far that are taken from pending periods or a confirmed posting.
  assumed_days: Int,
}

// ## What the answer should be

// Whether its dates are those of the first run of ready days, for someone with this record.
spec fn Outcome.has_dates_of(
  self,
  requirements: [Requirement],
  record: [DayAboard],
  today: Int,
) -> Bool {
  is_first_spell(requirements, record, today, @spell())
    and (@ready_on is not none or @ready_until is none)
}

spec fn Outcome.spell(self) -> Spell? {
  @ready_on.map(first => Spell {
    first: first.day_number(),
    last: @ready_until.map(last => last.day_number()),
  })
}

// Whether it's what comes of taking no option.
spec fn Outcome.is_as_confirmed(
  self,
  career: Career,
  requirements: [Requirement],
  today: Int,
) -> Bool {
  if not @has_dates_of(requirements, as_confirmed(career, today), today) { return false }
  date = @ready_on else return @posting_id is none
  if is_ready(requirements, career.attested(), today) { return @posting_id is none }
  is_confirmed_on(@posting_id, career, date)
}

// Whether that's the id of a confirmed posting that covers the date, or none if there isn't one.
spec fn is_confirmed_on(posting_id: Int?, career: Career, date: Date) -> Bool {
  covering = career.postings.filter(
    posting => posting.is_confirmed and posting.first_day <= date <= posting.last_day
  )
  if posting_id is some(id) {
    any posting in covering { posting.id == id }
  } else {
    covering.is_empty()
  }
}

// Whether it names this option, and has this option's dates.
spec fn Outcome.is_of(
  self,
  option: Posting,
  career: Career,
  requirements: [Requirement],
  today: Int,
) -> Bool {
  @posting_id == option.id
    and @has_dates_of(requirements, with_option(career, option, today), today)
}

// Whether it's the outcome of one of their choices, and no other would make them ready earlier. In
// a tie, taking no option comes first, and then the one that was planned first.
pub spec fn Outcome.is_soonest(
  self,
  career: Career,
  requirements: [Requirement],
  today: Int,
) -> Bool {
  options = open_options(career, today)
  ready_day = @spell()?.first else ledger.last_date + 1
  is_none_earlier = every day in today..ready_day {
    not is_ready(requirements, as_confirmed(career, today), day) and every option in options {
      not is_ready(requirements, with_option(career, option, today), day)
    }
  }

  is_none_earlier
    and (@is_as_confirmed(career, requirements, today) or any at in 0..options.size {
      @is_of(options[at], career, requirements, today)
        and @ready_on is not none
        and not is_ready(requirements, as_confirmed(career, today), ready_day)
        and every earlier in 0..at {
          not is_ready(requirements, with_option(career, options[earlier], today), ready_day)
        }
    })
}

pub spec fn Forecast.is_of(self, career: Career, requirements: [Requirement], today: Int) -> Bool {
  options = open_options(career, today)
  @soonest.is_soonest(career, requirements, today)
    and @as_confirmed.is_as_confirmed(career, requirements, today)
    and @options.size == options.size
    and (every at in 0..options.size {
      @options[at].is_of(options[at], career, requirements, today)
    })
    and @clashing_posting_ids == clashing_options(career, today).map(posting => posting.id)
    and @missed_posting_ids == missed_options(career, today).map(posting => posting.id)
    and @assumed_days == assumed_dates(career, today)
}

// ## The forecast

fn outcome(posting_id: Int?, spell: Spell?) -> Outcome {
  claim result.posting_id == posting_id and result.spell() == spell
  claim result.ready_on is not none or result.ready_until is none

  Outcome {
    posting_id,
    ready_on: spell.map(found => Date.from_day_number(found.first)),
    ready_until: spell?.last.map(last => Date.from_day_number(last)),
  }
}

// `is_met` says whether attested service meets the requirements today.
pub fn Plans.forecast(self, requirements: [Requirement], is_met: Bool) -> Forecast {
  proved require is_met == is_ready(requirements, @career.attested(), @today)
  claim result.is_of(@career, requirements, @today)

  // Nobody is told to join a vessel that has left without them.
  claim if result.soonest.posting_id is some(id) {
    any posting in @career.postings {
      posting.id == id and (posting.is_confirmed or posting.first_day.day_number() >= @today)
    }
  }

  compared = forecast.compare(requirements, @expected, @option_days, @today)
  var planned = outcome(none, compared.planned)
  if not is_met and planned.ready_on is some(date) { planned.posting_id = @confirmed_on(date) }
  options = List.filled_by(@options.size, at => outcome(@options[at].id, compared.with_option[at]))
  soonest = if compared.best is some(at) { options[at] } else { planned }

  spec tried = open_options(@career, @today)
  prove planned.has_dates_of(requirements, as_confirmed(@career, @today), @today)
  prove planned.is_as_confirmed(@career, requirements, @today)
  prove every at in 0..tried.size {
    with_option(@career, tried[at], @today) == @expected + @option_days[at]
  }

  prove every at in 0..tried.size { options[at].is_of(tried[at], @career, requirements, @today) }
  prove soonest.spell() == compared.soonest()
  prove soonest.is_soonest(@career, requirements, @today)
  Forecast {
    soonest,
    as_confirmed: planned,
    options,
    clashing_posting_ids: @clashing_ids,
    missed_posting_ids: @missed_ids,
    assumed_days: @assumed_days,
  }
}

fn Plans.confirmed_on(self, date: Date) -> Int? {
  claim is_confirmed_on(result, @career, date)

  @confirmed.first_where(posting => posting.first_day <= date <= posting.last_day)?.id
}

// ## Proofs

proof fn counts_each_date(days: [DayAboard], dates: [DayNumber], last: Int) {
  require dates.all_distinct(day => day)
  require every day: DayNumber { dates.has(day) == days.any(aboard => aboard.day == day) }
  decreases last + 1 - ledger.first_date
  claim dates.count(day => day <= last) == ledger.dates_served(days, ledger.first_date, last + 1)

  if last >= ledger.first_date { counts_each_date(days, dates, last - 1) }
}

proof fn attested_dates(career: Career, day: Int) {
  claim career.attested().any(aboard => aboard.day == day) == is_attested(career, day)

  if career.periods.first_where(period => period.state == :attested and covers(period, day))
      is some(period) {
    spec days = career.days_on(period.vessel_id, period.rank, period.first_day, period.last_day)
    prove career.attested().has(days[day - period.first_day.day_number()])
  }
}
