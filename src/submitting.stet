// Proves that submitting a confirmed posting's days so far, and having them attested, moves none of
// a forecast's dates.
part of plans

// Whether `after` is `before` with one more period, which is some of a confirmed posting's days so
// far, as they were posted. No period covered those dates, and nor does another confirmed posting.
spec fn adds_as_posted(
  before: Career,
  after: Career,
  posting: Posting,
  period: Period,
  today: Int,
) -> Bool {
  after.periods == before.periods + [period]
    and after.postings == before.postings
    and (every vessel_id: Int, rank: Rank, first: Date, last: Date {
      after.days_on(vessel_id, rank, first, last) == before.days_on(vessel_id, rank, first, last)
    })
    and before.postings.has(posting)
    and posting.is_confirmed
    and (every other in before.postings {
      not other.is_confirmed or other == posting or not share_a_day(posting, other)
    })
    and period.state is :pending | :attested
    and (period.vessel_id, period.rank) == (posting.vessel_id, posting.rank)
    and posting.first_day <= period.first_day
    and period.last_day <= posting.last_day
    and period.last_day.day_number() <= today
    and every day: Int { not covers(period, day) or is_blank(before, day) }
}

// Whether that period is pending or attested, each choice leaves them ready on just the same days.
pub proof fn submitting_moves_no_date(
  before: Career,
  after: Career,
  posting: Posting,
  period: Period,
  today: Int,
  requirements: [Requirement],
  day: Int,
) {
  require adds_as_posted(before, after, posting, period, today)
  claim is_ready(requirements, as_confirmed(after, today), day)
    == is_ready(requirements, as_confirmed(before, today), day)
  claim open_options(after, today) == open_options(before, today)
  claim every option in open_options(before, today) {
    is_ready(requirements, with_option(after, option, today), day)
      == is_ready(requirements, with_option(before, option, today), day)
  } by {
    ready_alike(
      requirements,
      with_option(after, option, today),
      with_option(before, option, today),
      day,
    )
  }

  prove every aboard: DayAboard {
    as_confirmed(after, today).has(aboard) == as_confirmed(before, today).has(aboard)
  } by {
    taken_alike(before, after, posting, period, today, aboard)
  }

  ready_alike(requirements, as_confirmed(after, today), as_confirmed(before, today), day)
}

// ## The record has the same days before and after

proof fn taken_alike(
  before: Career,
  after: Career,
  posting: Posting,
  period: Period,
  today: Int,
  aboard: DayAboard,
) {
  require adds_as_posted(before, after, posting, period, today)
  claim as_confirmed(after, today).has(aboard) == as_confirmed(before, today).has(aboard)

  what_is_taken(before, today, aboard)
  what_is_taken(after, today, aboard)
  part_of_stay(before, posting, period.first_day, period.last_day, aboard)
  spec is_new =
    before.days_on(period.vessel_id, period.rank, period.first_day, period.last_day).has(aboard)
  prove every state: State {
    is_submitted(after, state, aboard)
      == (is_submitted(before, state, aboard) or (state == period.state and is_new))
  }
}
