// Proves what an engineer can rely on of the rotation that she's shown.
part of plans

// No other rotation would make her ready on an earlier day, or at all if hers doesn't.
pub proof fn no_rotation_is_sooner(
  shown: Rotation,
  taken: [Size],
  career: Career,
  ended: [Posting],
  requirements: [Requirement],
  other: [Size],
  day: DayNumber,
) {
  spec options = shown.options(career, ended)
  spec today = shown.today.day_number()

  require shown.is_best(taken, career, ended, requirements), is_attested_by(career, today)
  require is_rotation(other, options, shown.leave_days), day >= today
  require is_ready(requirements, with_options(career, options, other, today), day)

  claim shown.ready_on is some(date) and date.day_number() <= day

  lacks_nothing(requirements, with_options(career, options, other, today), day)
  lacks_nothing(
    requirements,
    with_options(career, options, taken, today),
    shown.closest_on.day_number(),
  )
}

// She's given dates just when she'd lack nothing, and is then ready on `closest_on`.
pub proof fn is_ready_when_closest(
  shown: Rotation,
  taken: [Size],
  career: Career,
  ended: [Posting],
  requirements: [Requirement],
) {
  spec today = shown.today.day_number()

  require shown.is_best(taken, career, ended, requirements), is_attested_by(career, today)

  claim (shown.ready_on is not none) == every days in shown.lacking_days { days.units == 0 }
  claim if shown.ready_on is some(date) { date.day_number() == shown.closest_on.day_number() }

  spec record = with_options(career, shown.options(career, ended), taken, today)
  spec closest = shown.closest_on.day_number()
  lacks_nothing(requirements, record, closest)
  if shown.ready_on is some(date) { lacks_nothing(requirements, record, date.day_number()) }
}

proof fn lacks_nothing(requirements: [Requirement], record: [DayAboard], day: Int) {
  claim ledger.lacks_in_all(requirements, record, day) >= 0
  claim (ledger.lacks_in_all(requirements, record, day) == 0) == is_ready(requirements, record, day)
}

// ## Confirming it

// Whether `after` is `before` with just those options confirmed.
spec fn confirms(before: Career, after: Career, options: [Posting], taken: [Size]) -> Bool {
  after.periods == before.periods
    and (every vessel_id: Int, rank: Rank, first: Date, last: Date {
      after.days_on(vessel_id, rank, first, last) == before.days_on(vessel_id, rank, first, last)
    })
    and after.postings.size == before.postings.size
    and every i, posting in before.postings {
      is_taken = any at in taken { options.get(at) == posting }
      after.postings[i] == Posting { ..posting, is_confirmed: posting.is_confirmed or is_taken }
    }
}

// Once the office confirms it, its dates are those of `as_confirmed`.
pub proof fn confirming_keeps_its_dates(
  shown: Rotation,
  taken: [Size],
  before: Career,
  after: Career,
  ended: [Posting],
  requirements: [Requirement],
) {
  spec options = shown.options(before, ended)
  spec today = shown.today.day_number()

  require shown.shows(taken, before, ended, requirements), confirms(before, after, options, taken)

  claim shown.dates().has_dates_of(requirements, as_confirmed(after, today), today)

  spec record = with_options(before, options, taken, today)
  prove every aboard: DayAboard {
    as_confirmed(after, today).has(aboard) == record.has(aboard)
  } by {
    confirmed_alike(before, after, options, taken, today, aboard)
  }

  prove every day: Int {
    is_ready(requirements, as_confirmed(after, today), day) == is_ready(requirements, record, day)
  } by {
    ready_alike(requirements, as_confirmed(after, today), record, day)
  }
}

proof fn confirmed_alike(
  before: Career,
  after: Career,
  options: [Posting],
  taken: [Size],
  today: Int,
  aboard: DayAboard,
) {
  require confirms(before, after, options, taken), every at in taken { at < options.size }
  require every option in options { before.postings.has(option) }
  claim as_confirmed(after, today).has(aboard)
    == with_options(before, options, taken, today).has(aboard)

  what_is_taken(before, today, aboard)
  what_is_taken(after, today, aboard)
  spec is_new = any at in taken {
    before.days_on(
      options[at].vessel_id,
      options[at].rank,
      options[at].first_day,
      options[at].last_day,
    ).has(aboard)
  }

  prove every state: State {
    is_submitted(after, state, aboard) == is_submitted(before, state, aboard)
  }

  prove is_posted(after, aboard) == (is_posted(before, aboard) or is_new)
  prove taken.flat_map(at => posted_days_at(before, options, at, today)).has(aboard)
    == (is_new and (aboard.day > today or is_blank(before, aboard.day)))
}
