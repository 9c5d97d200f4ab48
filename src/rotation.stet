// Plans the rotation of an engineer's options that brings her closest to a certificate, soonest.
part of plans

pub data Rotation {
  today: Date,
  leave_days: Int,
  posting_ids: List<Int>,
  closest_on: Date,
  lacking_days: List<Days>,  // On `closest_on`, for each requirement.
  ready_on: Date?,
  ready_until: Date?,
  too_close_posting_ids: List<Int>,
}

pub Rotation is Json { writes_null = true }

// `ended` has the confirmed postings that have ended, which a career leaves out.
pub fn rotation(
  career: Career,
  ended: [Posting],
  requirements: [Requirement],
  leave_days: LeaveDays,
  today: Date,
) -> Rotation {
  plans = Plans(career, career.attested_days(), today.day_number())
  busy = busy_spans(career, ended)
  usable = plans.options.filter(option => not is_too_close(option, busy, leave_days))
  offers = usable.map(option => Offer {
    span: Span(option.first_day, option.last_day),
    days: posting_added(career, option, plans.today),
  })

  search = Search { requirements, record: plans.expected, offers, leave_days, today: plans.today }
  best = search.best()

  // The reply's figures are counted as a forecast's are, and not taken from the search.
  record = plans.expected + best.taken.flat_map(at => offers[at].days)
  dates = outcome(none, forecast.first_spell(requirements, record, plans.today))
  Rotation {
    today,
    leave_days,
    posting_ids: best.taken.map(at => usable[at].id),
    closest_on: Date.from_day_number(best.day),
    lacking_days: requirements.map(
      each => fields.days(ledger.tally(each, record, best.day).lacking)
    ),
    ready_on: dates.ready_on,
    ready_until: dates.ready_until,
    too_close_posting_ids: plans.options
      .filter(option => is_too_close(option, busy, leave_days))
      .map(option => option.id),
  }
}

// The times that can't be leave.
fn busy_spans(career: Career, ended: [Posting]) -> List<Span> {
  periods = career.periods.filter(period => period.state is :pending | :attested)
  confirmed = (career.postings + ended).filter(posting => posting.is_confirmed)
  periods.map(period => Span(period.first_day, period.last_day))
    + confirmed.map(posting => Span(posting.first_day, posting.last_day))
}

fn is_too_close(option: Posting, busy: [Span], leave_days: LeaveDays) -> Bool {
  (first, last) = (option.first_day.day_number(), option.last_day.day_number())
  busy.any(
    span => span.meets(first - leave_days, first - 1) or span.meets(last + 1, last + leave_days)
  )
}
