// Tries an engineer's postings against some requirements. The past only counts once it's attested,
// so a posting adds just the days that are still to come.
import json { Json }
import time { Date, DayNumber }
import ./career { Career }
import ./credit { DayAboard, Requirement }
import ./forecast { Comparison, Spell }
import ./postings { Posting }

// ## What should be tried

// A posting's days from today on, or from tomorrow if today is already attested.
spec fn days_to_come(career: Career, posting: Posting, today: Int) -> [DayAboard] {
  is_today_open = every aboard in career.attested() { aboard.day != today }
  career.days_on(posting.vessel_id, posting.rank, posting.first_day, posting.last_day)
    .filter(aboard => aboard.day > today or (aboard.day == today and is_today_open))
}

// The record if they take no option.
spec fn as_confirmed(career: Career, today: Int) -> [DayAboard] {
  career.attested() + career.postings.flat_map(posting => {
    if posting.is_confirmed { days_to_come(career, posting, today) } else { [] }
  })
}

// Whether the posting shares a day with one that's confirmed.
spec fn clashes(career: Career, posting: Posting) -> Bool {
  any other in career.postings {
    other.is_confirmed
      and not (other.last_day < posting.first_day or posting.last_day < other.first_day)
  }
}

spec fn open_options(career: Career) -> [Posting] {
  career.postings.filter(posting => not posting.is_confirmed and not clashes(career, posting))
}

spec fn clashing_options(career: Career) -> [Posting] {
  career.postings.filter(posting => not posting.is_confirmed and clashes(career, posting))
}

// ## The plans

pub type Plans {
  today: DayNumber,
  confirmed: List<Posting>,
  expected: List<DayAboard>,  // The attested days, and those of the confirmed postings.
  option_ids: List<Int>,
  option_days: List<List<DayAboard>>,
  // Options that share a day with a confirmed posting, and so aren't tried.
  clashing_ids: List<Int>,
}

pub spec fn Plans.is_of(self, career: Career, today: Int) -> Bool {
  options = open_options(career)
  @today == today
    and @confirmed == career.postings.filter(posting => posting.is_confirmed)
    and @expected == as_confirmed(career, today)
    and @option_ids == options.map(posting => posting.id)
    and @option_days == options.map(posting => days_to_come(career, posting, today))
    and @clashing_ids == clashing_options(career).map(posting => posting.id)
}

pub fn Plans.new(career: Career, attested: [DayAboard], today: DayNumber) -> Plans {
  proved require attested == career.attested()
  claim result.is_of(career, today)

  is_today_attested = attested.any(aboard => aboard.day == today)
  from = if is_today_attested { today + 1 } else { today }
  confirmed = career.postings.filter(posting => posting.is_confirmed)
  var plans = Plans {
    today,
    confirmed,
    expected: copy attested,
    option_ids: [],
    option_days: [],
    clashing_ids: [],
  }

  for at, posting in career.postings {
    spec done = career.postings[..at]
    spec tried = done.filter(other => not other.is_confirmed and not clashes(career, other))

    invariant plans.today == today and plans.confirmed == confirmed
    invariant plans.option_ids == tried.map(other => other.id)
    invariant plans.option_days == tried.map(other => days_to_come(career, other, today))
    invariant plans.clashing_ids
      == done
        .filter(other => not other.is_confirmed and clashes(career, other))
        .map(other => other.id)

    days = career.planned_days(posting).filter(aboard => aboard.day >= from)
    prove days == days_to_come(career, posting, today)
    prove confirmed.any(other => overlap(posting, other)) == clashes(career, posting)
    if posting.is_confirmed {
      plans.expected.append(days)
    } else if confirmed.any(other => overlap(posting, other)) {
      plans.clashing_ids.push(posting.id)
    } else {
      plans.option_ids.push(posting.id)
      plans.option_days.push(days)
    }
  }

  plans
}

fn overlap(a: Posting, b: Posting) -> Bool {
  a.first_day <= b.last_day and b.first_day <= a.last_day
}

// `posting_id` is the option that's taken, or else the confirmed posting that covers `ready_on`.
// It's none if attested service is enough.
pub data Outcome { posting_id: Int?, ready_on: Date?, ready_until: Date? }
pub Outcome is Json { writes_null = true }

pub data Forecast {
  soonest: Outcome,
  as_confirmed: Outcome,
  options: List<Outcome>,
  clashing_posting_ids: List<Int>,
}

fn outcome(posting_id: Int?, spell: Spell?) -> Outcome {
  Outcome {
    posting_id,
    ready_on: spell.map(found => Date.from_day_number(found.first)),
    ready_until: spell?.last.map(last => Date.from_day_number(last)),
  }
}

// `is_met` says whether attested service meets the requirements today.
pub fn Plans.forecast(self, requirements: [Requirement], is_met: Bool) -> Forecast {
  compared = forecast.compare(requirements, @expected, @option_days, @today)
  completing_id = if is_met { none } else { @confirmed_on(compared.planned?.first) }
  Forecast {
    soonest: outcome(
      if compared.best is some(at) { @option_ids[at] } else { completing_id },
      compared.soonest(),
    ),
    as_confirmed: outcome(completing_id, compared.planned),
    options: List.filled_by(
      @option_ids.size,
      at => outcome(@option_ids[at], compared.with_option[at]),
    ),
    clashing_posting_ids: @clashing_ids,
  }
}

fn Plans.confirmed_on(self, day: DayNumber?) -> Int? {
  date = Date.from_day_number(try day)
  @confirmed.first_where(posting => posting.first_day <= date <= posting.last_day)?.id
}
