// Tries an engineer's postings against some requirements. The past only counts once it's attested,
// so a posting adds just the days that are still to come.
import json { Json }
import time { Date, DayNumber }
import ./career { Career }
import ./credit { DayAboard, Requirement }
import ./forecast { Comparison, Spell }
import ./postings { Posting }

pub type Plans {
  today: DayNumber,
  confirmed: List<Posting>,
  expected: List<DayAboard>,  // The attested days, and those of the confirmed postings.
  option_ids: List<Int>,
  option_days: List<List<DayAboard>>,
  // Options that share a day with a confirmed posting, and so aren't tried.
  clashing_ids: List<Int>,
}

pub fn Plans.new(career: Career, attested: [DayAboard], today: DayNumber) -> Plans {
  is_today_attested = attested.any(aboard => aboard.day == today)
  from = if is_today_attested { today + 1 } else { today }
  confirmed = career.postings.filter(posting => posting.is_confirmed)
  var plans = Plans {
    today,
    confirmed,
    expected: copy attested,
    option_ids: [],
    option_days: [],
    clashing_ids: [],
  }

  for posting in career.postings {
    days = career.planned_days(posting).filter(aboard => aboard.day >= from)
    if posting.is_confirmed {
      plans.expected.append(days)
    } else if confirmed.any(other => overlap(posting, other)) {
      plans.clashing_ids.push(posting.id)
    } else {
      plans.option_ids.push(posting.id)
      plans.option_days.push(days)
    }
  }

  plans
}

fn overlap(a: Posting, b: Posting) -> Bool {
  a.first_day <= b.last_day and b.first_day <= a.last_day
}

// `posting_id` is the option that's taken, or else the confirmed posting that covers `ready_on`.
// It's none if attested service is enough.
pub data Outcome { posting_id: Int?, ready_on: Date?, ready_until: Date? }
pub Outcome is Json { writes_null = true }

pub data Forecast {
  soonest: Outcome,
  as_confirmed: Outcome,
  options: List<Outcome>,
  clashing_posting_ids: List<Int>,
}

fn outcome(posting_id: Int?, spell: Spell?) -> Outcome {
  Outcome {
    posting_id,
    ready_on: spell.map(found => Date.from_day_number(found.first)),
    ready_until: spell?.last.map(last => Date.from_day_number(last)),
  }
}

// `is_met` says whether attested service meets the requirements today.
pub fn Plans.forecast(self, requirements: [Requirement], is_met: Bool) -> Forecast {
  compared = forecast.compare(requirements, @expected, @option_days, @today)
  completing_id = if is_met { none } else { @confirmed_on(compared.planned?.first) }
  Forecast {
    soonest: outcome(
      if compared.best is some(at) { @option_ids[at] } else { completing_id },
      compared.soonest(),
    ),
    as_confirmed: outcome(completing_id, compared.planned),
    options: List.filled_by(
      @option_ids.size,
      at => outcome(@option_ids[at], compared.with_option[at]),
    ),
    clashing_posting_ids: @clashing_ids,
  }
}

fn Plans.confirmed_on(self, day: DayNumber?) -> Int? {
  date = Date.from_day_number(try day)
  @confirmed.first_where(posting => posting.first_day <= date <= posting.last_day)?.id
}
