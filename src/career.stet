// Loads all that one engineer's sea time depends on. Nothing that's worked out from it is stored,
// so a correction to a vessel's history shows at once.
import time { Date }
import server/db { Tx }
import server/http { MaybeStaff }
import ./access { Person, RatingRow, StoppageRow }
import ./credit { DayAboard, Rank }
import ./history { History, Rating, Span, Stoppage }
import ./people
import ./periods { Period }
import ./postings { Posting }
import ./stretches { Service }

// Some time on one vessel, in one rank.
data Stay { vessel_id: Int, rank: Rank, span: Span }

fn stay_of(period: Period) -> Stay {
  Stay {
    vessel_id: period.vessel_id,
    rank: period.rank,
    span: Span(period.first_day, period.last_day),
  }
}

fn planned_stay(posting: Posting) -> Stay {
  Stay {
    vessel_id: posting.vessel_id,
    rank: posting.rank,
    span: Span(posting.first_day, posting.last_day),
  }
}

pub type Career {
  pub readonly engineer: Person,
  // Those that are pending or attested, as they were submitted.
  pub readonly periods: List<Period>,
  pub readonly postings: List<Posting>,  // Those that haven't ended, as they were planned.
  histories: Map<Int, History>,
}

// Fails with 404 unless the caller is that engineer, or is in the office.
pub fn load(edit tx: Tx, user: MaybeStaff<Text>, engineer_id: Int, today: Date) -> Career {
  engineer = people.find_engineer(edit tx, access.visible_people(user), engineer_id)
  periods = tx.all<Period>("""
    select * from {access.visible_periods(user)}
    where engineer_id = {engineer_id} and state in ('pending', 'attested') order by id
    """)
  postings = tx.all<Posting>("""
    select * from {access.visible_postings(user)}
    where engineer_id = {engineer_id} and last_day >= {today} order by id
    """)
  histories = load_histories(edit tx, periods.map(stay_of) + postings.map(planned_stay))
  Career { engineer, periods, postings, histories }
}

// Each history has only the stoppages that fall in one of the stays.
fn load_histories(edit tx: Tx, stays: [Stay]) -> Map<Int, History> {
  vessel_ids = stays.map(stay => stay.vessel_id)
  first_days = stays.map(stay => Date.from_day_number(stay.span.first))
  last_days = stays.map(stay => Date.from_day_number(stay.span.last))
  ratings =
    tx.all<RatingRow>("select * from {access.ratings()} where vessel_id = any({vessel_ids})")
  stoppages = tx.all<StoppageRow>("""
    select distinct stoppage.* from {access.stoppages()}
    join unnest({vessel_ids}::bigint[], {first_days}::date[], {last_days}::date[])
      as stay (vessel_id, first_day, last_day)
    on stay.vessel_id = stoppage.vessel_id
      and stay.first_day <= stoppage.last_day and stay.last_day >= stoppage.first_day
    """)

  var histories = Map.of(vessel_ids, id => (id, History {}))
  for rating in ratings {
    edit history = histories.get(rating.vessel_id) else panic("only these vessels were asked for")
    history.ratings.push(Rating { from: rating.from_day.day_number(), kw: rating.kw })
  }

  for stoppage in stoppages {
    edit history = histories.get(stoppage.vessel_id) else panic("only these vessels were asked for")
    span = Span(stoppage.first_day, stoppage.last_day)
    history.stoppages.push(Stoppage { span, status: stoppage.status })
  }

  histories
}

fn Career.days_of(self, stay: Stay) -> List<DayAboard> {
  history = @histories.get(stay.vessel_id) else panic("every stay's vessel was loaded")
  history.days_aboard(stay.rank, stay.span)
}

pub fn Career.attested_days(self) -> List<DayAboard> {
  // Only service that a chief has attested counts.
  claim every aboard in result {
    any period in @periods {
      period.state == :attested
        and aboard.rank == period.rank
        and period.first_day.day_number() <= aboard.day <= period.last_day.day_number()
    }
  }

  var days = List<DayAboard>()
  for period in @periods {
    if period.state == :attested { days.append(@days_of(stay_of(period))) }
  }

  days
}

pub fn Career.planned_days(self, posting: Posting) -> List<DayAboard> {
  @days_of(planned_stay(posting))
}

pub fn Career.services(self) -> List<Service> {
  @periods.map(period => Service {
    period_id: period.id.value,
    is_attested: period.state == :attested,
    days: @days_of(stay_of(period)),
  })
}
