// Loads all that one engineer's sea time depends on. Nothing that's worked out from it is stored,
// so a correction to a vessel's history shows at once.
import time { Date, DayNumber }
import server/db { Tx }
import server/http { MaybeStaff }
import ./access { Person, RatingRow, StoppageRow }
import ./credit { DayAboard, Rank }
import ./history { History, Rating, Span, Stay, Stoppage }
import ./people
import ./period_changes { State }
import ./periods { Period }
import ./postings { Posting }
import ./stretches { DayServed }

pub type Career {
  pub readonly engineer: Person,
  pub readonly periods: List<Period>,    // In any state, as they were submitted.
  pub readonly postings: List<Posting>,  // Those that haven't ended, as they were planned.
  histories: Map<Int, History>,
}

// Fails with 404 unless the caller is that engineer, or is in the office.
pub fn load(edit tx: Tx, user: MaybeStaff<Text>, engineer_id: Int, today: Date) -> Career {
  engineer = people.find_engineer(edit tx, access.visible_people(user), engineer_id)
  periods = tx.all<Period>(
    "select * from {access.visible_periods(user)} where engineer_id = {engineer_id} order by id"
  )
  postings = tx.all<Posting>("""
    select * from {access.visible_postings(user)}
    where engineer_id = {engineer_id} and last_day >= {today} order by id
    """)

  // Only the periods that stand are laid out day by day, since no quota limits the others' days.
  stays = periods.filter(Period.stands).map(Period.stay) + postings.map(Posting.stay)
  Career { engineer, periods, postings, histories: load_histories(edit tx, stays) }
}

// Their confirmed postings that have ended, but no more than `days` days ago.
pub fn Career.load_ended(
  self,
  edit tx: Tx,
  user: MaybeStaff<Text>,
  today: Date,
  days: Int,
) -> List<Posting> {
  tx.all<Posting>("""
    select * from {access.visible_postings(user)}
    where engineer_id = {@engineer.id} and is_confirmed
      and last_day < {today} and last_day >= {today}::date - {days}::int
    """)
}

// Each history has only the stoppages that fall in one of the stays.
fn load_histories(edit tx: Tx, stays: [Stay]) -> Map<Int, History> {
  vessel_ids = stays.map(stay => stay.vessel_id)
  first_days = stays.map(stay => Date.from_day_number(stay.span.first))
  last_days = stays.map(stay => Date.from_day_number(stay.span.last))
  ratings =
    tx.all<RatingRow>("select * from {access.ratings()} where vessel_id = any({vessel_ids})")
  stoppages = tx.all<StoppageRow>("""
    select distinct stoppage.* from {access.stoppages()}
    join unnest({vessel_ids}::bigint[], {first_days}::date[], {last_days}::date[])
      as stay (vessel_id, first_day, last_day)
    on stay.vessel_id = stoppage.vessel_id
      and stay.first_day <= stoppage.last_day and stay.last_day >= stoppage.first_day
    """)

  histories_of(vessel_ids, ratings, stoppages)
}

// Whether `history` has each of this vessel's rows, and nothing else.
spec fn has_ratings(history: History, vessel_id: Int, rows: [RatingRow]) -> Bool {
  every rating: Rating {
    history.ratings.has(rating) == any row in rows {
      row.vessel_id == vessel_id
        and row.from_day.day_number() == rating.from
        and row.kw == rating.kw
    }
  }
}

spec fn has_stoppages(history: History, vessel_id: Int, rows: [StoppageRow]) -> Bool {
  every stoppage: Stoppage {
    history.stoppages.has(stoppage) == any row in rows {
      row.vessel_id == vessel_id
        and row.first_day.day_number() == stoppage.span.first
        and row.last_day.day_number() == stoppage.span.last
        and row.status == stoppage.status
    }
  }
}

fn histories_of(
  vessel_ids: [Int],
  ratings: [RatingRow],
  stoppages: [StoppageRow],
) -> Map<Int, History> {
  // Each vessel has all of its own rows, and none of another's.
  claim every id in vessel_ids { result.has(id) }
  claim every id, history in result {
    has_ratings(history, id, ratings) and has_stoppages(history, id, stoppages)
  }

  var histories = Map.of(vessel_ids, id => (id, History {}))
  for rating in ratings {
    edit history = histories.get(rating.vessel_id) else panic("only these vessels were asked for")
    history.ratings.push(Rating { from: rating.from_day.day_number(), kw: rating.kw })
  }

  for at, stoppage in stoppages {
    invariant every id, history in histories {
      has_ratings(history, id, ratings) and has_stoppages(history, id, stoppages[..at])
    }

    edit history = histories.get(stoppage.vessel_id) else panic("only these vessels were asked for")
    span = Span(stoppage.first_day, stoppage.last_day)
    history.stoppages.push(Stoppage { span, status: stoppage.status })
  }

  histories
}

// ## Days aboard

// The days from `first` to `last`, each with the power and the status that this vessel had then.
pub spec fn Career.days_on(
  self,
  vessel_id: Int,
  rank: Rank,
  first: Date,
  last: Date,
) -> [DayAboard] {
  history = @histories.get(vessel_id) else History {}
  history.due_days(rank, first.day_number(), last.day_number())
}

spec fn Career.days_if(self, state: State, period: Period) -> [DayAboard] {
  if period.state != state { return [] }
  @days_on(period.vessel_id, period.rank, period.first_day, period.last_day)
}

// Every day of every period that's in this state, and no other.
pub spec fn Career.submitted(self, state: State) -> [DayAboard] {
  @periods.flat_map(period => @days_if(state, period))
}

pub spec fn Career.attested(self) -> [DayAboard] { @submitted(:attested) }

// Every day of every period that isn't rejected or voided, with the period that it's from.
pub spec fn Career.served(self) -> [DayServed] {
  @periods.flat_map(period => if period.state is :rejected | :voided {
    []
  } else {
    @days_on(period.vessel_id, period.rank, period.first_day, period.last_day)
      .map(aboard => DayServed {
        period_id: period.id.value,
        is_attested: period.state == :attested,
        aboard,
      })
  })
}

fn Career.days_of(self, stay: Stay) -> List<DayAboard> {
  history = @histories.get(stay.vessel_id) else panic("every stay's vessel was loaded")
  history.days_aboard(stay.rank, stay.span)
}

fn Career.days_in(self, state: State) -> List<DayAboard> {
  claim result == @submitted(state)

  @periods.flat_map(period => if period.state == state { @days_of(period.stay()) } else { [] })
}

pub fn Career.attested_days(self) -> List<DayAboard> {
  claim result == @attested()

  // No attested day is left out.
  claim every period in @periods {
    if period.state == :attested {
      every aboard in @days_on(period.vessel_id, period.rank, period.first_day, period.last_day) {
        result.has(aboard)
      }
    }
  }

  // Only service that a chief has attested counts.
  claim every aboard in result {
    any period in @periods {
      period.state == :attested
        and aboard.rank == period.rank
        and period.first_day.day_number() <= aboard.day <= period.last_day.day_number()
    }
  }

  @days_in(:attested)
}

pub fn Career.pending_days(self) -> List<DayAboard> {
  claim result == @submitted(:pending)

  @days_in(:pending)
}

pub fn Career.has_period_on(self, day: DayNumber) -> Bool {
  @periods.any(period => period.span().has(day))
}

pub fn Career.planned_days(self, posting: Posting) -> List<DayAboard> {
  claim result == @days_on(posting.vessel_id, posting.rank, posting.first_day, posting.last_day)

  @days_of(posting.stay())
}

pub fn Career.days_served(self) -> List<DayServed> {
  claim result == @served()
  claim stretches.attested_in(result) == @attested()

  var served = List<DayServed>()
  for at, period in @periods {
    invariant stretches.attested_in(served)
      == @periods[..at].flat_map(done => @days_if(:attested, done))

    if not period.stands() { continue }
    days = @days_of(period.stay()).map(aboard => DayServed {
      period_id: period.id.value,
      is_attested: period.state == :attested,
      aboard,
    })

    prove stretches.attested_in(days) == @days_if(:attested, period)
    served.append(days)
  }

  served
}

// ## Proofs

// Part of a stay has the whole stay's days on its own dates, and no others.
pub proof fn part_of_stay(
  career: Career,
  posting: Posting,
  first: Date,
  last: Date,
  aboard: DayAboard,
) {
  require posting.first_day <= first, last <= posting.last_day

  spec whole = career.days_on(posting.vessel_id, posting.rank, posting.first_day, posting.last_day)
  spec some_days = career.days_on(posting.vessel_id, posting.rank, first, last)
  claim some_days.has(aboard)
    == (whole.has(aboard) and first.day_number() <= aboard.day <= last.day_number())
}
