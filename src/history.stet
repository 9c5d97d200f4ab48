// Lays a vessel's histories of power and status over someone's time aboard.
import time { Date, DayNumber }
import ./credit { DayAboard, Kilowatts, Rank, Status }

// Both of its ends are included.
pub data Span { first: DayNumber, last: DayNumber } where first <= last

pub fn Span.new(first: Date, last: Date) -> Span {
  Span { first: first.day_number(), last: last.day_number() }
}

pub fn Span.size(self) -> Int { @last - @first + 1 }
pub fn Span.has(self, day: Int) -> Bool { @first <= day <= @last }

// Whether it has any of the days in `first..=last`.
pub fn Span.meets(self, first: Int, last: Int) -> Bool { max(@first, first) <= min(@last, last) }

pub fn Span.overlaps(self, other: Span) -> Bool { @meets(other.first, other.last) }

// Some time on one vessel, in one rank. It's all that counting needs of a period or a posting.
pub data Stay { vessel_id: Int, rank: Rank, span: Span }

// A rating holds from its day until the next rating.
pub data Rating { from: DayNumber, kw: Kilowatts }

// A vessel is at sea whenever it has no stoppage.
pub type Stopped = Status where it != :at_sea
pub data Stoppage { span: Span, status: Stopped }

// Neither list has to be in order.
pub data History { ratings: List<Rating> = [], stoppages: List<Stoppage> = [] }

fn History.power_on(self, day: DayNumber) -> Kilowatts? {
  // It's the latest rating so far, so a refit changes nothing that came before it.
  claim (result is none) == @ratings.all(rating => rating.from > day)
  claim if result is some(kw) {
    any rating in @ratings {
      rating.kw == kw
        and rating.from <= day
        and every other in @ratings { not (rating.from < other.from <= day) }
    }
  }

  var latest: Rating? = none
  for at, rating in @ratings {
    invariant match latest {
      none => every other in @ratings[..at] { other.from > day }
      some(found) => @ratings[..at].has(found)
        and found.from <= day
        and every other in @ratings[..at] { not (found.from < other.from <= day) }
    }

    is_later = if latest is some(found) { rating.from > found.from } else { true }
    if rating.from <= day and is_later { latest = rating }
  }

  latest?.kw
}

fn History.status_on(self, day: DayNumber) -> Status {
  // No day of a stoppage passes as a day at sea.
  claim (result == :at_sea)
    == every stoppage in @stoppages { day < stoppage.span.first or day > stoppage.span.last }

  // Nor does a day laid up pass as one in dock, or the other way round.
  claim result == :at_sea or any stoppage in @stoppages {
    stoppage.status == result and stoppage.span.first <= day <= stoppage.span.last
  }

  @stoppages.first_where(stoppage => stoppage.span.has(day))?.status else :at_sea
}

// Each day in `first..=last` once, with the power and the status of that day.
pub spec fn History.due_days(self, rank: Rank, first: DayNumber, last: DayNumber) -> [DayAboard] {
  claim result.size == max(last - first + 1, 0)
  claim every i in 0..result.size {
    result[i].day == first + i
      and result[i].rank == rank
      and result[i].power_kw == @power_on(first + i)
      and result[i].status == @status_on(first + i)
  }

  range_list(first, last + 1)
    .map(day => DayAboard { day, rank, power_kw: @power_on(day), status: @status_on(day) })
}

pub fn History.days_aboard(self, rank: Rank, span: Span) -> List<DayAboard> {
  claim result == @due_days(rank, span.first, span.last)

  List.filled_by(span.size(), i => {
    day = span.first + i
    DayAboard { day, rank, power_kw: @power_on(day), status: @status_on(day) }
  })
}
