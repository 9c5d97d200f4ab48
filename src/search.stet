// Finds the best rotation of some options, exactly. No two options in a rotation share a day, so
// what they earn in a window is the sum of what each does, and only the dock cap isn't additive.
//
// Twenty options have up to a million rotations, which is too many to try on every day. But taking
// another option never makes anyone lack more. So the day is found among the rotations that have no
// room for another, of which there are at most 1,458, and all the rest are only tried on that day.
import time { DayNumber }
import ./credit { DayAboard, Requirement, points_per_day }
import ./history { Span }
import ./ledger { Ledger }

pub type LeaveDays = Int where 0 <= it <= 365

// `days` are those that it would add to the record.
pub data Offer { span: Span, days: List<DayAboard> }

pub data Search {
  requirements: List<Requirement>,
  record: List<DayAboard>,  // What counts whichever options are taken.
  offers: List<Offer>,      // In the order planned.
  leave_days: LeaveDays,
  today: DayNumber,
}

// A rotation and a day. `taken` has positions in `offers`, in order of date, and `lacking` is in
// points, added up over the requirements.
pub data Choice { taken: List<Size>, day: DayNumber, lacking: Int }

// The points in one requirement's window, before the dock cap.
data Earned { sea: Int, dock: Int }

// What each offer would add toward each requirement, in the windows that end with `day`.
data Gains { day: DayNumber, of_offer: List<List<Earned>> }

pub fn Search.best(self) -> Choice {
  ledgers = @ledgers_of(@record)
  offer_ledgers = @offers.map(offer => @ledgers_of(offer.days))
  var best = Choice { taken: [], day: @today, lacking: @lacking(earned_on(ledgers, @today)) }
  for day in @days_to_try() { @try_day(ledgers, offer_ledgers, day, false, edit best) }

  @try_day(ledgers, offer_ledgers, best.day, true, edit best)
  best
}

// After today, only a day aboard can leave her closer than the day before did.
fn Search.days_to_try(self) -> List<DayNumber> {
  aboard = @record + @offers.flat_map(offer => offer.days)
  Set.of([@today] + aboard.map(each => each.day).filter(day => day > @today)).keys()
}

fn Search.ledgers_of(self, days: [DayAboard]) -> List<Ledger> {
  @requirements.map(requirement => Ledger(requirement, days))
}

fn earned_on(ledgers: [Ledger], day: DayNumber) -> List<Earned> {
  ledgers.map(each => {
    tally = each.tally(day)
    Earned { sea: tally.sea, dock: tally.dock + tally.dock_over_cap }
  })
}

fn Search.lacking(self, earned: [Earned]) -> Int {
  var total = 0
  for at, requirement in @requirements {
    dock = min(earned[at].dock, requirement.dock_cap_days * points_per_day)
    total += max(requirement.days * points_per_day - earned[at].sea - dock, 0)
  }

  total
}

fn Search.try_day(
  self,
  ledgers: [Ledger],
  offer_ledgers: [List<Ledger>],
  day: DayNumber,
  tries_all: Bool,
  edit best: Choice,
) {
  gains = Gains { day, of_offer: offer_ledgers.map(each => earned_on(each, day)) }
  var taken = List<Size>()
  @explore(gains, edit taken, earned_on(ledgers, day), ledger.dawn, tries_all, edit best)
}

// Tries `taken`, and the rotations that go on from it with options that begin on `from` or later.
// Unless it `tries_all`, it leaves out those with a gap that has room for another option.
// allow(may-not-terminate): each call takes an offer that's later than the one before.
fn Search.explore(
  self,
  gains: Gains,
  edit taken: List<Size>,
  earned: [Earned],
  from: Int,
  tries_all: Bool,
  edit best: Choice,
) {
  lacking = @lacking(earned)
  if lacking <= best.lacking {
    here = Choice { taken, day: gains.day, lacking }
    if here.beats(best) { best = here }
  }

  filler = @first_to_end(from) else return
  until = if tries_all {
    gains.day
  } else {
    min(gains.day, @offers[filler].span.last + @leave_days)
  }

  for at, offer in @offers {
    if from <= offer.span.first <= until {
      more = added(earned, gains.of_offer[at])
      taken.push(at)
      @explore(gains, edit taken, more, offer.span.last + @leave_days + 1, tries_all, edit best)
      _ = taken.pop()
    }
  }
}

// Of the offers that begin on `from` or later, the one that ends first.
fn Search.first_to_end(self, from: Int) -> Size? {
  var found: Size? = none, end = 0
  for at, offer in @offers {
    if offer.span.first >= from and (found is none or offer.span.last < end) {
      found = at
      end = offer.span.last
    }
  }

  found
}

fn added(a: [Earned], b: [Earned]) -> List<Earned> {
  List.filled_by(a.size, at => Earned { sea: a[at].sea + b[at].sea, dock: a[at].dock + b[at].dock })
}

fn Choice.beats(self, other: Choice) -> Bool {
  if @lacking != other.lacking { return @lacking < other.lacking }
  if @day != other.day { return @day < other.day }
  if @taken.size != other.taken.size { return @taken.size < other.taken.size }
  first = @taken.filter(at => not other.taken.has(at)).min() else return false
  other.taken.all(at => at > first or @taken.has(at))
}
