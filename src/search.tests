import ./samples { Rule, SmallDay, Trip }

type FewTrips = List<Trip> where it.size <= 7
type ShortLeave = Int where 0 <= it <= 3

fn offer_of(trip: Trip) -> Offer {
  Offer { span: Span { first: trip.first, last: trip.first + trip.size - 1 }, days: trip.days() }
}

// Whether no day of one, or of its leave, is a day of the other.
fn keep_apart(a: Span, b: Span, leave_days: Int) -> Bool {
  for day in a.first - leave_days..=a.last + leave_days {
    if b.has(day) { return false }
  }

  true
}

// Tries every set on every day, and counts each one's whole record as progress does.
fn plain_best(search: Search) -> Choice {
  var keyed = List<((Int, Int, Int, List<Size>), Choice)>()
  for set in 0..1 << search.offers.size {
    planned = List.filled_by(search.offers.size, at => Size(at)).filter(at => (set >> at) & 1 == 1)
    is_rotation = planned.all(a => planned.all(b => {
      a == b or keep_apart(search.offers[a].span, search.offers[b].span, search.leave_days)
    }))

    if not is_rotation { continue }

    record = search.record + planned.flat_map(at => search.offers[at].days)
    ledgers = search.requirements.map(requirement => Ledger(requirement, record))
    taken = planned.sorted_by(at => search.offers[at].span.first)
    for day in search.today..60 {
      lacking = ledgers.sum(each => each.tally(day).lacking)
      keyed.push(((lacking, day, planned.size, planned), Choice { taken, day, lacking }))
    }
  }

  keyed.min_by(each => each.0)?.1 else panic("she can take no option")
}

test "the search agrees with trying every rotation on every day" (
  rule: Rule,
  other: Rule?,
  served: FewTrips,
  offered: FewTrips,
  leave_days: ShortLeave,
  today: SmallDay,
) {
  var requirements: List<Requirement> = [rule.requirement()]
  if other is some(second) { requirements.push(second.requirement()) }
  offers = offered.map(offer_of)
  record = served
    .flat_map(trip => trip.days())
    .filter(aboard => not offers.any(offer => offer.span.has(aboard.day)))
  search = Search { requirements, record, offers, leave_days, today }
  expect search.best() == plain_best(search)
}

fn at_sea(first: SmallDay, size: samples.Length) -> Offer {
  offer_of(Trip { first, size, rank: :third, engine: :large, status: :at_sea })
}

fn best_of(offers: [Offer], days: credit.DayCount) -> Choice {
  requirement = Requirement {
    days,
    min_rank: :third,
    full_power_kw: 3000,
    dock_percent: 0,
    dock_cap_days: 0,
  }

  Search { requirements: [requirement], record: [], offers, leave_days: 0, today: 0 }.best()
}

test "of rotations that tie, the one with the first-planned option that isn't in both is chosen" {
  // Both 3 then 0, and 1 then 2, give six days by day 6.
  // most.
  offers = [at_sea(4, 3), at_sea(1, 4), at_sea(5, 2), at_sea(1, 3)]
  expect best_of(offers, 6) == Choice { taken: [3, 0], day: 6, lacking: 0 }
  expect best_of(offers + [at_sea(1, 8)], 6) == Choice { taken: [4], day: 6, lacking: 0 }
}
