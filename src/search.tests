import ./samples { Rule, SmallDay, Trip }

type FewTrips = List<Trip> where it.size <= 7
type ShortLeave = Int where 0 <= it <= 3

fn option_of(trip: Trip) -> Option {
  Option { span: Span { first: trip.first, last: trip.first + trip.size - 1 }, days: trip.days() }
}

// Whether no day of one, or of its leave, is a day of the other.
fn keep_apart(a: Span, b: Span, leave_days: Int) -> Bool {
  for day in a.first - leave_days..=a.last + leave_days {
    if b.has(day) { return false }
  }

  true
}

// Tries every set on every day, and counts each one's whole record as progress does.
fn plain_best(search: Search) -> Choice {
  var keyed = List<((Int, Int, Int, List<Size>), Choice)>()
  for set in 0..1 << search.options.size {
    planned = List.filled_by(search.options.size, at => Size(at)).filter(at => (set >> at) & 1 == 1)
    is_rotation = planned.all(a => planned.all(b => {
      a == b or keep_apart(search.options[a].span, search.options[b].span, search.leave_days)
    }))

    if not is_rotation { continue }

    record = search.record + planned.flat_map(at => search.options[at].days)
    ledgers = search.requirements.map(requirement => Ledger(requirement, record))
    taken = planned.sorted_by(at => search.options[at].span.first)
    for day in search.today..60 {
      lacking = ledgers.sum(each => each.tally(day).lacking)
      keyed.push(((lacking, day, planned.size, planned), Choice { taken, day, lacking }))
    }
  }

  keyed.min_by(each => each.0)?.1 else panic("she can take no option")
}

test "the search agrees with trying every rotation on every day" (
  rule: Rule,
  other: Rule?,
  served: FewTrips,
  trips: FewTrips,
  leave_days: ShortLeave,
  today: SmallDay,
) {
  var requirements: List<Requirement> = [rule.requirement()]
  if other is some(second) { requirements.push(second.requirement()) }
  options = trips.map(option_of)
  record = served
    .flat_map(trip => trip.days())
    .filter(aboard => not options.any(option => option.span.has(aboard.day)))
  search = Search { requirements, record, options, leave_days, today }
  expect search.best() == plain_best(search)
}

fn at_sea(first: SmallDay, size: samples.Length) -> Option {
  option_of(Trip { first, size, rank: :third, engine: :large, status: :at_sea })
}

fn best_of(options: [Option], days: credit.DayCount) -> Choice {
  requirement = Requirement {
    days,
    min_rank: :third,
    full_power_kw: 3000,
    dock_percent: 0,
    dock_cap_days: 0,
  }

  Search { requirements: [requirement], record: [], options, leave_days: 0, today: 0 }.best()
}

test "of rotations that tie, the one with the first-planned option that isn't in both is chosen" {
  // Both 3 then 0, and 1 then 2, give six days by day 6.
  options = [at_sea(4, 3), at_sea(1, 4), at_sea(5, 2), at_sea(1, 3)]
  expect best_of(options, 6) == Choice { taken: [3, 0], day: 6, lacking: 0 }
  expect best_of(options + [at_sea(1, 8)], 6) == Choice { taken: [4], day: 6, lacking: 0 }
}
