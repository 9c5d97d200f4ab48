import ./ledger
import ./samples { Rule, SmallDay, Trip }

fn days_served(trips: [(Trip, Bool)]) -> List<DayServed> {
  var served = List<DayServed>()
  for period_id, (trip, is_attested) in trips {
    served.append(trip.days().map(aboard => DayServed { period_id, is_attested, aboard }))
  }

  served
}

test "the stretches add up to the ledger's total" (
  rule: Rule,
  trips: List<(Trip, Bool)>,
  today: SmallDay,
) {
  served = days_served(trips)
  stretches = cut(rule.requirement(), served, today)
  attested = served.filter(day => day.is_attested).map(day => day.aboard)
  tally = ledger.tally(rule.requirement(), attested, today)
  expect stretches.sum(stretch => stretch.points()) == tally.sea + tally.dock
  expect stretches
      .filter(stretch => stretch.first.status == :in_dock)
      .sum(stretch => stretch.points())
    == tally.dock
}

test "each day of a period is in one stretch, and one stretch at most counts for a date" (
  rule: Rule,
  trips: List<(Trip, Bool)>,
  today: SmallDay,
) {
  served = days_served(trips)
  stretches = cut(rule.requirement(), served, today)
  for day in 0..40 {
    covering = stretches.filter(stretch => stretch.first.day <= day <= stretch.last_day)
    aboard = served.filter(each => each.aboard.day == day)
    expect covering.map(stretch => stretch.period_id).sorted() == aboard.map(each => each.period_id)
    expect covering.count(stretch => stretch.percent > 0) <= 1
  }
}

test "the day on which the dock cap runs out gets what's left of it" {
  rule = Rule { days: 5, is_senior: false, part: :low, dock: :high, cap: 4, window: none }
  docked = Trip { first: 1, size: 5, rank: :third, engine: :large, status: :in_dock }
  stretches = cut(rule.requirement(), days_served([(docked, true)]), 9)
  expect stretches.map(stretch => (stretch.last_day, stretch.reason, stretch.percent))
    == [(2, :in_dock, 75), (3, :dock_cap_reached, 50), (5, :dock_cap_reached, 0)]
}
