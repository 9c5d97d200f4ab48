import ./ledger
import ./samples { Rule, SmallDay, Trip }

fn services_of(trips: [(Trip, Bool)]) -> List<Service> {
  List.filled_by(trips.size, i => Service {
    period_id: i,
    is_attested: trips[i].1,
    days: trips[i].0.days(),
  })
}

test "the stretches add up to the ledger's total" (
  rule: Rule,
  trips: List<(Trip, Bool)>,
  today: SmallDay,
) {
  services = services_of(trips)
  stretches = cut(rule.requirement(), services, today)
  attested = services.filter(service => service.is_attested).flat_map(service => copy service.days)
  tally = ledger.tally(rule.requirement(), attested, today)
  expect stretches.sum(stretch => stretch.points()) == tally.sea + tally.dock
  expect stretches
      .filter(stretch => stretch.first.status == :in_dock)
      .sum(stretch => stretch.points())
    == tally.dock
}

test "each day of a period is in one stretch, and one stretch at most counts for a date" (
  rule: Rule,
  trips: List<(Trip, Bool)>,
  today: SmallDay,
) {
  services = services_of(trips)
  stretches = cut(rule.requirement(), services, today)
  for day in 0..40 {
    covering = stretches.filter(stretch => stretch.first.day <= day <= stretch.last_day)
    aboard = services.filter(service => service.days.any(served => served.day == day))
    expect covering.map(stretch => stretch.period_id).sorted()
      == aboard.map(service => service.period_id)
    expect covering.count(stretch => stretch.percent > 0) <= 1
  }
}

test "the day on which the dock cap runs out gets what's left of it" {
  rule = Rule { days: 5, is_senior: false, part: :low, dock: :high, cap: 4, window: none }
  docked = Trip { first: 1, size: 5, rank: :third, engine: :large, status: :in_dock }
  stretches = cut(rule.requirement(), services_of([(docked, true)]), 9)
  expect stretches.map(stretch => (stretch.last_day, stretch.reason, stretch.percent))
    == [(2, :in_dock, 75), (3, :dock_cap_reached, 50), (5, :dock_cap_reached, 0)]
}
