import ./samples { Rule, SmallDay, Trip }

const ten_recent = Requirement {
  days: 10,
  min_rank: :third,
  full_power_kw: 3000,
  dock_percent: 0,
  dock_cap_days: 0,
  window_days: 20,
}

fn at_sea(first: DayNumber, last: DayNumber) -> List<DayAboard> {
  List.filled_by(last - first + 1, i => DayAboard {
    day: first + i,
    rank: :third,
    power_kw: 3000,
    status: :at_sea,
  })
}

test "days that drop out during a posting have to be earned again" {
  // She lacks two days on day 20, but loses a day for each that she serves until day 28.
  expect first_spell([ten_recent], at_sea(1, 8) + at_sea(21, 40), 20)
    == Spell { first: 30, last: 50 }
  expect first_spell([ten_recent], at_sea(1, 8) + at_sea(21, 29), 20) is none
}

test "requirements that are met on different days aren't met together" {
  as_second = Requirement { ..ten_recent, days: 1, min_rank: :second, window_days: none }
  late = [DayAboard { day: 21, rank: :second, power_kw: 3000, status: :at_sea }]
  expect first_spell([as_second], late, 10) == Spell { first: 21, last: none }
  expect first_spell([ten_recent, as_second], at_sea(0, 9) + late, 10) is none
}

test "a forecast works up to the calendar's last day" {
  record = at_sea(last_date - 9, last_date)
  expect first_spell([ten_recent], record, last_date - 30) == Spell { first: last_date, last: none }
}

// A plain version, from README.md's words. It shares no code with the ledger or with credit.stet.
fn meets(rule: Requirement, trips: [Trip], on_day: Int) -> Bool {
  var sea = 0, dock = 0
  for day in 0..=on_day {
    if rule.window_days is some(size) and on_day - day >= size { continue }
    var best_sea = 0, best_dock = 0
    for trip in trips {
      if day < trip.first or day >= trip.first + trip.size or Int(trip.rank) < Int(rule.min_rank) {
        continue
      }

      rate = match trip.engine {
        :large => 100
        :small => rule.part_power_percent
        :tiny | :unknown => 0
      }

      if trip.status == :at_sea { best_sea = max(best_sea, rate) }
      if trip.status == :in_dock { best_dock = max(best_dock, min(rate, rule.dock_percent)) }
    }

    if best_sea > 0 { sea += best_sea } else { dock += best_dock }
  }

  sea + min(dock, rule.dock_cap_days * 100) >= rule.days * 100
}

test "a forecast agrees with counting each day by hand" (
  rule: Rule,
  other: Rule?,
  trips: List<Trip>,
  today: SmallDay,
) {
  var requirements: List<Requirement> = [rule.requirement()]
  if other is some(second) { requirements.push(second.requirement()) }
  found = first_spell(requirements, trips.flat_map(trip => trip.days()), today)

  // Every trip has left every window by day 60.
  ready =
    List.filled_by(60, day => day >= today and requirements.all(each => meets(each, trips, day)))
  first = ready.find(true)
  expect found?.first == first
  if first is some(day) {
    expect found?.last == ready[day..].find(false).map(size => day + size - 1)
  }
}
