import ./credit { Kilowatts, Status }

const recent = Requirement {
  days: 10,
  min_rank: :third,
  full_power_kw: 3000,
  part_power_kw: 750,
  part_power_percent: 50,
  dock_percent: 100,
  dock_cap_days: 3,
  window_days: 20,
}

fn served(
  first: DayNumber,
  last: DayNumber,
  status: Status = :at_sea,
  power_kw: Kilowatts = 3000,
) -> List<DayAboard> {
  List.filled_by(last - first + 1, i => DayAboard {
    day: first + i,
    rank: :third,
    power_kw,
    status,
  })
}

test "with no service, everything is lacking" {
  expect tally(recent, [], 5) == Tally { sea: 0, dock: 0, dock_over_cap: 0, lacking: 1000 }
}

test "overlapping records count each day once, at its best rate and in any order" {
  (small, large) = (served(1, 6, power_kw: 750), served(5, 8))
  expect tally(recent, each(small + large, large + small, large + small + large), 8).sea == 600
}

test "dock time stops at its cap" {
  record = served(1, 2) + served(3, 10, :in_dock)
  expect tally(recent, record, 10)
    == Tally { sea: 200, dock: 300, dock_over_cap: 500, lacking: 500 }
}

test "a day drops out once the window has passed it, and later days don't count yet" {
  record = served(1, 10)
  expect [0, 1, 20, 21, 29, 30].map(day => tally(recent, record, day).sea)
    == [0, 100, 1000, 900, 100, 0]
  expect tally(Requirement { ..recent, window_days: none }, record, 2_932_896).lacking == 0
}

test "dock time that has dropped out no longer uses up the cap" {
  expect tally(recent, served(1, 5, :in_dock) + served(30, 32, :in_dock), 32).dock == 300
}
