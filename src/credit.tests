const second_class = Requirement {
  days: 360,
  min_rank: :third,
  full_power_kw: 3000,
  part_power_kw: 750,
  part_power_percent: 50,
  dock_percent: 75,
  dock_cap_days: 30,
}

fn earned(rank: Rank, power_kw: Kilowatts?, status: Status) -> Credit {
  second_class.credit_for(DayAboard { day: 0, rank, power_kw, status })
}

test "each power band begins at its own figure" {
  expect earned(:third, 3000, :at_sea) == Credit { sea: 100 }
  expect earned(:third, each(750, 2999), :at_sea) == Credit { sea: 50 }
  expect earned(:third, 749, :at_sea) == Credit {}
  expect earned(:third, none, :at_sea) == Credit {}
}

test "a higher rank counts, and a lower one doesn't" {
  expect earned(:chief, 3000, :at_sea) == Credit { sea: 100 }
  expect earned(:fourth, 3000, :at_sea) == Credit {}
}

test "a day in dock earns the lower of its two rates, and a day laid up earns nothing" {
  expect earned(:third, 3000, :in_dock) == Credit { dock: 75 }
  expect earned(:third, 750, :in_dock) == Credit { dock: 50 }
  expect earned(:third, 3000, :laid_up) == Credit {}
}

test "sea time beats dock time, and then the higher rate wins" {
  expect Credit { sea: 1 }.beats(Credit { dock: 100 })
  expect not Credit { dock: 100 }.beats(Credit { sea: 1 })
  expect Credit { sea: 51 }.beats(Credit { sea: 50 }) and Credit { dock: 1 }.beats(Credit {})
  expect not Credit { sea: 50 }.beats(Credit { sea: 50 })
}
