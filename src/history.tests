test "each day aboard has the power and the status of that day" {
  history = History {
    ratings: [Rating { from: 5, kw: 3000 }, Rating { from: 2, kw: 750 }],
    stoppages: [
      Stoppage { span: Span { first: 6, last: 9 }, status: :laid_up },
      Stoppage { span: Span { first: 3, last: 4 }, status: :in_dock },
    ],
  }

  days = history.days_aboard(:third, Span { first: 1, last: 6 })
  expect days.map(aboard => aboard.day) == [1, 2, 3, 4, 5, 6]
  expect days.map(aboard => aboard.power_kw) == [none, 750, 750, 750, 3000, 3000]
  expect days.map(aboard => aboard.status)
    == [:at_sea, :at_sea, :in_dock, :in_dock, :at_sea, :laid_up]
}
