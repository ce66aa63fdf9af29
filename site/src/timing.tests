fn spans(ends: [(Int, Int)]) -> List<Span> { ends.map(((first, last)) => Span { first, last }) }

test "handoffs that are far apart keep all their years" {
  apart = spans([(1915, 1930), (1990, 1999)])
  expect fitting_years(apart) == apart and fitting_years([]).is_empty()
}

test "a handoff is narrowed by any other, and not just by its neighbors" {
  expect fitting_years(spans([(1880, 1950), (1860, 1940), (1870, 1900)]))
    == spans([(1880, 1900), (1880, 1900), (1880, 1900)])
}
