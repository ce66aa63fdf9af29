// These cover 200 years and 100 ages, and the frame leaves 1,000 pixels for them.
const lives = [Span { first: 1800, last: 1899 }, Span { first: 1950, last: 1999 }]

test "by year, a year is in the same place on every train" {
  layout = Layout(lives, 1088.0, 0.0)
  expect layout.x(1800, 1960) == 824.0 and layout.x(1950, 1960) == 824.0
  expect layout.year_ticks().has(Tick { number: 1960, x: 824.0 })
  expect layout.width() == 1088.0
}

test "by age, an age is in the same place on every train" {
  layout = Layout(lives, 1088.0, 1.0)
  expect layout.x(1800, 1830) == 324.0 and layout.x(1950, 1980) == 324.0
  expect layout.age_ticks().has(Tick { number: 30, x: 324.0 })
  expect layout.width() == 1088.0
}

test "on a phone the years run past the frame, and the ages fit" {
  expect Layout(lives, 360.0, 0.0).width() == 888.0
  expect Layout(lives, 360.0, 1.0).width() == 360.0
}

test "the very first years still get a whole axis" {
  layout = Layout([Span { first: 1, last: 5 }], 1088.0, 0.0)
  expect layout.year_ticks().map(tick => tick.number) == [10, 20, 30, 40, 50, 60, 70, 80]
}
