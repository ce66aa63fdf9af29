const terms = Terms { remembering_age: 5, this_year: 2027 }

fn story_years(born: Year?, fate: Fate) -> Span? {
  Person { name: "Jo", born, fate }.story_years(terms)
}

test "story years run from the remembering age through the year of death" {
  expect story_years(1900, :died(1980)) == Span { first: 1905, last: 1980 }
  expect story_years(1900, :died(1905)) == Span { first: 1905, last: 1905 }
  expect story_years(1900, :died(1904)) is none
}

test "story years stop at this year" {
  expect story_years(2000, :living) == Span { first: 2005, last: 2027 }
  expect story_years(2000, :died(2027)) == Span { first: 2005, last: 2027 }
  expect story_years(2023, :living) is none
  expect story_years(9999, :living) is none
}

test "someone with an unknown or impossible date has no story years" {
  expect story_years(none, :died(1980)) is none
  expect story_years(none, :living) is none
  expect story_years(1900, :unknown) is none
  expect story_years(1900, :died(1850)) is none
  expect story_years(2000, :died(2090)) is none
  expect story_years(1700, :living) is none
}

test "a life can be 125 years long, and no longer" {
  expect story_years(1800, :died(1925)) == Span { first: 1805, last: 1925 }
  expect story_years(1800, :died(1926)) is none
  expect story_years(1902, :living) == Span { first: 1907, last: 2027 }
  expect story_years(1901, :living) is none
}

test "dates show what's unknown" {
  expect Person { name: "Jo", born: 1900, fate: :unknown }.dates() == "1900–?"
  expect Person { name: "Jo", born: none, fate: :died(1980) }.dates() == "?–1980"
  expect Person { name: "Jo", born: 1990, fate: :living }.dates() == "b. 1990"
}
