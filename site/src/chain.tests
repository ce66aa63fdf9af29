import ./person { Fate, Year }

const terms = Terms { remembering_age: 5, this_year: 2027 }

fn lives(dates: [(Year, Year)]) -> List<Person> {
  dates.map(((born, died)) => Person { name: "", born, fate: :died(died) })
}

fn listeners(chain: Chain) -> List<Size> { chain.handoffs.map(handoff => handoff.listener) }

test "contemporaries need one handoff, in the first year that they share" {
  chain = shortest(lives([(1800, 1885), (1870, 1950)]), terms, 0, 1)
  expect chain
    == Chain { handoffs: [Handoff { teller: 0, listener: 1, year: 1875 }], arrives: true }
}

test "the story goes to whoever lives latest, and not to the youngest" {
  people = lives([(1800, 1880), (1870, 1920), (1860, 1955), (1910, 1990), (1945, 2020)])
  expect listeners(shortest(people, terms, 0, 4)) == [2, 4]
}

test "of two who live equally late, the first in the list carries it" {
  people = lives([(1940, 2020), (1870, 1950), (1860, 1950), (1800, 1880)])
  expect listeners(shortest(people, terms, 3, 0)) == [1, 0]
}

test "one shared year is enough, and a year short isn't" {
  expect shortest(lives([(1800, 1880), (1875, 1950)]), terms, 0, 1).arrives
  expect not shortest(lives([(1800, 1880), (1876, 1950)]), terms, 0, 1).arrives
}

test "a story can go to someone older, but never back in time" {
  people = lives([(1800, 1880), (1860, 1950), (1930, 2000)])
  expect shortest(people, terms, 2, 1).arrives
  expect shortest(people, terms, 2, 0) == Chain { handoffs: [], arrives: false }
}

test "someone with an unknown date can't bridge a gap" {
  var people = lives([(1800, 1860), (1840, 1880), (1900, 1980)])
  people.push(Person { name: "", born: 1850, fate: :unknown })
  people.push(Person { name: "", born: none, fate: :died(1940) })
  chain = shortest(people, terms, 0, 2)
  expect not chain.arrives and listeners(chain) == [1]
}

// These are small, so that generated lives often touch, tie and just miss each other.
type EarlyYear = Int where 1 <= it <= 24
type Lifespan = Int where 0 <= it <= 9
type YoungAge = Int where 0 <= it <= 3

// A slow model, which lives through every year and lets everyone there tell everyone else.
fn fewest_year_by_year(people: [Person], rules: Terms, from: Size) -> List<Int?> {
  var fewest = List.filled_by(people.size, i => if i == from { some(0) } else { none })
  for year in 1..=rules.this_year {
    var present = List<Size>()
    for index, person in people {
      born = person.born else continue
      is_alive =
        person.fate is :living or (person.fate is :died(died) and year <= died <= rules.this_year)
      if is_alive and born + rules.remembering_age <= year { present.push(index) }
    }

    nearest = present.filter_map(index => fewest[index]).min() else continue
    for index in present {
      fewest[index] = min(fewest[index] else people.size, nearest + 1)
    }
  }

  fewest
}

test "the search agrees with living through every year" (
  dates: List<(EarlyYear, Lifespan)>,
  others: List<(EarlyYear?, Fate)>,
  age: YoungAge,
) {
  rules = Terms { remembering_age: age, this_year: 28 }
  people = lives(dates.map(((born, lifespan)) => (Year(born), Year(born + lifespan))))
    + others[..min(others.size, 1)].map(((born, fate)) => Person { name: "", born, fate })

  for from in 0..people.size {
    for to, expected in fewest_year_by_year(people, rules, from) {
      chain = shortest(people, rules, from, to)
      expect expected == if chain.arrives { some(Int(chain.handoffs.size)) } else { none }
    }
  }
}
