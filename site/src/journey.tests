import ./helpers { ada, baby, ben, between, liv }

fn outcome(people: [Person], ancestor: Person, child: Person) -> Outcome? {
  through(between(ancestor, child, Family(people)), 2027)?.outcome
}

test "a journey names each meeting, with all the years in which it could have been" {
  expect through(Family([liv, ada, ben]), 2027) == Journey {
    ancestor: ada,
    child: liv,
    meetings: [
      Meeting { teller: ada, listener: ben, year: 1922, offered: Span { first: 1915, last: 1930 } },
      Meeting { teller: ben, listener: liv, year: 1994, offered: Span { first: 1990, last: 1999 } },
    ],
    outcome: :arrived,
  }
}

test "a gap runs from the last keeper's death until anyone else is old enough" {
  dan = Person { name: "Dan", born: 1900, fate: :died(1950) }
  flo = Person { name: "Flo", born: 1960, fate: :living }
  expect outcome([ada, liv, dan, flo], ada, liv)
    == Outcome.gap(Gap { keeper: dan, lost_in: 1950, resumes_in: 1965 })
}

test "a story that can't set out says why" {
  infant = Person { name: "Infant", born: 1900, fate: :died(1902) }
  people = [ada, ben, liv, baby, infant]
  expect outcome(people, liv, ada) == Outcome.backward
  expect outcome(people, ben, ben) == Outcome.same_person
  expect outcome(people, ada, baby) == Outcome.too_young(baby)
  expect outcome(people, infant, liv) == Outcome.too_young(infant)
}

test "there's no journey without two people whose dates are known" {
  expect through(Family(), 2027) is none
  expect through(Family([ada, Person { ..ben, born: none }]), 2027) is none
}

test "a single year decides between a handshake, a gap and going backward" {
  in_time = Person { name: "In time", born: 1925, fate: :died(2000) }
  too_late = Person { name: "Too late", born: 1926, fate: :died(2000) }
  expect outcome([ada, in_time], ada, in_time) == Outcome.arrived
  expect outcome([ada, in_time], in_time, ada) == Outcome.arrived
  expect outcome([ada, too_late], ada, too_late)
    == Outcome.gap(Gap { keeper: ada, lost_in: 1930, resumes_in: 1931 })
  expect outcome([ada, too_late], too_late, ada) == Outcome.backward
}
