import ./helpers { ada, ben, between, cleo, fay, gus, marked }
import ./person { Person }

fn trip_between(
  ancestor: Person,
  child: Person,
  people: [Person],
  apart: [(Person, Person)],
) -> Journey {
  family = between(ancestor, child, marked(people, apart))
  journey.through(family, 2027) else panic("there are two trains")
}

fn picked_on(trip: Journey, in_turn: [(Size, Int)]) -> Picks {
  var picks = Picks()
  for (card, year) in in_turn { picks.add(trip.meetings, Pick { card, year }) }

  picks
}

fn years_after(trip: Journey, in_turn: [(Size, Int)]) -> List<Int> {
  picked_on(trip, in_turn).applied_to(trip).meetings.map(meeting => meeting.year)
}

test "a pick moves its own card, to any year that it offers and no other" {
  trip = trip_between(ada, cleo, [ada, ben, cleo], [])
  expect years_after(trip, []) == [1922, 1994]
  expect years_after(trip, [(0, 1930)]) == [1930, 1994]
  expect years_after(trip, [(0, 1930), (1, 1990), (0, 1915)]) == [1915, 1990]
  expect years_after(trip, [(0, 1916), (0, 1914), (0, 1931), (2, 1994)]) == [1916, 1994]
}

test "picks mean nothing on other cards, and don't join the next one that's made there" {
  before = trip_between(ada, cleo, [ada, ben, cleo], [])
  after = trip_between(ada, cleo, [ada, Person { ..ben, name: "Benjamin" }, cleo], [])
  var picks = picked_on(before, [(0, 1930)])
  expect picks.applied_to(after) == after
  picks.add(after.meetings, Pick { card: 1, year: 1999 })
  expect picks.applied_to(after).meetings.map(meeting => meeting.year) == [1922, 1999]
}

// The cards offer 1875 to 1900, and 1885 to 1900.
test "where cards overlap, the others make way for the latest pick, and go back when they can" {
  trip = trip_between(ada, fay, [ada, fay, gus], [(ada, fay)])
  expect years_after(trip, []) == [1887, 1892]
  expect years_after(trip, [(0, 1899)]) == [1899, 1899]
  expect years_after(trip, [(0, 1899), (0, 1880)]) == [1880, 1892]
  expect years_after(trip, [(1, 1885)]) == [1885, 1885]
  expect years_after(trip, [(0, 1895), (1, 1890)]) == [1890, 1890]
  expect years_after(trip, [(0, 1895), (1, 1890), (1, 1900)]) == [1895, 1900]
}

type Card = Int where 0 <= it <= 3
type Offset = Int where 0 <= it <= 5

// A slow model, which lists every way to take a year from each card without going backward.
fn every_timetable(cards: [Meeting]) -> List<List<Int>> {
  var found: List<List<Int>> = [[]]
  for card in cards {
    var longer = List<List<Int>>()
    for years in found {
      for year in card.offered.first..=card.offered.last {
        if years.all(earlier => earlier <= year) { longer.push(years + [year]) }
      }
    }

    found = longer
  }

  found
}

test "the years shown are the best of all timetables, for the latest wish first" (
  taps: [(Card, Offset); 5],
) {
  people = List.filled_by(5, n => Person {
    name: "Cousin {n}",
    born: person.Year(1900 + n),
    fate: :died(person.Year(1910 + n)),
  })

  // Each has met only the next, so there are four cards, and all of them overlap.
  strangers = [(0, 2), (0, 3), (0, 4), (1, 3), (1, 4), (2, 4)]
  trip =
    trip_between(people[0], people[4], people, strangers.map(((a, b)) => (people[a], people[b])))
  var in_turn = List<(Size, Int)>(), wishes = List<(Size, Int)>()
  for card, meeting in trip.meetings { wishes.push((card, meeting.year)) }

  timetables = every_timetable(trip.meetings)
  for (card, offset) in taps {
    tap: (Size, Int) = (card, 1906 + card + offset)
    in_turn.push(tap)
    if offset < 5 { wishes = [tap] + wishes.filter(wish => wish.0 != card) }
    best = timetables.min_by(years => wishes.map(wish => (years[wish.0] - wish.1).abs()))
    expect years_after(trip, in_turn) == best
  }
}
