// Everyone whom a story could reach while keeping to the marks, and how.
import ./handoff { Handoff }
import ./mark { Mark, never_met }
import ./person { Person, Terms }
import ./span { Span }

// These handoffs leave the story with `holder`, who can tell it in the years `held`.
pub data Way { handoffs: List<Handoff>, holder: Size, held: Span }

// The shortest ways come first. A person can have several, since a longer way may reach them in an
// earlier year, in time for someone whom the shorter one misses. `start` is the first teller's years.
pub fn ways_from(people: [Person], terms: Terms, marks: [Mark], from: Size, start: Span) -> List<Way> {
  var ways: List<Way> = [Way { handoffs: [], holder: from, held: start }]

  // The earliest year in which each person has heard it so far, or else next year.
  var soonest = List.filled(people.size, terms.this_year + 1)
  soonest[from] = start.first
  var done: Size = 0
  while done < ways.size {
    way = copy ways[done]
    for listener, person in people {
      years = person.story_years(terms) else continue
      year = way.held.shared_with(years)?.first else continue
      if year < soonest[listener] and not never_met(marks, people[way.holder], person) {
        soonest[listener] = year
        ways.push(Way {
          handoffs: way.handoffs + [Handoff { teller: way.holder, listener, year }],
          holder: listener,
          held: Span { first: year, last: years.last },
        })
      }
    }

    done += 1
  }

  ways
}
