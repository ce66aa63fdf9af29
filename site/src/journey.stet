// The chain between the chosen ancestor and child, or the reason that there isn't one.
import ./chain
import ./family { Family }
import ./handoff { Handoff, ends_with, is_chain }
import ./person { Person, Terms, Year, can_take_part, is_dated }
import ./span { Span }

// A handoff between two relatives. `shared` is every year in which both could take part.
pub data Meeting { teller: Person, listener: Person, year: Int, shared: Span }

// `keeper` has the story until `lost_in`, and nobody else is old enough until `resumes_in`.
pub data Gap { keeper: Person, lost_in: Int, resumes_in: Int }

pub type Outcome = arrived | same_person | too_young(Person) | backward | gap(Gap)

pub data Journey { ancestor: Person, child: Person, meetings: List<Meeting>, outcome: Outcome }

pub fn through(family: Family, this_year: Year) -> Journey? {
  (ancestor, child) = try family.ends(this_year)
  terms = Terms { remembering_age: family.remembering_age, this_year }
  plan(family.people, terms, try family.people.find(ancestor), try family.people.find(child))
}

fn plan(people: [Person], terms: Terms, from: Size, to: Size) -> Journey {
  require from < people.size and to < people.size
  claim every meeting in result.meetings {
    can_take_part(meeting.teller, terms, meeting.year)
      and can_take_part(meeting.listener, terms, meeting.year)
  }

  claim every meeting in result.meetings { people.has(meeting.listener) }

  // Nobody tells a story that they haven't yet heard.
  claim if result.meetings.first() is some(first) { first.teller == people[from] }
  claim every i in 1..result.meetings.size {
    (heard, told) = (result.meetings[i - 1], result.meetings[i])
    heard.listener == told.teller and heard.year <= told.year
  }

  // A family is never shown a meeting that rests on a guessed date, or one that's still to come.
  claim every meeting in result.meetings {
    is_dated(meeting.teller) and is_dated(meeting.listener) and meeting.year <= terms.this_year
  }

  claim if result.outcome is :arrived { result.meetings.last()?.listener == people[to] }
  claim every rival: List<Handoff> {
    if from != to and is_chain(people, terms, from, rival) and ends_with(from, rival, to) {
      result.outcome is :arrived and result.meetings.size <= rival.size
    }
  }

  found = chain.shortest(people, terms, from, to)
  meetings =
    found.handoffs.map(step => meet(people[step.teller], people[step.listener], step.year, terms))
  (ancestor, child) = (people[from], people[to])
  outcome: Outcome = if from == to {
    :same_person
  } else if found.arrives {
    :arrived
  } else {
    why_stuck(people, terms, meetings.last()?.listener else ancestor, child)
  }

  Journey { ancestor, child, meetings, outcome }
}

fn meet(teller: Person, listener: Person, year: Int, terms: Terms) -> Meeting {
  shared = teller.years_shared_with(listener, terms) else panic("both were there in that year")
  Meeting { teller, listener, year, shared }
}

fn why_stuck(people: [Person], terms: Terms, keeper: Person, child: Person) -> Outcome {
  kept = keeper.story_years(terms) else return :too_young(keeper)
  goal = child.story_years(terms) else return :too_young(child)
  if goal.last < kept.first { return :backward }

  starts = people.filter_map(person => person.story_years(terms)?.first)
  resumes_in = starts.filter(year => year > kept.last).min() else goal.first
  :gap(Gap { keeper, lost_in: kept.last, resumes_in })
}
